Class:         Σ3, 60° about [1 1 1], quaternion 3 1 1 1
Shared sites:  1/3

Rotation from crystal A to B: 60° about [1 1 1], quaternion 3 1 1 1
   2/3  -1/3   2/3
   2/3   2/3  -1/3
  -1/3   2/3   2/3

Shared cell (face-centered cubic with edge a, coordinates in half cube edges)
        in A        in B   length
    [0 1 -1]    [1 0 -1]  0.707 a
    [1 0 -1]    [1 -1 0]  0.707 a
  [-2 -2 -2]  [-2 -2 -2]  1.732 a

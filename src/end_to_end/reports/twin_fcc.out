Class:         Σ3, 60° about [1 1 1], quaternion 3 1 1 1
Shared sites:  1/3

Rotation from crystal A to B: 60° about [1 1 1], quaternion 3 1 1 1
   2/3  -1/3   2/3
   2/3   2/3  -1/3
  -1/3   2/3   2/3

Shared cell (face-centered cubic with edge a, coordinates in half cube edges)
      in A      in B   length
  [1 0 -1]  [1 -1 0]  0.707 a
  [0 1 -1]  [1 0 -1]  0.707 a
   [2 2 2]   [2 2 2]  1.732 a

Most densely shared planes
       in A       in B  area per shared site  A's sites shared  B's sites shared
    (1 1 1)    (1 1 1)              0.433 a²               all               all
  (2 -1 -1)   (1 -2 1)              1.225 a²               all               all
   (1 -2 1)  (-1 -1 2)              1.225 a²               all               all
   (1 1 -2)  (2 -1 -1)              1.225 a²               all               all
  (5 -1 -1)   (1 -1 1)              1.299 a²               all               1/3
  (1 -1 -1)   (1 -5 1)              1.299 a²               1/3               all
   (1 -1 1)  (-1 -1 5)              1.299 a²               1/3               all
   (1 1 -1)  (5 -1 -1)              1.299 a²               1/3               all
   (1 -5 1)  (-1 -1 1)              1.299 a²               all               1/3
   (1 1 -5)  (1 -1 -1)              1.299 a²               all               1/3

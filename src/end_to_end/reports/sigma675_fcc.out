Class:         Σ675, 58.8663° about [13 11 6], quaternion 32 13 11 6
Shared sites:  1/675

Rotation from crystal A to B: 58.8663° about [13 11 6], quaternion 32 13 11 6
   518/675  -49/675   430/675
   335/675  470/675  -350/675
  -274/675  482/675   385/675

Shared cell (face-centered cubic with edge a, coordinates in half cube edges)
         in A        in B   length
    [1 -4 -3]    [0 -5 1]  2.550 a
     [15 3 0]    [13 1 8]  7.649 a
  [-1 -12 13]  [-12 1 13]  8.860 a

Most densely shared planes
          in A         in B  area per shared site  A's sites shared  B's sites shared
      (1 -5 7)  (-41 13 65)             19.486 a²               1/9               all
      (44 5 8)    (11 2 10)             22.500 a²               all               1/3
   (79 55 -47)  (107 -1 -5)             26.780 a²               all               all
   (97 -35 79)      (1 1 5)             32.476 a²               all              1/25
    (7 10 -11)  (74 -7 -35)             41.079 a²               1/5               all
  (167 65 -31)  (173 11 55)             45.466 a²               all               all

Class:         Σ3, 60° about [1 1 1], quaternion 3 1 1 1
Shared sites:  1/3

Rotation from crystal A to B: 60° about [1 1 1], quaternion 3 1 1 1
   2/3  -1/3   2/3
   2/3   2/3  -1/3
  -1/3   2/3   2/3

Shared cell (simple cubic with edge a, coordinates in cube edges)
      in A      in B   length
  [1 0 -1]  [1 -1 0]  1.414 a
  [0 1 -1]  [1 0 -1]  1.414 a
   [1 1 1]   [1 1 1]  1.732 a

Most densely shared planes
       in A       in B  area per shared site  A's sites shared  B's sites shared
    (1 1 1)    (1 1 1)              1.732 a²               all               all
  (2 -1 -1)   (1 -2 1)              2.449 a²               all               all
   (1 -2 1)  (-1 -1 2)              2.449 a²               all               all
   (1 1 -2)  (2 -1 -1)              2.449 a²               all               all
    (1 0 0)   (2 -1 2)              3.000 a²               1/3               all
   (2 2 -1)    (1 0 0)              3.000 a²               all               1/3
   (2 -1 2)    (0 0 1)              3.000 a²               all               1/3
  (1 -2 -2)   (0 -1 0)              3.000 a²               all               1/3
    (0 1 0)   (2 2 -1)              3.000 a²               1/3               all
    (0 0 1)   (-1 2 2)              3.000 a²               1/3               all

Class:         Σ27a, 31.5863° about [1 1 0], quaternion 5 1 1 0
Shared sites:  1/27

Rotation from crystal A to B: 31.5863° about [1 1 0], quaternion 5 1 1 0
   25/27   2/27   10/27
    2/27  25/27  -10/27
  -10/27  10/27   23/27

Shared cell (simple cubic with edge a, coordinates in cube edges)
       in A       in B   length
    [1 1 0]    [1 1 0]  1.414 a
  [3 -2 -1]   [3 -2 1]  3.742 a
  [-1 1 -5]  [1 -1 -5]  5.196 a

Most densely shared planes
       in A       in B  area per shared site  A's sites shared  B's sites shared
   (1 -1 5)   (-1 1 5)              5.196 a²               all               all
  (5 -5 -2)   (5 -5 2)              7.348 a²               all               all
   (2 -2 1)   (4 -4 7)              9.000 a²               1/3               all
  (4 -4 -7)  (2 -2 -1)              9.000 a²               all               1/3
   (7 -7 8)   (1 -1 4)             12.728 a²               all               1/3
  (1 -1 -4)  (7 -7 -8)             12.728 a²               1/3               all

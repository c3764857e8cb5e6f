Class:         Σ9, 38.9424° about [1 1 0], quaternion 4 1 1 0
Shared sites:  1/9

Rotation from crystal A to B: 38.9424° about [1 1 0], quaternion 4 1 1 0
   8/9  1/9   4/9
   1/9  8/9  -4/9
  -4/9  4/9   7/9

Shared cell (face-centered cubic with edge a, coordinates in half cube edges)
       in A       in B   length
    [1 1 0]    [1 1 0]  0.707 a
   [2 -3 1]   [1 -2 3]  1.871 a
  [2 -1 -3]  [3 -2 -1]  1.871 a

Most densely shared planes
       in A       in B  area per shared site  A's sites shared  B's sites shared
   (1 -1 1)   (1 -1 5)              1.299 a²               1/3               all
  (1 -1 -5)  (1 -1 -1)              1.299 a²               all               1/3
  (2 -2 -1)   (2 -2 1)              1.500 a²               all               all
   (1 -1 4)   (-1 1 4)              2.121 a²               all               all
   (7 -7 1)   (5 -5 7)              2.487 a²               all               all
  (5 -5 -7)  (7 -7 -1)              2.487 a²               all               all
  (11 7 -1)   (11 7 1)              3.269 a²               all               all
   (7 11 1)  (7 11 -1)              3.269 a²               all               all
  (5 -5 11)  (-1 1 13)              3.269 a²               all               all
  (1 -1 13)  (-5 5 11)              3.269 a²               all               all
    (5 4 2)    (4 5 2)              3.354 a²               all               all
   (4 5 -2)   (5 4 -2)              3.354 a²               all               all

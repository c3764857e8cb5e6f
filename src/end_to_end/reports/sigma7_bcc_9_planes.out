Class:         Σ7, 38.2132° about [1 1 1], quaternion 5 1 1 1
Shared sites:  1/7

Rotation from crystal A to B: 38.2132° about [1 1 1], quaternion 5 1 1 1
   6/7  -2/7   3/7
   3/7   6/7  -2/7
  -2/7   3/7   6/7

Shared cell (body-centered cubic with edge a, coordinates in half cube edges)
       in A       in B   length
    [1 1 1]    [1 1 1]  0.866 a
   [3 -3 1]   [1 -3 3]  2.179 a
  [3 -1 -3]  [3 -3 -1]  2.179 a

Most densely shared planes
       in A       in B  area per shared site  A's sites shared  B's sites shared
  (3 -2 -1)   (2 -3 1)              1.871 a²               all               all
   (2 1 -3)  (3 -1 -2)              1.871 a²               all               all
   (1 -3 2)  (-1 -2 3)              1.871 a²               all               all
  (5 -1 -4)  (5 -4 -1)              3.240 a²               all               all
   (4 -5 1)   (1 -5 4)              3.240 a²               all               all
   (1 4 -5)   (4 1 -5)              3.240 a²               all               all
    (6 3 5)    (5 3 6)              4.183 a²               all               all
    (5 6 3)    (6 5 3)              4.183 a²               all               all
    (3 5 6)    (3 6 5)              4.183 a²               all               all

Class:         Σ5, 36.8699° about [1 0 0], quaternion 3 1 0 0
Shared sites:  1/5

Rotation from crystal A to B: 323.1301° about [0 1 0], quaternion -6 0 2 0
  4/5  0/5  -3/5
  0/5  5/5   0/5
  3/5  0/5   4/5

Shared cell (body-centered cubic with edge a, coordinates in half cube edges)
      in A       in B   length
   [0 2 0]    [0 2 0]  1.000 a
   [3 1 1]   [3 1 -1]  1.658 a
  [1 1 -3]  [-1 1 -3]  1.658 a

Most densely shared planes
       in A       in B  area per shared site  A's sites shared  B's sites shared
    (3 0 1)   (3 0 -1)              1.581 a²               all               all
   (1 0 -3)  (-1 0 -3)              1.581 a²               all               all
   (2 0 -1)   (1 0 -2)              2.236 a²               all               all
    (1 0 2)    (2 0 1)              2.236 a²               all               all
  (2 -5 -1)  (1 -5 -2)              2.739 a²               all               all
   (2 5 -1)   (1 5 -2)              2.739 a²               all               all
   (1 -5 2)   (2 -5 1)              2.739 a²               all               all
    (1 5 2)    (2 5 1)              2.739 a²               all               all

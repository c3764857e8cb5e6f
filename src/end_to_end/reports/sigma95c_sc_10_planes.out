Class:         Σ95c, 45.1492° about [3 2 1], quaternion 9 3 2 1
Shared sites:  1/95

Rotation from crystal A to B: 45.1492° about [3 2 1], quaternion 9 3 2 1
   85/95  -6/95   42/95
   30/95  75/95  -50/95
  -30/95  58/95   69/95

Shared cell (simple cubic with edge a, coordinates in cube edges)
       in A       in B   length
    [3 2 1]    [3 2 1]  3.742 a
   [1 -4 2]  [-1 -2 4]  4.583 a
  [3 -3 -4]   [3 -5 0]  5.831 a

Most densely shared planes
          in A         in B  area per shared site  A's sites shared  B's sites shared
    (8 -5 -14)  (10 -13 -4)             16.882 a²               all               all
      (1 -3 3)   (-5 -3 21)             21.794 a²               1/5               all
    (13 -20 1)   (5 -16 17)             23.875 a²               all               all
     (22 10 9)   (20 12 11)             25.788 a²               all               all
      (6 1 -1)    (30 -1 7)             30.822 a²               1/5               all
    (17 25 -6)     (5 3 -2)             30.822 a²               all               1/5
    (14 15 23)      (2 5 3)             30.822 a²               all               1/5
    (3 10 -29)    (3 -2 -5)             30.822 a²               all               1/5
      (9 30 8)   (15 28 -6)             32.326 a²               all               all
  (21 -25 -13)  (15 -29 13)             35.143 a²               all               all

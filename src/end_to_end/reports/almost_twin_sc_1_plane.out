Class:         Σ12000006000003, 60.0000° about [1 1 1], quaternion 6000003 1999999 1999999 1999999
Shared sites:  1/12000006000003

Rotation from crystal A to B: 60.0000° about [1 1 1], quaternion 3000000 1000001 1000001 1000001
   7999997999999/12000006000003  -4000001999998/12000006000003   8000010000002/12000006000003
   8000010000002/12000006000003   7999997999999/12000006000003  -4000001999998/12000006000003
  -4000001999998/12000006000003   8000010000002/12000006000003   7999997999999/12000006000003

Shared cell (simple cubic with edge a, coordinates in cube edges)
                   in A                   in B         length
                [1 1 1]                [1 1 1]        1.732 a
  [2000001 -2000000 -1]  [-1 -2000000 2000001]  2828427.832 a
   [2000000 1 -2000001]   [2000000 -2000001 1]  2828427.832 a

Most densely shared planes
                         in A                         in B  area per shared site  A's sites shared  B's sites shared
  (4000001 -1999999 -2000002)   (1999999 -4000001 2000002)        4898980.710 a²               all               all
   (2000002 -4000001 1999999)  (-2000002 -1999999 4000001)        4898980.710 a²               all               all
   (1999999 2000002 -4000001)  (4000001 -2000002 -1999999)        4898980.710 a²               all               all

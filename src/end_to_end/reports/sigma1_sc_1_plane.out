Class:         Σ1, 0°, quaternion 1 0 0 0
Shared sites:  all

Rotation from crystal A to B: 0°, quaternion 1 0 0 0
  1  0  0
  0  1  0
  0  0  1

Shared cell (simple cubic with edge a, coordinates in cube edges)
     in A     in B   length
  [1 0 0]  [1 0 0]  1.000 a
  [0 1 0]  [0 1 0]  1.000 a
  [0 0 1]  [0 0 1]  1.000 a

Most densely shared planes
     in A     in B  area per shared site  A's sites shared  B's sites shared
  (1 0 0)  (1 0 0)              1.000 a²               all               all
  (0 1 0)  (0 1 0)              1.000 a²               all               all
  (0 0 1)  (0 0 1)              1.000 a²               all               all

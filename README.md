# csl: shared sites between crystals

`csl` finds the sites that two rotated cubic crystals have in common, which is their coincidence
site lattice. It also names the simplest exact match near a measured boundary.

Build it with `stet release -o out/csl`.

## An exact rotation

Give a whole-number quaternion `W X Y Z`, which is a turn about [X Y Z] by 2 atan(|X Y Z| / W).
`--lattice` is `sc` (the default), `bcc` or `fcc`. Silicon's lattice is `fcc`, and this is its twin:

    $ out/csl exact 3 1 1 1 --lattice fcc
    Class:         Σ3, 60° about [1 1 1], quaternion 3 1 1 1
    Shared sites:  1/3

    Rotation from crystal A to B: 60° about [1 1 1], quaternion 3 1 1 1
       2/3  -1/3   2/3
       2/3   2/3  -1/3
      -1/3   2/3   2/3

    Shared cell (face-centered cubic with edge a, coordinates in half cube edges)
          in A      in B   length
      [1 0 -1]  [1 -1 0]  0.707 a
      [0 1 -1]  [1 0 -1]  0.707 a
       [2 2 2]   [2 2 2]  1.732 a

    Most densely shared planes
           in A       in B  area per shared site  A's sites shared  B's sites shared
        (1 1 1)    (1 1 1)              0.433 a²               all               all
      (2 -1 -1)   (1 -2 1)              1.225 a²               all               all
       (1 -2 1)  (-1 -1 2)              1.225 a²               all               all
       (1 1 -2)  (2 -1 -1)              1.225 a²               all               all
      (5 -1 -1)   (1 -1 1)              1.299 a²               all               1/3
      (1 -1 -1)   (1 -5 1)              1.299 a²               1/3               all
       (1 -1 1)  (-1 -1 5)              1.299 a²               1/3               all
       (1 1 -1)  (5 -1 -1)              1.299 a²               1/3               all
       (1 -5 1)  (-1 -1 1)              1.299 a²               all               1/3
       (1 1 -5)  (1 -1 -1)              1.299 a²               all               1/3

- **Class** is what's left when the cube's symmetries are removed: the boundary's name, and the
  smallest turn that describes it. One site in Σ is shared.
- **Rotation** is the exact matrix. Its columns are B's cube edges in A's coordinates. The matrix,
  the cell and the planes are in the axes that you entered, not those of the class.
- **Shared cell** has the three shortest vectors whose repeats reach every shared site.
- **Most densely shared planes** are the six with the least area per shared site, and any that tie
  with the sixth.

## A measured rotation

Give an angle and an axis, or `--quaternion W X Y Z` in decimals, and a tolerance. Angles are in
degrees. The report goes on as above.

    $ out/csl near --angle 38.5 --axis 1 1 0.02 --tolerance 2
    Deviation:     0.695937053°, within the tolerance of 2°
    Class:         Σ9, 38.9424° about [1 1 0], quaternion 4 1 1 0
    Shared sites:  1/9

The deviation is the angle of the turn from the measured rotation to the exact one. The match has
the lowest Σ within the tolerance, and is the nearest if there are several. There's always a match,
since Σ has no cap, so a large Σ means that the boundary isn't near a special one.

The exit code is 0 for a report, 2 for a wrong command line and 1 if the output can't be written.

## How far to trust it

**Proved,** whenever the command gives an answer. For `exact`, the numbers can be of any size.
- The matrix is exactly the quaternion's rotation.
- Every vector of the shared cell has whole-number coordinates in both crystals, and is a site of
  both. Repeating the cell reaches every shared site, and no cell that does has shorter edges.
- One site in Σ is shared: in each lattice, the cell has Σ times the volume of one site. The shared
  fraction, the number in the class's name, the matrix's denominator and the Σ that `near` chooses
  by are all the textbook's Σ, which is the odd part of W² + X² + Y² + Z² in lowest terms.
- Two rotations get the same class if they differ only by quarter turns of either crystal about its
  cube axes, by swapping the crystals or by scaling the quaternion, and never otherwise. The
  class's quaternion describes the boundary that you entered, and no other description has a smaller
  angle.
- No plane that's left out is as densely shared as one that's listed. The list has at least six
  rows, densest first, and each row's area is spanned by two shared sites.
- A match has passed the program's check against the tolerance.
- Of the rotations that pass that check and are in the cone that `near` searches, none has a lower Σ
  than the match, and none with the same Σ has a smaller computed deviation.

**Where the proofs stop.** They're about the numbers, and not the text that's printed for them. They
don't show that the command ends. The prover can't follow an arc tangent here, so it isn't proved
that a deviation is the true angle, that the check against the tolerance is right, or that the cone
has every rotation that passes it.

**Only tested:**
- That the cone has every rotation within the tolerance, at the very edge of tolerances from
  0.000001° to 180°. Over that range, whole searches are also compared with slower ones.
- That the true angle decides what's within a tolerance, down to 2 × 10⁻¹²° from its edge.
- That all the descriptions of a measurement get one class. The floats' error can still tell them
  apart within 2 × 10⁻¹²° of the tolerance's edge, or in a dead heat whose deviation is that near to
  rounding the other way.
- That quarter turns make up all 24 rotations of a cube.
- Deviations, which are floats rounded to 0.000000001°, and which class wins a dead heat.
- The letters in names, for every class up to Σ1400, and against 27 standard names.
- That no plane is listed twice, and that the list stops at the sixth and its ties.
- Each plane's Miller indices and fractions, against counting sites and the textbook's areas.
- Reading the command line, and printing the report with its angles, lengths and areas. Printed
  reports are read back and checked against a separate model, in all three lattices and with parts
  up to 1,000.

**Checked at run time:** a division that should be exact stops the program if it isn't, and so does
an overflow of the 64-bit numbers that `near` searches with.

## Speed

Ordinary input takes milliseconds. A quaternion of four 1,000-digit numbers takes about 2 seconds,
and one of 5,000-digit numbers 2 or 3 minutes. The slowest search that we found takes half a minute,
for a rotation that just misses Σ1 at the narrowest tolerance, 0.000001°.

# csl: shared sites between crystals

`csl` finds the sites that two rotated cubic crystals have in common, which is their coincidence
site lattice. It also names the simplest exact match near a measured boundary, and classifies every
boundary of a measured grain map.

Build it with `stet release -o out/csl`.

## An exact rotation

Give a whole-number quaternion `W X Y Z`, which is a turn about [X Y Z] by 2 atan(|X Y Z| / W).
`--lattice` is `sc` (the default), `bcc` or `fcc`. Silicon's lattice is `fcc`, and this is its twin:

    $ out/csl exact 3 1 1 1 --lattice fcc
    Class:         Σ3, 60° about [1 1 1], quaternion 3 1 1 1
    Shared sites:  1/3

    Rotation from crystal A to B: 60° about [1 1 1], quaternion 3 1 1 1
       2/3  -1/3   2/3
       2/3   2/3  -1/3
      -1/3   2/3   2/3

    Shared cell (face-centered cubic with edge a, coordinates in half cube edges)
          in A      in B   length
      [1 0 -1]  [1 -1 0]  0.707 a
      [0 1 -1]  [1 0 -1]  0.707 a
       [2 2 2]   [2 2 2]  1.732 a

    Most densely shared planes
           in A       in B  area per shared site  A's sites shared  B's sites shared
        (1 1 1)    (1 1 1)              0.433 a²               all               all
      (2 -1 -1)   (1 -2 1)              1.225 a²               all               all
       (1 -2 1)  (-1 -1 2)              1.225 a²               all               all
       (1 1 -2)  (2 -1 -1)              1.225 a²               all               all
      (5 -1 -1)   (1 -1 1)              1.299 a²               all               1/3
      (1 -1 -1)   (1 -5 1)              1.299 a²               1/3               all
       (1 -1 1)  (-1 -1 5)              1.299 a²               1/3               all
       (1 1 -1)  (5 -1 -1)              1.299 a²               1/3               all
       (1 -5 1)  (-1 -1 1)              1.299 a²               all               1/3
       (1 1 -5)  (1 -1 -1)              1.299 a²               all               1/3

- **Class** is what's left when the cube's symmetries are removed: the boundary's name, and the
  smallest turn that describes it. One site in Σ is shared.
- **Rotation** is the exact matrix. Its columns are B's cube edges in A's coordinates. The matrix,
  the cell and the planes are in the axes that you entered, not those of the class.
- **Shared cell** has the three shortest vectors whose repeats reach every shared site.
- **Most densely shared planes** are the six with the least area per shared site, and any that tie
  with the sixth.

`--planes N` asks `exact` or `near` for N planes in place of six, where N is from 1 to 100. Any that
tie with the Nth are listed too, so the table can have more than N rows. A longer list begins with
the rows of a shorter one, and the rest of the report stays the same. `map` refuses the option.

    $ out/csl exact 3 1 1 1 --lattice fcc --planes 1
    …
    Most densely shared planes
         in A     in B  area per shared site  A's sites shared  B's sites shared
      (1 1 1)  (1 1 1)              0.433 a²               all               all

## A measured rotation

Give an angle and an axis, or `--quaternion W X Y Z` in decimals, and a tolerance. Angles are in
degrees. The report goes on as above.

    $ out/csl near --angle 38.5 --axis 1 1 0.02 --tolerance 2
    Deviation:     0.695937053°, within the tolerance of 2°
    Class:         Σ9, 38.9424° about [1 1 0], quaternion 4 1 1 0
    Shared sites:  1/9

The deviation is the angle of the turn from the measured rotation to the exact one. The match has
the lowest Σ within the tolerance, and is the nearest if there are several. There's always a match,
since Σ has no cap, so a large Σ means that the boundary isn't near a special one.

`--euler` gives the rotation as two grains' Euler angles, A's three and then B's, as a map has them.
The report is for the rotation from A to B, in A's axes.

    $ out/csl near --euler 35.20 42.70 18.40 89.95 65.32 20.90 -t 2
    Deviation:     0.398588863°, within the tolerance of 2°
    Class:         Σ3, 60° about [1 1 1], quaternion 3 1 1 1

## A grain map

`csl map FILE` reads `grain NAME PHI1 PHI PHI2` and `boundary NAME NAME [LENGTH]` lines, in any
order, from a file or from standard input if it's `-`. The output is tab-separated.

    $ cat wafer.txt
    # A silicon seed, its twin, the twin's twin, a subgrain and a stray grain
    grain seed 35.20 42.70 18.40
    grain twin 89.95 65.32 20.90
    grain twin2 189.18 119.02 116.80
    grain sub 36.49 43.55 20.20
    grain stray 201.50 77.30 310.90

    boundary seed twin 120.5
    boundary twin twin2 64
    boundary seed twin2 12.25
    boundary seed sub 30
    boundary stray seed 41.7
    boundary twin stray 8.3

    $ out/csl map wafer.txt
    A	B	Angle	Class	Deviation
    seed	twin	59.691	Σ3	0.399
    twin	twin2	59.892	Σ3	0.302
    seed	twin2	39.090	Σ9	0.323
    seed	sub	3.003	Σ1	3.003
    stray	seed	57.678	general	-
    twin	stray	23.682	general	-

    Class	Count	% by count	% by length
    Σ1	1	16.7	10.8
    Σ3	2	33.3	66.7
    Σ9	1	16.7	4.4
    general	2	33.3	18.1
    special	3	50.0	71.1

- **Lines.** Spaces or tabs separate the fields, and case matters in names. Blank lines, and those
  that begin with `#`, are skipped. A pair of grains may repeat, and counts each time.
- **Euler angles** are Bunge's: turns about z, the new x and then the new z. They're degrees from
  -360 to 360, or with `--radians` from -6.3 to 6.3.
- **Lengths** are decimals from 1e-12 to 1e12. Either every boundary has one, or each counts as 1.
- **Each class has an allowance:** 15°/√Σ with `--criterion brandon`, the default, 15°/Σ^(5/6) with
  `--criterion palumbo`, or the same for all with `--tolerance DEGREES`.
- **The match** has the lowest Σ of the classes that are within their allowances, and then is the
  nearest. Only classes up to `--max-sigma` count, which is from 1 to 99, and 29 by default. A
  boundary with no match is `general`. `--lattice` changes nothing here.
- **Angle** is the boundary's smallest turn, once the cube's symmetries are removed.
- **`special`** is the subtotal of every match but Σ1. Percentages are of all the boundaries,
  worked exactly, and then rounded half up.

**The margin for floats** is 2 × 10⁻¹²°. Swapping a boundary's grains, giving either a
cube-symmetric orientation or turning the whole sample can change its class only if it's that near
to an allowance's edge, or is in a dead heat whose deviation is that near to rounding the other way
at nine places.

## Exit codes

The exit code is 0 for a report, 2 for a wrong command line or a map that's faulty or unreadable,
and 1 if the output can't be written. A map's faulty line is named by its number.

## How far to trust it

**Proved,** whenever the command gives an answer. For `exact`, the numbers can be of any size.
- The matrix is exactly the quaternion's rotation.
- Every vector of the shared cell has whole-number coordinates in both crystals, and is a site of
  both. Repeating the cell reaches every shared site, and no cell that does has shorter edges.
- One site in Σ is shared: in each lattice, the cell has Σ times the volume of one site. The shared
  fraction, the number in the class's name, the matrix's denominator and the Σ that `near` chooses
  by are all the textbook's Σ, which is the odd part of W² + X² + Y² + Z² in lowest terms.
- Two rotations get the same class if they differ only by quarter turns of either crystal about its
  cube axes, by swapping the crystals or by scaling the quaternion, and never otherwise. The
  class's quaternion describes the boundary that you entered, and no other description has a smaller
  angle.
- No plane that's left out is as densely shared as one that's listed. A list of N planes has at
  least N rows, densest first, and any after the Nth tie with it. Each row's area is spanned by two
  shared sites.
- For the same rotation and lattice, a longer list of planes begins with those of a shorter one, in
  the same order.
- A match has passed the program's check against the tolerance.
- Of the rotations that pass that check and are in the cone that `near` searches, none has a lower Σ
  than the match, and none with the same Σ has a smaller computed deviation.
- In a map, a matched class has passed the program's check against its allowance, and no listed
  class of lower Σ passes its own. A boundary is general only if no listed class passes.
- That check tries just two descriptions of each class. In exact arithmetic, no other description is
  nearer to a boundary whose symmetries have been removed.
- Given the boundaries' classes, each class that occurs has a row with its count, and so does
  `general`. Those counts add up to the number of boundaries.

**Where the proofs stop.** They're about the numbers, and not the text that's printed for them. They
don't show that the command ends. The prover can't follow an arc tangent here, so it isn't proved
that a deviation is the true angle, that the check against a tolerance or an allowance is right, or
that the cone has every rotation that passes it.

**Only tested:**
- That the cone has every rotation within the tolerance, at the very edge of tolerances from
  0.000001° to 180°. Over that range, whole searches are also compared with slower ones.
- That the true angle decides what's within a tolerance, down to 2 × 10⁻¹²° from its edge.
- That all the descriptions of a measurement get one class. The floats' error can still tell them
  apart within 2 × 10⁻¹²° of the tolerance's edge, or in a dead heat whose deviation is that near to
  rounding the other way.
- That quarter turns make up all 24 rotations of a cube.
- Deviations, which are floats rounded to 0.000000001°, and which class wins a dead heat.
- The letters in names, for every class up to Σ1400, and against 27 standard names.
- That no plane is listed twice.
- That N is what `--planes` says, or six without it, and that it changes nothing but the planes.
- Each plane's Miller indices and fractions, against counting sites and the textbook's areas.
- Reading the command line, and printing the report with its angles, lengths and areas. Printed
  reports are read back and checked against a separate model, in all three lattices and with parts
  up to 1,000.
- That a map lists every class up to its cap on Σ, in order, for each of the 99 caps.
- A map's allowances, its angles and deviations, and that the nearest class of one Σ wins. They're
  compared with a model that tries all 1,152 descriptions of every class, and with `near`.
- The margin for floats, from typed Euler angles on both sides of an allowance's edge.
- Euler angles, reading a map in any order, the `special` row, the percentages and the printed text.

**Checked at run time:** a division that should be exact stops the program if it isn't, and so does
an overflow of the 64-bit numbers that `near` searches with.

## Speed

Ordinary input takes milliseconds, even with 100 planes. A quaternion of four 1,000-digit numbers
takes about 2 seconds, and one of 5,000-digit numbers 2 or 3 minutes. The slowest search that we
found takes half a minute, for a rotation that just misses Σ1 at the narrowest tolerance, 0.000001°.

A map of 100,000 boundaries takes under a second, or 2 seconds with `--max-sigma 99`. One of a
million takes about 12 seconds with that option, and 400 MB.

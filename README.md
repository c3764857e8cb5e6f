# csl: shared sites between crystals

When a growing crystal develops a second grain, the two atomic grids meet at a rotation. At certain
rotations, one site in every few belongs to both, and the boundary between the grains fits well.
Those shared sites are the coincidence site lattice, and Σ says how sparse it is: Σ3 shares one site
in three.

`csl` works this out for cubic crystals, and has three commands:
- `exact` reports the fraction of shared sites, their repeating cell and the most densely shared
  planes, for a rotation that's known exactly.
- `near` finds the simplest exact rotation near a measured one, and gives the same report.
- `map` classifies every boundary in a measured map of grains.

Build it with `stet release -o out/csl`, and run the examples below from the same folder. A line
with just `…` marks output that's left out. `out/csl COMMAND --help` lists a command's options.

## An exact rotation

Give a whole-number quaternion `W X Y Z`, which is a turn about [X Y Z] by 2 atan(|X Y Z| / W).
`--lattice` is `sc` (the default), `bcc` or `fcc`. Silicon's lattice is `fcc`, and this is its twin:

    $ out/csl exact 3 1 1 1 --lattice fcc
    Class:         Σ3, 60° about [1 1 1], quaternion 3 1 1 1
    Shared sites:  1/3

    Rotation from crystal A to B: 60° about [1 1 1], quaternion 3 1 1 1
       2/3  -1/3   2/3
       2/3   2/3  -1/3
      -1/3   2/3   2/3

    Shared cell (face-centered cubic with edge a, coordinates in half cube edges)
          in A      in B   length
      [1 0 -1]  [1 -1 0]  0.707 a
      [0 1 -1]  [1 0 -1]  0.707 a
       [2 2 2]   [2 2 2]  1.732 a

    Most densely shared planes
           in A       in B  area per shared site  A's sites shared  B's sites shared
        (1 1 1)    (1 1 1)              0.433 a²               all               all
      (2 -1 -1)   (1 -2 1)              1.225 a²               all               all
       (1 -2 1)  (-1 -1 2)              1.225 a²               all               all
       (1 1 -2)  (2 -1 -1)              1.225 a²               all               all
      (5 -1 -1)   (1 -1 1)              1.299 a²               all               1/3
      (1 -1 -1)   (1 -5 1)              1.299 a²               1/3               all
       (1 -1 1)  (-1 -1 5)              1.299 a²               1/3               all
       (1 1 -1)  (5 -1 -1)              1.299 a²               1/3               all
       (1 -5 1)  (-1 -1 1)              1.299 a²               all               1/3
       (1 1 -5)  (1 -1 -1)              1.299 a²               all               1/3

- **Class** is what's left when the cube's symmetries are removed: the boundary's name, and the
  smallest turn that describes it. One site in Σ is shared.
- **Rotation** is the exact matrix. Its columns are B's cube edges in A's coordinates. The matrix,
  the cell and the planes are in the axes that you entered, not those of the class.
- **An angle** on those two lines is a whole number only if it's exactly that, as the twin's 60° is.
  Any other is rounded to four places, or nine below 0.1°, and keeps them all, as in 60.0000°.
- **Shared cell** has the three shortest vectors whose repeats reach every shared site.
- **Most densely shared planes** are the six with the least area per shared site, and any that tie
  with the sixth.

`--planes N` asks `exact` or `near` for N planes in place of six, where N is from 1 to 100. Any that
tie with the Nth are listed too, so the table can have more than N rows, and more than 100. A longer
list begins with the rows of a shorter one, and the rest of the report stays the same. `map` refuses
the option.

    $ out/csl exact 3 1 1 1 --lattice fcc --planes 1
    …
    Most densely shared planes
         in A     in B  area per shared site  A's sites shared  B's sites shared
      (1 1 1)  (1 1 1)              0.433 a²               all               all

## A measured rotation

Give an angle and an axis, or `--quaternion W X Y Z` in decimals, and a tolerance. Angles are in
degrees. The report begins with the deviation, and goes on as above.

    $ out/csl near --angle 38.5 --axis 1 1 0.02 --tolerance 2
    Deviation:     0.695937053°, within the tolerance of 2°
    Class:         Σ9, 38.9424° about [1 1 0], quaternion 4 1 1 0
    Shared sites:  1/9
    …

The deviation is the angle of the turn from the measured rotation to the exact one. The match has
the lowest Σ within the tolerance, and is the nearest if there are several. There's always a match,
since Σ has no cap, so a large Σ means that the boundary isn't near a special one.

`--euler` gives the rotation as two grains' Euler angles, A's three and then B's, as a map has them.
The report is for the rotation from A to B, in A's axes.

    $ out/csl near --euler 35.20 42.70 18.40 89.95 65.32 20.90 -t 2
    Deviation:     0.398588863°, within the tolerance of 2°
    Class:         Σ3, 60° about [1 1 1], quaternion 3 1 1 1
    Shared sites:  1/3
    …

## A grain map

`csl map FILE` reads `grain NAME PHI1 PHI PHI2` and `boundary NAME NAME [LENGTH]` lines, in any
order, from a file or from standard input if it's `-`. The output is tab-separated. This example
types its map straight in, and the report starts after `END`.

    $ out/csl map - <<'END'
    # A silicon seed, its twin, the twin's twin, a subgrain and a stray grain
    grain seed 35.20 42.70 18.40
    grain twin 89.95 65.32 20.90
    grain twin2 189.18 119.02 116.80
    grain sub 36.49 43.55 20.20
    grain stray 201.50 77.30 310.90

    boundary seed twin 120.5
    boundary twin twin2 64
    boundary seed twin2 12.25
    boundary seed sub 30
    boundary stray seed 41.7
    boundary twin stray 8.3
    END
    A	B	Angle	Class	Deviation
    seed	twin	59.691	Σ3	0.399
    twin	twin2	59.892	Σ3	0.302
    seed	twin2	39.090	Σ9	0.323
    seed	sub	3.003	Σ1	3.003
    stray	seed	57.678	general	-
    twin	stray	23.682	general	-

    Class	Count	% by count	% by length
    Σ1	1	16.7	10.8
    Σ3	2	33.3	66.7
    Σ9	1	16.7	4.4
    general	2	33.3	18.1
    special	3	50.0	71.1

- **Lines.** Spaces or tabs separate the fields, and case matters in names. Blank lines, and those
  that begin with `#`, are skipped. A pair of grains may repeat, and counts each time.
- **Line endings** are LF or CRLF, and may be mixed. A carriage return with no line feed straight
  after it makes its line faulty, even in a comment. Lines are counted by their line feeds.
- **Euler angles** are Bunge's: turns about z, the new x and then the new z. They're degrees from
  -360 to 360, or with `--radians` from -6.3 to 6.3.
- **Lengths** are decimals from 1e-12 to 1e12. Either every boundary has one, or each counts as 1.
- **Each class has an allowance:** 15°/√Σ with `--criterion brandon`, the default, 15°/Σ^(5/6) with
  `--criterion palumbo`, or the same for all with `--tolerance DEGREES`.
- **The match** has the lowest Σ of the classes that are within their allowances, and then is the
  nearest. Only classes up to `--max-sigma` count, which is from 1 to 99, and 29 by default. A
  boundary with no match is `general`. `--lattice` changes nothing here.
- **Angle** is the boundary's smallest turn, once the cube's symmetries are removed. It and
  **Deviation** are the true angles rounded to three places, and an exact half goes up.
- **`special`** is the subtotal of every match but Σ1. Percentages are of all the boundaries,
  worked exactly, and then rounded half up.

**The margin for floats** is 2 × 10⁻¹²°. Swapping a boundary's grains, giving either a
cube-symmetric orientation or turning the whole sample can change its class only if it's that near
to an allowance's edge, or is in a dead heat whose deviation is that near to rounding the other way
at nine places. An Angle or a Deviation that's under a half by no more than the margin may round
either way.

## If you forget `--radians`

Radians that are read as degrees make every boundary a small turn, so twins pass for Σ1. Without
`--radians`, `map` and `near --euler` write one line of warning on standard error if every Euler
angle is from -6.3 to 6.3, and at least one isn't zero. In a map, every grain counts, whether or not
a boundary uses it.

That's a guess, since the numbers can't settle their unit: angles that really are a few degrees get
the warning too. The report and the exit code stay the same, and a refusal comes without it.

## Exit codes

The exit code is 0 for a report, 2 for a wrong command line or a map that's faulty or unreadable,
and 1 if the output can't be written. A map's faulty line is named by its number. If `--axis`,
`--quaternion` or `--euler` is followed by too few numbers, the refusal says what that option takes.

## How far to trust it

### What is proved
The compiler proves the following for every input on which the command gives an answer.

For an exact rotation of any size, whether you gave it or `near` found it:
- The matrix is exactly the quaternion's rotation.
- Every vector of the shared cell is a site of both crystals, with whole-number coordinates in each.
  Repeating the cell reaches every shared site, and no cell that does has shorter edges.
- One site in Σ is shared: the cell has Σ times the volume of one site. The class's Σ, the matrix's
  denominator and the Σ that `near` chooses by are that same number. It's the textbook's Σ: the odd
  part of W² + X² + Y² + Z², with the quaternion in lowest terms.
- Two rotations get the same class quaternion if they differ only by quarter turns of either crystal
  about its cube axes, or by swapping the crystals, and never otherwise. That quaternion is the
  smallest turn that describes the boundary. To compare classes, use it and not the name: where a Σ
  has more than 26 classes, they all have one name, such as Σ1301.
- No plane that's left out is as densely shared as one that's listed. A list of N planes has at
  least N rows, densest first, and any after the Nth tie with it. Each row's area is that of a
  parallelogram of shared sites.
- For the same rotation and lattice, a longer list of planes begins with those of a shorter one, in
  the same order.

For a measured rotation, the proofs cover how a match is chosen. They rely on the program's own
checks of what's "within" and what's "nearer", which use floats and aren't proved right:
- `near`'s match is within the tolerance.
- Nothing else within the tolerance has a lower Σ, or has the same Σ and is nearer. That's proved of
  the region that `near` searches. That the region covers the whole tolerance is only tested.
- A map's match is within its class's allowance, and no class of lower Σ is within its own. A
  boundary is general only if no class is. That's proved of the program's list of classes. That the
  list is right and complete is only tested.
- A map's totals count each boundary once, in its class's row or in `general`. That each is counted
  under the class that's printed beside it is only tested.

The proofs are about the numbers. They don't cover reading your input, passing
it to the proved code or printing the answers, and they don't show that the command ends.

### What is only tested
**That your input is read as you meant it.** Tests cover reading the command line, and turning an
angle and an axis, a decimal quaternion or Euler angles into a rotation. They check when the warning
about `--radians` is given. They also check that a map can be in any order, and that no mix of line
endings leaves a boundary out of its report.

**That a class has the right name.** The letters in names are tested for every class up to Σ1400,
and against 27 standard names. The proof about classes speaks of quarter turns, and it's only tested
that those make up all 24 rotations of a cube.

**That the table of planes is the one you asked for.** Tests check that N is what `--planes` says,
or six without it, that the option changes nothing but the planes, and that no plane is listed
twice. Each plane's Miller indices and fractions are checked by counting sites, and against the
textbook's areas.

**That a measured boundary gets the right match.** Deviations are floats, so they're only tested. So
is which class wins a dead heat, where two have the same Σ and the same deviation to 0.000000001°.
Tests check that the true angle decides what's within a tolerance, down to 2 × 10⁻¹²° from its edge.
They check that all the descriptions of a measurement get one class, outside the margin for floats
that's given above, which applies to `near` too. For tolerances from 0.000001° to 180°, they check
that `near` searches the whole tolerance, to its very edge, and compare whole searches with slower
ones.

**That a map's boundaries get the right classes.** Tests check that a map's list has every class up
to `--max-sigma`, in order and with the right Σ. They also check its allowances, its angles and
deviations, and that the nearest class of one Σ wins. A class has up to 1,152 descriptions, and a
map tries two. It's proved that a certain two are enough in exact arithmetic, but not that the map
uses those. So its answers are compared with a model that tries them all, and with `near`.

**That what's printed is what was worked out.** Printed reports, with their angles, lengths and
areas, are read back and checked against a separate model, in all three lattices and with parts up
to 1,000. Tests check that an angle is printed as a whole number only if it's exact. They also cover
a map's `special` row, its percentages, the rounding of its angles and its printed text.

### What is checked as it runs
A division that should be exact stops the program if it isn't, and so does an overflow of the 64-bit
numbers that `near` searches with.

## Speed

Ordinary input takes milliseconds, even with 100 planes. A quaternion of four 1,000-digit numbers
takes about 2 seconds, and one of 5,000-digit numbers 2 or 3 minutes. The slowest search that we
found takes half a minute, for a rotation that just misses Σ1 at the narrowest tolerance, 0.000001°.

A map of 100,000 boundaries takes under a second, or 2 seconds with `--max-sigma 99`. One of a
million takes about 12 seconds with that option, and 400 MB.

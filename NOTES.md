# Notes

## Open questions
- **Which sites count in silicon?** Its diamond structure is a face-centered lattice with two atoms
  to a site. Whether the second atoms coincide too changes with a quarter turn of one crystal, which
  the spec says must change nothing. So the command counts the sites of the lattice. Counting
  atoms instead, with one at the origin, the twin `3 1 1 1` shares 1/3 but the twin `0 1 1 -2` 1/6.
- **Is a boundary the same from either side?** The spec names only the cube's symmetries. As in the
  published tables, swapping the two crystals keeps the classification too. It first matters at
  Σ39b, where `8 3 2 1` and `8 -3 -2 -1` would otherwise be two classes.

## Rules that must always hold
1. The matrix is exactly the rotation that I entered. Nothing in it is rounded.
2. Every vector of the shared cell has whole-number coordinates in both crystals.
3. No shared site is missed: repeating the cell reaches them all, and they are 1 in Σ of the sites.
4. Rotations that differ only by cube symmetries, or by swapping the crystals, get the same
   classification, and no others do.
5. No plane that's left out is as densely shared as one that's listed.
6. A measured boundary is matched only within its tolerance.
7. Nothing within the tolerance shares more sites than the match does.

## Other rules
- A tolerance is from 0.000001° to 180°. Floats can't honor a much smaller one, and `exact` is the
  command for a tolerance of zero.
- A measured angle is from -3600° to 3600°, and a measured axis or quaternion needs a part of at
  least about 2.2 × 10⁻³⁰⁸. Beyond those, a float wouldn't hold the rotation that was typed.
- A deviation that equals the tolerance is within it. So that floats can't spoil that, 10⁻¹²° is
  allowed for their error.
- A deviation is printed to nine places, or as the tolerance itself if rounding would pass it.
- If two matches have the same Σ and the same deviation, to nine places, the class with the smaller
  angle wins.
- The letter in a name such as Σ13b counts that Σ's classes by rising angle, and then by the axis
  of their quaternions. A Σ with one class, or more than 26, has no letter. The class's quaternion
  always identifies it.
- The shared cell is primitive and right-handed, with its shortest vector first.
- Miller indices are in lowest terms for every lattice, so fcc has (1 0 0) and not (2 0 0). Planes
  that are alike by symmetry are listed separately, and a plane's reverse isn't listed.
- Lengths and areas are printed to three places, and a rotation's angle to four, or nine below 0.1°.

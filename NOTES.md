# Notes

## Open questions
- **Which sites count in silicon?** Its diamond structure is a face-centered lattice with two atoms
  to a site. Whether the second atoms coincide too changes with a quarter turn of one crystal, which
  the spec says must change nothing. So the command counts the sites of the lattice.
- **Is a boundary the same from either side?** The spec names only the cube's symmetries. As in the
  published tables, swapping the two crystals keeps the classification too. It first matters at
  Σ39b.

## Rules that must always hold
1. The matrix is exactly the rotation that I entered. Nothing in it is rounded.
2. Every vector of the shared cell has whole-number coordinates in both crystals.
3. No shared site is missed: repeating the cell reaches them all, and they are 1 in Σ of the sites.
4. Rotations that differ only by cube symmetries get the same classification.
5. No plane that's left out is as densely shared as one that's listed.
6. A measured boundary is matched only within its tolerance.
7. Nothing within the tolerance shares more sites than the match does.

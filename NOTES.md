# Notes

## Open questions
- Should an option that's short of numbers be refused even if it's given again in full, as in
  `--axis 1 1 -lfcc --axis 1 1 1`? It is, since it would otherwise swallow the `-lfcc` with no
  warning. Any other repeated option just takes its last value.

## Rules that must always hold
1. The matrix is exactly the rotation that I entered. Nothing in it is rounded.
2. Every vector of the shared cell has whole-number coordinates in both crystals.
3. No shared site is missed: repeating the cell reaches them all, and they are 1 in Σ of the sites.
4. Rotations that differ only by cube symmetries, or by swapping the crystals, get the same
   classification, and no others do.
5. No plane that's left out is as densely shared as one that's listed.
6. A measured boundary is matched only within its tolerance.
7. Nothing within the tolerance shares more sites than `near`'s match does.
8. A map's boundary is matched only within its class's allowance, and no counted class of lower Σ is
   within its own. It's general only if none is.
9. Swapping a boundary's grains, giving either a cube-symmetric orientation, or turning the whole
   sample doesn't change its class, outside the margin for floats that README.md states.
10. A map's class rows and `general` count every boundary exactly once, whatever the lines' order.
11. Without `--planes`, the answer is that of `--planes 6`. The option changes nothing but the table
    of planes.
12. For the same rotation and lattice, a longer list of planes begins with the rows of a shorter
    one, in the same order.
13. A map that gets a report has every one of its boundaries in it.
14. An angle that's printed as a whole number on a `Class` or `Rotation` line is exactly that angle.

## Other rules
- Silicon counts the sites of its face-centered lattice, and not the two atoms at each.
- A tolerance is from 0.000001° to 180°. Floats can't honor a much smaller one, and `exact` is the
  command for a tolerance of zero.
- A measured angle is from -3600° to 3600°, and a measured axis or quaternion needs a part of at
  least about 2.2 × 10⁻³⁰⁸. Beyond those, a float wouldn't hold the rotation that was typed.
- A deviation that equals the tolerance is within it. So that floats can't spoil that, 10⁻¹²° is
  allowed for their error.
- `near` prints a deviation to nine places, or as the tolerance itself if rounding would pass it.
- If two matches have the same Σ and the same deviation, to nine places, the class with the smaller
  angle wins.
- A map's allowances have the same edges and dead heats as a tolerance. Its printed deviation is the
  true one rounded to three places, so it can be up to 0.0005° over its allowance.
- Euler angles have the same ranges in `near --euler` as in a map. The range is checked on the
  nearest float, but a length's is checked exactly.
- The warning about `--radians` also goes by the nearest floats, so 1e-999 counts as zero. It comes
  after the report, even one that couldn't be written in full.
- When `near --euler` is given exactly a half turn, W is 0, so the axis may point either way.
- A number in a map may have a sign, an exponent, and digits on just one side of its point.
- A map's lines are UTF-8, apart from comments, and a byte-order mark is skipped. A comment can't
  follow a grain or a boundary on its line.
- If a map has several faulty lines, the first is named, except that unknown grains are looked for
  last, once every line has been read. A stray carriage return is named before its line's other
  faults.
- The letter in a name such as Σ13b counts that Σ's classes by rising angle, and then by the axis
  of their quaternions. A Σ with one class, or more than 26, has no letter. The class's quaternion
  always identifies it.
- The shared cell is primitive and right-handed, with its shortest vector first.
- Miller indices are in lowest terms for every lattice, so fcc has (1 0 0) and not (2 0 0). Planes
  that are alike by symmetry are listed separately, and a plane's reverse isn't listed.
- `--planes N` never cuts a tie, because of rule 5. Planes that tie with the Nth are listed too, as
  they are with the sixth, so a table can have more than N rows, and more than 100.
- An option of `near` that's short of numbers is named ahead of any other fault in the command line.
  To `exact` and `map` it's just an unknown option.
- Like `--lattice`, `--planes` may come before or after the command's name.
- Lengths and areas are printed to three places.

# Notes

## Open questions
- Should `map near --axis 1`, whose file is named `near`, be refused with "unknown option --axis"?
  Today it says that `--axis` takes 3 numbers, as does any refused line with a short option and the
  word `near`. Changing `Parsed.may_be_near` would mend that, but would change a refusal's wording.

## Rules that must always hold
The tests cite these by number.

1. The matrix is exactly the rotation that was entered. Nothing in it is rounded.
2. Every vector of the shared cell has whole-number coordinates in both crystals.
3. No shared site is missed: repeating the cell reaches them all, and they are 1 in Σ of the sites.
4. Rotations that differ only by cube symmetries, or by swapping the crystals, get the same class,
   and no other exact rotations do. Nor does turning the whole sample change a class. For a measured
   boundary, this holds outside the margin for floats that README.md states.
5. No plane that's left out is as densely shared as one that's listed.
6. A measured boundary is matched only within its tolerance, or in a map its class's allowance.
7. Nothing within the tolerance shares more sites than the match does. In a map, no counted class of
   lower Σ is within its own allowance, and a boundary is general only if no counted class is.
8. A map that gets a report has every one of its boundaries in it, and its class rows and `general`
   count each exactly once, whatever the lines' order.
9. `--planes` changes only where the table of planes ends: a longer list begins with the rows of a
   shorter one, in the same order.
10. An angle that's printed as a whole number on a `Class` or `Rotation` line is exactly that angle.

## Other rules

### The command line
- `--lattice` and `--planes` may come before or after the command's name.
- A repeated option takes its last value.
- An option of `near` that's short of numbers is refused, even if it's given again in full, and is
  named ahead of any other fault. To `exact` and `map` it's just an unknown option, apart from the
  case in the open question.
- A tolerance is from 0.000001° to 180°. Floats can't honor a much smaller one, and `exact` is the
  command for a tolerance of zero.
- A measured angle is from -3600° to 3600°, and a measured axis or quaternion needs a part of at
  least about 2.2 × 10⁻³⁰⁸. Beyond those, a float wouldn't hold the rotation that was typed.

### Euler angles
- Their range and the warning about `--radians` go by the nearest floats, so 1e-999 counts as zero.
- The warning comes after the report, even one that couldn't be written in full.
- When `near --euler` is given exactly a half turn, W is 0, so the axis may point either way.

### Matching
- A deviation that equals a tolerance or an allowance is within it. So that floats can't spoil that,
  10⁻¹²° is allowed for their error.
- `near` prints a deviation to nine places, or as the tolerance itself if rounding would pass it. A
  map's printed deviation has no such cap, so it can be up to 0.0005° over its allowance.
- If two matches have the same Σ and the same deviation, to nine places, the class with the smaller
  angle wins, in `near` and in a map.

### Reading a map
- A number may have a sign, an exponent, and digits on just one side of its point. A length's range
  is checked exactly, and not on the nearest float.
- The lines are UTF-8, apart from comments, and a byte-order mark is skipped. A comment can't follow
  a grain or a boundary on its line.
- If several lines are faulty, the first is named, except that unknown grains are looked for last,
  once every line has been read. A stray carriage return is named before its line's other faults.

### The report
- Silicon counts the sites of its face-centered lattice, and not the two atoms at each.
- The letter in a name such as Σ13b counts that Σ's classes by rising angle, and then by the axis
  of their quaternions. A Σ with one class, or more than 26, has no letter.
- The shared cell is primitive and right-handed, with its shortest vector first.
- Miller indices are in lowest terms for every lattice, so fcc has (1 0 0) and not (2 0 0). Planes
  that are alike by symmetry are listed separately, and a plane's reverse isn't listed.
- Lengths and areas are printed to three places.

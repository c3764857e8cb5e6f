# Reviews

## 2027-01-08, at e788cbf: no bug found

### What was tried
Each of these ran the built program, and the answers were checked by a model written for this review.
- **`exact`:** 2,488 quaternions with parts of up to 30 digits, over all three lattices and
  `--planes` from 1 to 100. The class's Σ and quaternion, the matrix, the cell and each plane's row
  were checked, and that each list begins the list of 100. For 2,369, an exhaustive search found no
  missing plane. None took over 0.04 s. Also thin cells, and parts of up to 5,000 digits.
- **`near` and `map`:** 1,800 boundaries, many at round angles, against every description of all
  147 classes up to Σ99. That covered each way to give a rotation, both criteria, tolerances from 1°
  to 180°, and the map's totals. Another 1,500, worked to 50 digits, were on a tolerance's edge or
  2 × 10⁻¹²° past it. Also near misses of Σ1, Σ3, Σ5 and Σ9 at 0.000001°.
- **Input:** odd numbers and options, odd grain names, byte-order marks, stray CRs, a 50 MB comment,
  a length of 200,000 digits, and a million boundaries (22 s with `--max-sigma 99`).
- **Files:** links, pipes, a folder, odd file names, a map given twice, one cut short, one replaced
  while in use, the program's own output as its input, and output to a full disk.

### For the owner to decide
None of these breaks a stated rule. Those likeliest to mislead come first.
1. **A map in radians is read as degrees without a warning,** if `--radians` is forgotten. Every
   boundary then has a small angle. Grains at `0.61436 0.74526 0.32114` and
   `1.58231 1.18161 0.45207` are Σ3 with the option, and Σ1 without it. Should it warn when no angle
   is over 6.3?
2. **A map that's cut short gives a report, if its last line still makes sense.** With
   `boundary a c 120.5` cut to `boundary a c 12`, one map's special share by length fell from 54.6%
   to 10.7%. Should it warn when the last line has no line ending?
3. **A rounded angle can look exact.** `near --angle 60.00003 --axis 1 1 1 -t 0.00001` prints
   `Σ2051754747127, 60° about [1 1 1]`, with the angle and axis of Σ3. The angle is rounded to four
   places, and then loses its zeros. The Σ and the quaternion are right.
4. **A map can print a deviation over its allowance,** as NOTES.md says. With `-t 1.9997`, a turn of
   1.9996° prints as `2.000`. The class is right.
5. **`--planes N` can print more than N rows,** since ties aren't cut. `exact 5 1 1 1 --planes 1`
   prints three, where the ticket's report writer wanted "only the best plane or two".
6. **Extreme input is slow, with no sign of progress,** as README.md says. Four 5,000-digit numbers
   took 136 s, and `near --angle 120.0000011 --axis 1 1 1 -t 0.000001` took 19 s.
7. **At a huge tolerance, a match can be written the long way around.**
   `near --angle 120 --axis 1 1 1 -t 180` prints `240° about [-1 -1 -1]`, which is the same rotation.

## 2027-01-08, at fc21c18: no bug found

### What was tried
This review looked where the one above didn't. It ran the release that README.md says to build,
except for the stalled pipes, and checked the answers with a new model.
- **Names and angles:** all 14,006 classes up to Σ1301, each entered as a random description. The
  letter, the class's quaternion, and both printed angles and axes were checked.
- **`near` past Σ99:** 2,000 measurements at tolerances from 0.000001° to 1°, against an exhaustive
  search. Of those, 1,940 matched a Σ over 99, and the largest was about 10¹².
- **Ties and edges:** the midpoint of every two classes of one Σ up to 99, through `map` and `near`,
  which gave seven true dead heats. Also 11,760 boundaries that were 3 × 10⁻¹²° inside or outside a
  Brandon or Palumbo allowance. Both had swapped grains, symmetric orientations and turned samples.
- **Shares by length:** 600 maps on a rounding tie or 10⁻⁴⁰ from one, with lengths spelled many ways.
- **Speed:** 2,500 quaternions of awkward shapes, such as mixed sizes, chains of twins and parts
  next to 2⁶⁴ and 2¹⁰²⁴, took at most 0.06 s with 100 planes. Forty near misses of Σ1 and Σ3 at
  0.000001° took at most 21 s. A million grains took under a second.
- **Streams:** a writer, a reader and a named pipe that each stalled for 400 s, and a program that
  was suspended for as long. Also input a byte at a time, nonblocking pipes, a terminal, closed
  streams, UTF-16, other line endings, and exponents too large for 64 bits.
- **Command lines:** repeated, misplaced, joined and incomplete options.

### For the owner to decide
The seven points above still stand. These are new, and those likeliest to mislead come first.
1. **Different boundaries can share a name from Σ675 on.** README.md names this gap.
   `exact 51 7 5 5` (22.079°) and `exact 32 13 11 6` (58.8663°) are both plain `Σ675`, which has 27
   classes. A name with no letter otherwise means that its Σ has just one. The angles and
   quaternions that follow the name do differ. Should the letters go on past z?
2. **A repeated option takes its last value, with no warning.** `near --angle 60 --angle 10` is a
   turn of 10°. The earlier value isn't checked, so `exact 3 1 1 1 --planes 0 --planes 2` succeeds,
   though `--planes 0` alone is refused. Should a repeat be refused?
3. **An axis with too few numbers gets a misleading refusal.** `near --angle 60 --axis 1,1,1 -t 2`
   says `--tolerance is needed`, and with `--axis 1 1` it says `it doesn't take any operands`. Both
   rightly exit 2, but neither names `--axis`.
4. **A comment that ends in a bare CR hides what follows it,** up to the next LF. If a map's lines
   end in LF and `# x␍boundary a b␍boundary a b␍` is added, those two boundaries are left out with
   no warning. Only LF and CRLF are promised, and a map with bare CRs throughout is refused.

# Reviews

## 2027-01-08, at e788cbf: no bug found

### What was tried
Each of these ran the built program, and the answers were checked by a model written for this review.
- **`exact`:** 2,488 quaternions with parts of up to 30 digits, over all three lattices and
  `--planes` from 1 to 100. The class's Σ and quaternion, the matrix, the cell and each plane's row
  were checked, and that each list begins the list of 100. For 2,369, an exhaustive search found no
  missing plane. None took over 0.04 s. Also thin cells, and parts of up to 5,000 digits.
- **`near` and `map`:** 1,800 boundaries, many at round angles, against every description of all
  147 classes up to Σ99. That covered each way to give a rotation, both criteria, tolerances from 1°
  to 180°, and the map's totals. Another 1,500, worked to 50 digits, were on a tolerance's edge or
  2 × 10⁻¹²° past it. Also near misses of Σ1, Σ3, Σ5 and Σ9 at 0.000001°.
- **Input:** odd numbers and options, odd grain names, byte-order marks, stray CRs, a 50 MB comment,
  a length of 200,000 digits, and a million boundaries (22 s with `--max-sigma 99`).
- **Files:** links, pipes, a folder, odd file names, a map given twice, one cut short, one replaced
  while in use, the program's own output as its input, and output to a full disk.

### For the owner to decide
None of these breaks a stated rule. Those likeliest to mislead come first.
1. **A map in radians is read as degrees without a warning,** if `--radians` is forgotten. Every
   boundary then has a small angle. Grains at `0.61436 0.74526 0.32114` and
   `1.58231 1.18161 0.45207` are Σ3 with the option, and Σ1 without it. Should it warn when no angle
   is over 6.3?
2. **A map that's cut short gives a report, if its last line still makes sense.** With
   `boundary a c 120.5` cut to `boundary a c 12`, one map's special share by length fell from 54.6%
   to 10.7%. Should it warn when the last line has no line ending?
3. **A rounded angle can look exact.** `near --angle 60.00003 --axis 1 1 1 -t 0.00001` prints
   `Σ2051754747127, 60° about [1 1 1]`, with the angle and axis of Σ3. The angle is rounded to four
   places, and then loses its zeros. The Σ and the quaternion are right.
4. **A map can print a deviation over its allowance,** as NOTES.md says. With `-t 1.9997`, a turn of
   1.9996° prints as `2.000`. The class is right.
5. **`--planes N` can print more than N rows,** since ties aren't cut. `exact 5 1 1 1 --planes 1`
   prints three, where the ticket's report writer wanted "only the best plane or two".
6. **Extreme input is slow, with no sign of progress,** as README.md says. Four 5,000-digit numbers
   took 136 s, and `near --angle 120.0000011 --axis 1 1 1 -t 0.000001` took 19 s.
7. **At a huge tolerance, a match can be written the long way around.**
   `near --angle 120 --axis 1 1 1 -t 180` prints `240° about [-1 -1 -1]`, which is the same rotation.

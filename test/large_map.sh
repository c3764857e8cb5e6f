#!/bin/sh
set -eu
# Runs the built program, $PROGRAM, on a map of 100,000 boundaries.

expect_line() {
  grep -qxF -- "$(printf "$1")" out || { echo "expected '$1', but got: $(tail -n 5 out)"; exit 1; }
}

# Each grain is turned about a cube axis from its neighbor, by Σ5's angle or by a general one. The
# Σ5 boundaries fall short of 50.05% of the length only by the last of one length's 100,004 places.
awk 'BEGIN {
  printf "boundary g0 g1 0.999%0100000d1\n", 0
  for (n = 0; n <= 100000; n++) {
    printf "grain g%d 12.3 45.6 %.2f\n", n, angle
    angle = (angle + (n % 2 ? 36.87 : 7)) % 360
    if (n >= 2) printf "boundary g%d g%d %s\n", n - 1, n, n % 2 ? "0.999" : "1.001"
  }
}' > map.txt

timeout 60 "$PROGRAM" map map.txt --max-sigma 99 -t 0.01 > out
[ "$(wc -l < out)" -eq 100006 ]
expect_line 'g99999\tg100000\t36.870\tΣ5\t0.000'
expect_line 'Σ5\t50000\t50.0\t50.0'
expect_line 'general\t50000\t50.0\t50.0'

code=0
"$PROGRAM" map . > out 2> error || code=$?
[ "$code" = 2 ]
[ ! -s out ]

#!/bin/sh
set -eu
# Runs the built program, $PROGRAM, on numbers and searches that are too large for the other tests.

expect_line() {
  grep -qxF -- "$1" out || { echo "expected the line '$1', but got: $(cat out)"; exit 1; }
}

# Σ is the sum of the squares, which here has 12,001 digits.
"$PROGRAM" exact "1$(printf '%06000d' 0)" 1 2 2 --lattice bcc > out
expect_line "Shared sites:  1/1$(printf '%012000d' 9)"

# Four long numbers with no pattern take the most steps to reduce. Reordering them keeps the class.
w=$(seq -s '' 100 266) x=$(seq -s '' 301 467) y=$(seq -s '' 500 3 998) z=$(seq -s '' 703 869)
"$PROGRAM" exact "$w" "$x" "$y" "$z" --lattice fcc > first
"$PROGRAM" exact "$y" "-$w" "$z" "$x" > out
expect_line "$(sed -n 1p first)"
expect_line "$(sed -n 2p first)"

# The longest list of planes begins with the usual one, apart from its padding.
"$PROGRAM" exact "$w" "$x" "$y" "$z" --lattice fcc --planes 100 > out
[ "$(grep -c 'a²' out)" -ge 100 ]
[ "$(head -n "$(wc -l < first)" out | tr -s ' ')" = "$(tr -s ' ' < first)" ]

# The narrowest tolerance.
"$PROGRAM" near --angle 33.3 --axis 0.3 -0.77 0.21 --tolerance 0.000001 > out
expect_line 'Shared sites:  1/2933279801'

# The longest search is for a rotation that just misses Σ1. About [1 0 0], the match is the first
# odd n for which 2 atan(1/n) is at most 0.000201°. That's 570109, and Σ is (n² + 1) / 2.
"$PROGRAM" near --angle 0.000101 --axis 1 0 0 --tolerance 0.0001 > out
expect_line "Shared sites:  1/$(((570109 * 570109 + 1) / 2))"

code=0
"$PROGRAM" exact 0 0 0 0 2> out || code=$?
[ "$code" = 2 ]
expect_line "csl: the quaternion can't be zero (see --help)"

#!/bin/sh
# Converts half a million faces with four corners, with the built program.
set -eu

# A ring like that in large.sh. Rounding its corners bends nearly all of its faces.
awk -v n=708 'function corner(i, j) { return (i % n) * n + j % n + 1 }
BEGIN {
  turn = 8 * atan2(1, 1) / n
  for (i = 0; i < n; i++) for (j = 0; j < n; j++) {
    reach = 1000000 + 400000 * cos(j * turn)
    printf "v %.0f %.0f %.0f\n", reach * cos(i * turn), reach * sin(i * turn), 400000 * sin(j * turn)
  }
  for (i = 0; i < n; i++) for (j = 0; j < n; j++) {
    print "f", corner(i, j), corner(i + 1, j), corner(i + 1, j + 1), corner(i, j + 1)
  }
}' > ring.obj

echo "The bounds are within 2% of the ring's volume, on either side."
"$PROGRAM" ring.obj --size 5000 --show volume > bounds
set -- $(tail -n 1 bounds)
awk -v low="$4" -v high="$5" 'BEGIN {
  volume = 3.158e18
  exit !(0.98 * volume < low && low < volume && volume < high && high < 1.02 * volume)
}'

echo "A second side is refused, though its faces start at another corner and run the other way."
code=0
awk '{ print } $1 == "f" { print "f", $5, $4, $3, $2 }' ring.obj |
  "$PROGRAM" - --size 5000 > out 2> err || code=$?
[ "$code" -eq 1 ]
[ ! -s out ]
grep -qF "listed twice, at (1400000, 0, 0)" err

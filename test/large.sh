#!/bin/sh
# Converts a ring of a million triangles, on a grid over 500 cubes across, with the built program.
set -eu

# The ring's radius is 1,000,000 and its tube's is 400,000, so its volume is about 3.158e18.
awk -v n=708 'function corner(i, j) { return (i % n) * n + j % n + 1 }
BEGIN {
  turn = 8 * atan2(1, 1) / n
  for (i = 0; i < n; i++) for (j = 0; j < n; j++) {
    reach = 1000000 + 400000 * cos(j * turn)
    printf "v %.0f %.0f %.0f\n", reach * cos(i * turn), reach * sin(i * turn), 400000 * sin(j * turn)
  }
  for (i = 0; i < n; i++) for (j = 0; j < n; j++) {
    print "f", corner(i, j), corner(i + 1, j), corner(i + 1, j + 1)
    print "f", corner(i, j), corner(i + 1, j + 1), corner(i, j + 1)
  }
}' > ring.obj

"$PROGRAM" ring.obj --size 5000 > layers 2> quiet
echo "v 0 0 0" | cat ring.obj - | "$PROGRAM" - --size 10000 --refine 1 --show volume > refined 2> err
set -- $(tail -n 1 layers)

echo "The only warning is for the stray corner after the ring's 501,264."
[ ! -s quiet ]
[ "$(cat err)" = "voxels: warning: no face uses corner 501265" ]

echo "Refining ends with the same counts and bounds."
[ "$*" = "$(echo $(tail -n 1 refined))" ]

echo "The layers hold as many cubes as the table says."
[ "$(grep '^[.#]' layers | tr -cd o | wc -c)" -eq "$2" ]
[ "$(grep '^[.#]' layers | tr -cd '#' | wc -c)" -eq "$3" ]

echo "The bounds are within 2% of the ring's volume, on either side."
awk -v low="$4" -v high="$5" 'BEGIN {
  volume = 3.158e18
  exit !(0.98 * volume < low && low < volume && volume < high && high < 1.02 * volume)
}'

echo "One missing triangle is noticed."
code=0
sed '$d' ring.obj | "$PROGRAM" - --size 5000 > out 2> err || code=$?
[ "$code" -eq 1 ]
[ ! -s out ]
grep -q "isn't closed" err

echo "The ring joined to itself is refused."
code=0
cat ring.obj ring.obj | "$PROGRAM" - --size 5000 > out 2> err || code=$?
[ "$code" -eq 1 ]
[ ! -s out ]
grep -qF "listed twice, at (1400000, 0, 0)" err

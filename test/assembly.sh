#!/bin/sh
# Converts a million triangles in a thousand parts, with the built program. The parts are rings in a
# line along x, so that each row passes through all of them.
set -eu

awk -v n=25 -v m=20 'function corner(i, j) { return ring * n * m + (i % n) * m + j % m + 1 }
BEGIN {
  turn = 8 * atan2(1, 1)
  for (ring = 0; ring < 1000; ring++) {
    print "o ring", ring
    for (i = 0; i < n; i++) for (j = 0; j < m; j++) {
      reach = 10000 + 4000 * cos(j * turn / m)
      x = sprintf("%.0f", 4000 * sin(j * turn / m)) + 12000 * ring + 500
      printf "v %d %.0f %.0f\n", x, reach * cos(i * turn / n), reach * sin(i * turn / n)
    }
    for (i = 0; i < n; i++) for (j = 0; j < m; j++) {
      print "f", corner(i, j), corner(i + 1, j), corner(i + 1, j + 1)
      print "f", corner(i, j), corner(i + 1, j + 1), corner(i, j + 1)
    }
  }
}' > rings.obj

"$PROGRAM" rings.obj --size 1500 > plain
"$PROGRAM" --parts rings.obj --size 3000 --refine 1 > parts
set -- $(tail -n 1 plain)

echo "Parts that don't overlap have the cubes and counts that they have as one model."
grep '^[.#]' plain > plain_rows
grep '^[.#]' parts | tr A-Z o | cmp - plain_rows
[ "$*" = "$(echo $(tail -n 1 parts))" ]

echo "Each ring has a thousandth of the cubes."
[ "$2" -gt 0 ]
[ "$(grep -cE "^1500 +$(($2 / 1000)) +$(($3 / 1000)) " parts)" -eq 1000 ]
[ "$(grep '^[.#]' parts | tr -cd Z | wc -c)" -eq $(($2 / 1000)) ]

echo "The list has as many lines for the last ring as its table says."
"$PROGRAM" rings.obj --parts --size 1500 --show cubes > list
[ "$(grep -c ',inside,ring 999$' list)" -eq $(($2 / 1000)) ]
[ "$(grep -c ',surface,ring 999$' list)" -eq $(($3 / 1000)) ]

echo "One missing triangle is blamed on its part."
code=0
sed '$d' rings.obj | "$PROGRAM" - --parts --size 1500 > out 2> err || code=$?
[ "$code" -eq 1 ]
[ ! -s out ]
grep -q "^voxels: part ring 999: the model isn't closed" err

#!/bin/sh
# Tries the warnings on real streams, and on many parts at once, with the built program.
set -eu

# Writes a stray corner, this many small tetrahedra, and then a large one that covers them.
model() {
  awk -v count="$1" 'function part(name, low, high) {
    print "o", name
    print "v", low, low, low; print "v", high, low, low
    print "v", low, high, low; print "v", low, low, high
    print "f -4 -3 -2"; print "f -4 -2 -1"; print "f -4 -1 -3"; print "f -2 -3 -1"
  }
  BEGIN {
    print "v 0 0 0"
    for (at = 1; at <= count; at++) part("chip #" at, 21, 22)
    part("resin", 1, 200)
  }'
}

echo "Each of 20,000 covered parts gets its line, in order, after the output and the corner's line."
model 20000 | "$PROGRAM" - --parts --size 10 --show cubes > both 2>&1
model 0 | "$PROGRAM" - --parts --size 10 --show cubes > list 2> corner
[ "$(cat corner)" = "voxels: warning: no face uses corner 1" ]
seq 20000 | sed 's/^/voxels: warning: later parts cover all of part chip #/' > parts
cat list corner parts | cmp - both

echo "A warning that can't be written changes neither the output nor the exit code."
model 1 > one.obj
"$PROGRAM" one.obj --parts --size 10 --show cubes > out 2>&-
cmp out list

echo "A run whose output can't be written is refused, with no warning."
code=0
"$PROGRAM" one.obj --parts --size 10 --show volume >&- 2> err || code=$?
[ "$code" -eq 2 ]
[ "$(wc -l < err)" -eq 1 ]
grep -q "standard output" err

# A chip of 4,000 cubic units, set in a block of resin. Together they fill 32,000.
o resin
v 0 0 0
v 0 40 0
v 40 40 0
v 40 0 0
v 0 0 20
v 40 0 20
v 40 40 20
v 0 40 20
f 1 2 3
f 1 3 4
f 5 6 7
f 5 7 8
f 1 4 6
f 1 6 5
f 2 8 7
f 2 7 3
f 1 5 8
f 1 8 2
f 4 3 7
f 4 7 6
o chip
v 10 10 5
v 10 30 5
v 30 30 5
v 30 10 5
v 10 10 15
v 30 10 15
v 30 30 15
v 10 30 15
f 9 10 11
f 9 11 12
f 13 14 15
f 13 15 16
f 9 12 14
f 9 14 13
f 10 16 15
f 10 15 11
f 9 13 16
f 9 16 10
f 12 11 15
f 12 15 14

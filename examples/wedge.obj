# A triangular slab, 4 thick. Its volume is 224.
v 1 1 1
v 15 1 1
v 1 9 1
v 1 1 5
v 15 1 5
v 1 9 5
f 1 3 2
f 4 5 6
f 1 2 5 4
f 2 3 6 5
f 3 1 4 6

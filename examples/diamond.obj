# An octahedron with its corners on the axes. Its volume is 457 1/3.
v 7 0 0
v -7 0 0
v 0 7 0
v 0 -7 0
v 0 0 7
v 0 0 -7
f 1 3 5
f 3 2 5
f 2 4 5
f 4 1 5
f 3 1 6
f 2 3 6
f 4 2 6
f 1 4 6

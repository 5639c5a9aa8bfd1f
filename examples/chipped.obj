# A block with its top missing, one face flipped, and a speck above the gap.
v 0 0 0
v 30 0 0
v 0 30 0
v 30 30 0
v 0 0 30
v 30 0 30
v 0 30 30
v 30 30 30
f 1 4 3
f 1 4 2
f 1 2 6
f 1 6 5
f 3 7 8
f 3 8 4
f 1 5 7
f 1 7 3
f 2 4 8
f 2 8 6

v 15 15 31
v 15.6 15 31
v 15 15.6 31
v 15 15 31.6
f 9 11 10
f 9 10 12
f 9 12 11
f 10 11 12

# A 6'2" x 19 1/4" x 2 1/2" shortboard with a single concave.

outline  # from the tail, out from the stringer
0, 3 5/8
6, 5 25/32
12, 7 11/32
18, 8 7/16
24, 9 5/32
30, 9 17/32
36, 9 5/8
42, 9 13/32
48, 8 29/32
54, 7 31/32
62, 5 7/8
68, 3 7/16
74, 0

bottom  # from the tail, height above a level baseline
0, 2 1/4
6, 1 1/2
12, 29/32
18, 15/32
24, 3/16
30, 1/32
36, 0
42, 1/8
48, 3/8
54, 25/32
62, 1 25/32
68, 3 1/32
74, 5

section 0  # out from the stringer, height above the bottom curve
0, 0
3 5/8, 0, corner
3 1/4, 3/8
0, 5/8

section 12
0, 0
4, 0
7 11/32, 0, corner  # a hard edge
7 3/16, 9/16
6 1/2, 1 1/16
4, 1 1/2
0, 1 5/8

section 36
0, 0, hollow  # the concave
4, -1/32
8 1/2, -1/8
9 3/8, 3/16
9 5/8, 13/16
9 1/4, 1 1/2
7 1/2, 2 1/16
4, 2 13/32
0, 2 1/2

section 62
0, 0
4 3/4, 0
5 5/8, 3/16
5 7/8, 5/8
5 1/2, 1 1/16
3, 1 7/16
0, 1 1/2

section 6'2"  # The tip of the nose has only a thickness.
0, 0
0, 3/8

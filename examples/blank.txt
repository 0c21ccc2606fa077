# A 6'6" shortboard blank.

foam 1/8        # what has to be left all round the board,
foam rails 1/4  # apart from where a face has its own amount

# from the tail, full width, height of the bottom, thickness
0, 12, 2 1/2, 1 3/4
12, 17 1/2, 1 1/8, 2 3/8
24, 20 1/2, 1/4, 2 7/8
39, 21 1/2, 0, 3 1/8
54, 19 1/2, 5/8, 2 7/8
66, 14 1/2, 2, 2 1/4
78, 4, 5 1/4, 1 3/4

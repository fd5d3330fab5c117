# A round-yoked pullover, knitted from the bottom up.
swatch 30 stitches, 40 rows, 9.6 g

ball 112 g navy
ball 41.5 g navy
ball 96 g ivory
ball 74 g teal
ball 58 g gray
ball 33 g gray
ball 47 g firebrick
ball 12 g gold
ball 6.5 g hot pink

piece body: round, single
12 rows of 180
84 rows of 200

piece sleeve: round, pair
match top to top of body
12 rows of 40
108 rows from 44 to 68

piece yoke: round, single
above body
20 rows of 296
14 rows of 222
10 rows of 148
8 rows of 96

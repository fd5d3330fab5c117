# A doll's sweater, knitted in the round.
swatch 30 stitches, 40 rows, 9.6 g
stripes 2 to 2 rows

ball 6 g navy
ball 3 g ivory
ball 1 g gold

piece body: round, single
6 rows of 48
2 rows of 24

piece sleeve: round, pair
match top to row 6 of body
4 rows of 16

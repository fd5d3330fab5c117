# A pullover with navy cuffs, hem and neck, and one row of gold below the neck.
swatch 30 stitches, 40 rows, 9.6 g

ball 112 g navy
ball 41.5 g navy
ball 120 g ivory
ball 90 g teal
ball 58 g gray
ball 47 g firebrick
ball 12 g gold

piece body: round, single
12 rows of 180 in navy
96 rows of 200

piece sleeve: round, pair
match top to top of body
12 rows of 40 in navy
96 rows from 44 to 68

piece yoke: round, single
above body
40 rows from 296 to 96
1 row of 96 in gold
10 rows of 88 in navy

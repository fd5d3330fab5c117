# A raglan from a bag of different yarns, knitted from the top down.
# The swatch is in the ivory, so that needs no yarn line.
swatch 30 stitches, 40 rows, 9.6 g, 240 m per 100 g

ball 120 g ivory
ball 105 g navy
ball 38 g navy
ball 92 g rust #b7410e
ball 64 g teal
ball 42 g pale pink #f4c2c2
ball 11 g gold

yarn navy: 225 m per 100 g
yarn rust: swatch 30 stitches, 40 rows, 11.2 g
yarn teal: 137 yd per 50 g
yarn pale pink: 230 yd per 25 g, held double
yarn gold: 200 m per 100 g

piece yoke: round, single, down
8 rows of 88
50 rows from 96 to 296

piece body: round, single, down
below yoke
84 rows of 200
12 rows of 180

piece sleeve: round, pair, down
below yoke
108 rows from 68 to 44
12 rows of 40

# A cardigan in flat pieces. The sleeves are set in, so they match the body at the underarm.
swatch 30 stitches, 40 rows, 9.6 g
margin 8%
stripes 2 to 6 rows

ball 100 g dark green
ball 88 g wheat
ball 61 g sienna
ball 45 g olive
ball 39 g dark slate gray
ball 52 g tan
ball 14 g tan
ball 9 g orange red
ball 5 g turquoise

piece back: flat, single
90 rows of 96
rows 91 86 84 84 82 82
49 rows of 80

piece front: flat, pair
match bottom to bottom of back
90 rows of 46
55 rows from 41 to 22

piece sleeve: flat, pair
match row 105 to row 90 of back
105 rows from 42 to 72
38 rows from 62 to 16

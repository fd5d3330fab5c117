#!/bin/sh
# Runs the built program, $PROGRAM, on projects at the ends of the numbers' ranges.
set -eu

# 200 balls in 50 colors, and three flat pieces of 10,000 rows with up to 10,000 stitches in each.
{
  echo 'swatch 10000 stitches, 10000 rows, 100 g'
  for ball in $(seq 200); do echo "ball 10000 g color $((ball % 50))"; done
  printf '%s\n' 'piece back: flat, single' '10000 rows of 10000'
  printf '%s\n' 'piece sleeve: flat, pair, down' 'match top to top of back'
  echo '10000 rows from 1 to 10000'
} > large
"$PROGRAM" large > out
[ "$(grep -c '^10000  *10000  color' out)" = 3 ]

# The heaviest swatch gives the largest shortage.
sed 's/^swatch.*/swatch 1 stitch, 1 row, 10000 g/' large > heavy
code=0
"$PROGRAM" heavy 2> err || code=$?
[ "$code" = 1 ]
grep -q 'not enough yarn: at least 2000100000000.00 g short' err

# Each color has its own yarn, and the bands have the largest numbers that they can.
{
  sed 's/^swatch.*/&, 10000 m per 10000 g/' large
  for color in $(seq 0 49); do
    echo "yarn color $color: $((10000 - color)) yd per 10000 g, held double"
  done
} > mixed
"$PROGRAM" mixed > out
[ "$(grep -c '^10000  *10000  color' out)" = 3 ]
[ "$(grep -c '0.01 g  band, held double$' out)" = 50 ]

sed 's/^swatch[^g]*g/swatch 1 stitch, 1 row, 10000 g/' mixed > heavy
code=0
"$PROGRAM" heavy 2> err || code=$?
[ "$code" = 1 ]
grep -q "at least 2000100000000.00 g short in the main swatch's yarn" err

# The back has ribbing, a trim of one row and a stripe that's taller than any number in a project.
{
  grep -v '^piece\|^match\|^10000 rows' large
  printf '%s\n' 'piece back: flat, single' '13 rows of 10000 in color 1' '9000 rows of 10000'
  printf '%s\n' 'row 10000 in color 2' '10000 rows of 10000 in color 1' 'row 10000 in color 1'
  printf '%s\n' 'piece sleeve: flat, pair, down' 'match top to top of back'
  echo '10000 rows from 1 to 10000'
} > ribbed
"$PROGRAM" ribbed > out
grep -q '^ *1  *13  color 1$' out
grep -q '^ *9014  *10000  color 2 ' out
grep -q '^ *[0-9]*  10001  color 1$' out

# Every row asks for a color of its own, where stripes may have any height.
{
  grep -v '^piece\|^match\|^10000 rows' large
  printf '%s\n' 'stripes 1 to 10000 rows' 'piece sleeve: round, pair'
  for row in $(seq 10000); do echo "row 10000 in color $((row % 50))"; done
} > asked
"$PROGRAM" asked > out
[ "$(awk '$2 == 10000 && $3 == "color" && $4 == $1 % 50' out | wc -l)" -eq 20000 ]

# The ribbed garment again, with 50 scraps. Some can knit a stripe, and the smallest can't.
{
  cat ribbed
  for scrap in $(seq 50); do echo "ball 0.$((scrap / 10))$((scrap % 10)) g scrap $scrap"; done
} > scraps
"$PROGRAM" scraps > out
grep -q '^ *201  scrap 1  *0.01 g  *0.00 g  *0.01 g$' out
grep -q '^ *[0-9]*  *[0-9]*  scrap 50$' out

#!/bin/sh
# Runs the built program, $PROGRAM, on whole sweaters with scraps. The other tests cut the search
# short, and this gives it its full effort.
set -eu

cat > flat <<END
swatch 30 stitches, 40 rows, 9.6 g
ball 500 g navy
ball 500 g ivory
ball 500 g teal
ball 3 g gray
piece back: flat, pair
16 rows of 100 in navy
121 rows of 100
10 rows of 100 in navy
piece sleeve: flat, pair
match top to row 101 of back
8 rows of 50 in navy
137 rows of 50
END

cat > blues <<END
swatch 30 stitches, 40 rows, 9.6 g
ball 400 g navy
ball 400 g midnight blue
ball 400 g ivory
ball 3.5 g red
ball 3.5 g gold
piece body: round, single
140 rows of 200
END

for seed in $(seq 20); do
  "$PROGRAM" flat --seed "$seed" > out

  # Every other stripe at least is ivory.
  "$PROGRAM" blues --seed "$seed" > out
  awk 'NF == 0 { exit } NR > 3 && below != "ivory" && $3 != "ivory" { exit 1 } { below = $3 }' out
done

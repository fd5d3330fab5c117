# Reviews

## 2027-01-09, of 20636a4

I ran about 11,000 generated projects: small ones with any joins, and whole sweaters, flat and round,
with and without `in`. Many had bags sized from a known design. A separate knitter followed some 6,000
of the printed plans, and none broke a rule or gave a wrong weight. Nothing panicked. I also tried odd
names and numbers, CR LF, a project twice over, one cut short, a link, the output as input, and the
largest sizes, none of which was slow.

Each input below begins with `swatch 30 stitches, 40 rows, 9.6 g`, and the seed is the default.

### Bug 1: adding a scrap to a full bag turns a plan into "add yarn"

    ball 500 g navy
    ball 500 g ivory
    ball 500 g teal
    ball 3 g gray
    piece back: flat, pair
    16 rows of 100 in navy
    121 rows of 100
    10 rows of 100 in navy
    piece sleeve: flat, pair
    match top to row 101 of back
    8 rows of 50 in navy
    137 rows of 50

**Right:** a plan. Without the gray line, seeds 1 to 20 all give one, and the first uses 365 g of the
1,500 g. That plan still keeps every rule with the gray in the bag, and NOTES.md says that a color too
small for any stripe is left unused. README.md owned to misses only with a few percent to spare, or
with an odd number of rows asked for and few heights. Here the counts are even and the heights are the
default.

**Got:** exit 1, "found no stripes that the yarn covers: the closest were 0.89 g short. Add yarn…".
So do 14 of seeds 1 to 20, and it says the same with 10,000 g in each large ball.

One piece is enough. This is "2.50 g short", and gets a plan without the gold:

    stripes 4 to 6 rows
    ball 400 g navy
    ball 400 g ivory
    ball 400 g teal
    ball 1 g gold
    piece back: flat, single
    12 rows of 100 in navy
    105 rows of 100
    8 rows of 100 in navy

Of 3,000 flat projects with ribbing, two or three large balls and scraps of 1 to 6 g, 51 were refused
that got a plan without their scraps.

### Bug 2: a color that can't knit the rows that ask for it isn't always named

    ball 300 g navy
    ball 300 g ivory
    ball 9 g gold
    piece sleeve: round, pair
    12 rows of 40 in gold
    90 rows of 50

**Right:** exit 1, naming gold. With casting on and tails the cuffs take 8.71 g, and the ball has 8.10 g
within its margin. README.md says, "If a color's balls can't knit the rows that it has to, the message
names it and says how many grams it's short." The ticket asks for less: only where the bare stitches
are too many, and that case works.

**Got:** "the closest were 0.61 g short. Add yarn in a color you asked for, or a scarce or new color,
allow more stripe heights, or try another --seed". It names no color, and only the first of those could
help. Gold is named at 8.5 g, and not from 8.6 to 9.67 g. With `ball 18 g gold` and
`yarn gold: swatch 30 stitches, 40 rows, 19.2 g`, it says "0.61 g short in the main swatch's yarn",
where the gold is 1.21 g short, and README.md promises an asked-for color's own grams.

### Bug 3, minor: ribbing runs on past its rows, with yarn to spare

    ball 400 g navy
    ball 400 g ivory
    ball 400 g teal
    piece back: flat, single
    7 rows of 100 in navy
    101 rows of 100
    6 rows of 100 in navy

**Right:** a hem of 7 navy rows and a top of 6, as seed 7 gives. NOTES.md says that a stripe "begins
and ends with the rows that ask for its color where the yarn allows". The ticket allows either.

**Got:** a hem of 8. Seven of seeds 1 to 8 add a row at one end. With ample yarn, 13 of 300 sweaters
ran on where they needn't have.

### Gaps that could hurt, for the owner to decide
- `ball 30 g pink held double` is a color named "pink held double", weighed as one strand. With 300 g of
  navy and 60 round rows of 100, the rows say "pink held double" and the plan uses 24.36 g of it. Held
  double, that's about 49 g from a 30 g ball.
- `ball 100 g red # 815` and `ball 100 g red # 816` are one color, since the numbers are comments. So
  the two sleeves could get different reds.
- Single pieces named `left arm` and `right arm` get a plan even if they aren't level, so they don't
  match. Only names with "sleeve" in them are checked.
- `robin's egg` and `robin’s egg`, with a phone's apostrophe, are two colors, and were made neighbors.
- `row 1 100`, `row 2 100` and `row 3 98` are read as six rows, of 1, 100, 2, 100, 3 and 98 stitches.
- On a flat piece, one gold row between two navy bands never gets a plan, since a color has to come back
  at its edge even if it's cut. The message also suggests more heights or colors, which can't help.
- "The closest were 0.61 g short" leaves out the margin on what's added. In bug 2, 9.61 g of gold is
  still refused, and it takes 9.68 g.

# Reviews

## 2027-01-09, of 20636a4

I ran about 11,000 generated projects: small ones with any joins, and whole sweaters, flat and round,
with and without `in`. Many had bags sized from a known design. A separate knitter followed some 6,000
of the printed plans, and none broke a rule or gave a wrong weight. Nothing panicked. I also tried odd
names and numbers, CR LF, a project twice over, one cut short, a link, the output as input, and the
largest sizes, none of which was slow.

Each input below begins with `swatch 30 stitches, 40 rows, 9.6 g`, and the seed is the default.

### Bug 1: adding a scrap to a full bag turns a plan into "add yarn"

    ball 500 g navy
    ball 500 g ivory
    ball 500 g teal
    ball 3 g gray
    piece back: flat, pair
    16 rows of 100 in navy
    121 rows of 100
    10 rows of 100 in navy
    piece sleeve: flat, pair
    match top to row 101 of back
    8 rows of 50 in navy
    137 rows of 50

**Right:** a plan. Without the gray line, seeds 1 to 20 all give one, and the first uses 365 g of the
1,500 g. That plan still keeps every rule with the gray in the bag, and NOTES.md says that a color too
small for any stripe is left unused. README.md owned to misses only with a few percent to spare, or
with an odd number of rows asked for and few heights. Here the counts are even and the heights are the
default.

**Got:** exit 1, "found no stripes that the yarn covers: the closest were 0.89 g short. Add yarn…".
So do 14 of seeds 1 to 20, and it says the same with 10,000 g in each large ball.

One piece is enough. This is "2.50 g short", and gets a plan without the gold:

    stripes 4 to 6 rows
    ball 400 g navy
    ball 400 g ivory
    ball 400 g teal
    ball 1 g gold
    piece back: flat, single
    12 rows of 100 in navy
    105 rows of 100
    8 rows of 100 in navy

Of 3,000 flat projects with ribbing, two or three large balls and scraps of 1 to 6 g, 51 were refused
that got a plan without their scraps.

### Bug 2: a color that can't knit the rows that ask for it isn't always named

    ball 300 g navy
    ball 300 g ivory
    ball 9 g gold
    piece sleeve: round, pair
    12 rows of 40 in gold
    90 rows of 50

**Right:** exit 1, naming gold. With casting on and tails the cuffs take 8.71 g, and the ball has 8.10 g
within its margin. README.md says, "If a color's balls can't knit the rows that it has to, the message
names it and says how many grams it's short." The ticket asks for less: only where the bare stitches
are too many, and that case works.

**Got:** "the closest were 0.61 g short. Add yarn in a color you asked for, or a scarce or new color,
allow more stripe heights, or try another --seed". It names no color, and only the first of those could
help. Gold is named at 8.5 g, and not from 8.6 to 9.67 g. With `ball 18 g gold` and
`yarn gold: swatch 30 stitches, 40 rows, 19.2 g`, it says "0.61 g short in the main swatch's yarn",
where the gold is 1.21 g short, and README.md promises an asked-for color's own grams.

### Bug 3, minor: ribbing runs on past its rows, with yarn to spare

    ball 400 g navy
    ball 400 g ivory
    ball 400 g teal
    piece back: flat, single
    7 rows of 100 in navy
    101 rows of 100
    6 rows of 100 in navy

**Right:** a hem of 7 navy rows and a top of 6, as seed 7 gives. NOTES.md says that a stripe "begins
and ends with the rows that ask for its color where the yarn allows". The ticket allows either.

**Got:** a hem of 8. Seven of seeds 1 to 8 add a row at one end. With ample yarn, 13 of 300 sweaters
ran on where they needn't have.

### Gaps that could hurt, for the owner to decide
- `ball 30 g pink held double` is a color named "pink held double", weighed as one strand. With 300 g of
  navy and 60 round rows of 100, the rows say "pink held double" and the plan uses 24.36 g of it. Held
  double, that's about 49 g from a 30 g ball.
- `ball 100 g red # 815` and `ball 100 g red # 816` are one color, since the numbers are comments. So
  the two sleeves could get different reds.
- Single pieces named `left arm` and `right arm` get a plan even if they aren't level, so they don't
  match. Only names with "sleeve" in them are checked.
- `robin's egg` and `robin’s egg`, with a phone's apostrophe, are two colors, and were made neighbors.
- `row 1 100`, `row 2 100` and `row 3 98` are read as six rows, of 1, 100, 2, 100, 3 and 98 stitches.
- On a flat piece, one gold row between two navy bands never gets a plan, since a color has to come back
  at its edge even if it's cut. The message also suggests more heights or colors, which can't help.
- "The closest were 0.61 g short" leaves out the margin on what's added. In bug 2, 9.61 g of gold is
  still refused, and it takes 9.68 g.

## 2027-01-09, of a87479c

The code is as the review above found it, so its bugs stand. It checked that plans keep the rules. I
looked at how good the designs are, and at whether refusals are true.

- **Designs:** 2,400 sweaters with ample yarn, for unused colors, scarce colors on long rows, and
  neighbors that look alike. Both bugs came from these.
- **Refusals:** an exhaustive search agreed with every plan and refusal, and its reason, on 1,500 small
  garments with ample yarn, most with `in`. Of 1,200 sweaters with no `in`, none lost its plan to a
  scrap. Ribbing from up to five small balls was always planned with 6% to spare, and missed in 6 of 96
  with 3%, as README.md warns.
- **Weights:** 397 plans with `yarn` lines, odd color names and other tails, carries and margins were
  right to 0.01 g, and the same on a second run.
- **The rest:** extreme seeds, a folder, a full disk, UTF-16, CR alone, 150 pieces and 10,000 colors.
  Nothing panicked, and the slowest run took about 10 s.

Each input below begins with `swatch 30 stitches, 40 rows, 9.6 g`, and the seed is the default. Every
one of these plans can be knitted, and none runs out.

### Bug 1: a scrap that's just too small to use spoils the rest of the design

    ball 400 g navy
    ball 400 g midnight blue
    ball 400 g ivory
    ball 3.5 g red
    ball 3.5 g gold
    piece body: round, single
    140 rows of 200

**Right:** ivory between the two dark blues every time, as seeds 1 to 20 all give without the scraps.
Neither scrap can knit a stripe, so that design is just as good with them in the bag. SPEC.md keeps
neighbors distinct, and NOTES.md says, "Colors that look alike are kept apart where the yarn allows."

**Got:** exit 0, with both scraps unused, and navy against midnight blue in three places. The first
reads as one dark band of 16 rows, where stripes are at most 8. Seeds 1 to 20 all do it, in up to nine
places, and 15 of them do with just the red. Of 600 sweaters with these three large balls and one to
four scraps of 1 to 6 g, 50 had the blues together, and none of those did without its unused scraps.

Such a scrap can also cost another color its place:

    ball 400 g navy
    ball 400 g teal
    ball 400 g ivory
    ball 4 g gold
    ball 1.5 g red
    piece body: round, single
    96 rows of 200
    piece sleeve: round, pair
    match top to top of body
    110 rows from 40 to 68
    piece yoke: round, single
    above body
    50 rows from 296 to 88

**Right:** gold on some short rows. Without the red, seeds 1 to 20 all give it four rows. NOTES.md
leaves a color unused if it's too small for any stripe or there are too few stripes, and neither is so.

**Got:** no gold in 31 stripes, and the first 15 are all five rows tall. Seeds 4 and 14 drop it too.
In 13 of 1,200 sweaters, an unused scrap could have knitted one of the printed stripes as it stood.

Unlike bug 1 of the first review, this needs neither `in` nor a flat piece, and gives no message.

### Bug 2, minor: on a flat piece, some stripe heights put look-alikes together

    stripes 3 to 5 rows
    ball 400 g navy
    ball 400 g midnight blue
    ball 400 g ivory
    piece back: flat, pair
    140 rows of 100

**Right:** the blues kept apart, by the same line of NOTES.md. `stripes 4 to 4 rows` prints such a
design, and it keeps to `3 to 5` as well.

**Got:** navy against midnight blue in five places, with most of each ball left. Seeds 1 to 20 all do
it, in two to seven places. So does `stripes 1 to 3 rows`. The default heights don't.

### Gaps that could hurt, for the owner to decide
- A name that isn't exactly a web color has no shade, and nothing says so. `navy blue` or
  `midnight-blue`, in place of `navy` or `midnight blue`, puts the two together in nine places on bug 1's
  body, with no scraps. So do `navy wool` and `navy cotton`, which README.md suggests as names.
- `ball 200 g navy, 480 m` and `ball 100 g navy, 240 m` are two colors, since the length is taken as
  part of the name. With no other ball, they get a plan whose stripes are all navy.
- A navy cuff and a navy hem with just one row between their heights get no plan with the default
  stripes, as the ticket requires. The message suggests adding a color, which can't help. Asking for
  that row `in navy` does.

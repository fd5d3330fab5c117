# Stripes from Leftover Yarn

This command designs a sweater's stripes from your leftover yarn, so that they match across the body
and both sleeves and no ball runs out. You tell it what each ball and a swatch weigh, and how many
stitches each row has. It puts scarce colors where rows are short, keeps neighboring stripes
distinct, and prints an instruction for every row.

## A first project

This project is in examples/doll.txt. It gives a swatch, the height of a stripe, three balls, and
the rows of a body and a pair of sleeves.

    # A doll's sweater, knitted in the round.
    swatch 30 stitches, 40 rows, 9.6 g
    stripes 2 to 2 rows

    ball 6 g navy
    ball 3 g ivory
    ball 1 g gold

    piece body: round, single
    6 rows of 48
    2 rows of 24

    piece sleeve: round, pair
    match top to row 6 of body
    4 rows of 16

Build the program with `stet build`, and then run it on that file:

    tmp/main examples/doll.txt

It prints this:

    Stripes, from the bottom up
    Stripe  Rows  Color
         1     2  navy
         2     2  ivory
         3     2  navy
         4     2  gold

    Yarn, with at least 10% of each ball to spare
    Ball  Color  Weight    Used    Left
       1  navy   6.00 g  3.28 g  2.72 g
       2  ivory  3.00 g  2.12 g  0.88 g
       3  gold   1.00 g  0.77 g  0.23 g

    Knit body: bottom up, in the round
    Row  Stitches  Color  Ball  Before the row  After it
      1        48  navy      1  join
      2        48  navy      1                  carry up to row 5
      3        48  ivory     2  join
      4        48  ivory     2                  cut
      5        48  navy      1  pick up
      6        48  navy      1                  cut
      7        24  gold      3  join
      8        24  gold      3                  cut

    Knit sleeve 1 of 2: bottom up, in the round
    Row  Stitches  Color  Ball  Before the row  After it
      1        16  ivory     2  join
      2        16  ivory     2                  cut
      3        16  navy      1  join
      4        16  navy      1                  cut

    Knit sleeve 2 of 2: bottom up, in the round
    Row  Stitches  Color  Ball  Before the row  After it
      1        16  ivory     2  join
      2        16  ivory     2                  cut
      3        16  navy      1  join
      4        16  navy      1                  cut

**The first table is the design** for the whole garment. The gold is scarce, so it has gone on the
short rows at the neck. Each sleeve ends level with row 6 of the body, so it shares the second and
third stripes.

**The second table says what will be left of each ball.** The balls are numbered in the order you
listed them, and "Used" includes tails, carried yarn, casting on and binding off.

**The other tables are the instructions,** with a line for each row in the order you knit it. "Join"
means that you start a new end from that ball, and "cut" that you cut it and leave a tail. "Carry
up" means that you leave the yarn attached until the row where you "pick up". On a flat piece, these
notes also say at which edge the yarn is.

No plan is printed until it has passed a check that's proved to keep each ball's margin and to line
up the stripes. That a design is found, and that it looks good, are only tested. The
[last section](#whats-proved-and-whats-tested) has the details, and it's worth reading the
[limits](#limits) before you cast on.

## Running it

The same project always gets the same design, unless you ask for another by adding `--seed 2` or
some other number. With no file, the program reads standard input. There are four whole sweaters to
try in examples/: yoke.txt is knitted in the round, cardigan.txt is in flat pieces, mixed.txt has a
bag of different yarns, and ribbed.txt asks for navy ribbing.

The program exits with 0 if it prints a plan. It exits with 1 if it finds no design, and with 2 for
a mistake in the input, and in both cases it says why. It exits with 3 if the output couldn't be
written, or with 141 if a pipe was closed.

## Describing a project

    # Weigh a swatch, and each ball.
    swatch 30 stitches, 40 rows, 9.6 g
    ball 150 g navy
    ball 41.5 g navy
    ball 140 g oatmeal #d8cbb0
    ball 90 g teal
    ball 8 g gold

    # Give each piece's rows in the order you'll knit them.
    piece body: round, single
    96 rows of 200

    piece sleeve: round, pair
    match top to top of body
    110 rows from 40 to 68

    piece yoke: round, single
    above body
    20 rows of 296
    rows 222 222 222 222 148 148 148 148 96 96 96 96

A comment is a line that starts with `#`, or what follows a `#` that stands by itself.

### Yarn

The swatch stands for every color that has no `yarn` line. Balls with the same color name are one
color. Colors that look alike are kept apart where the yarn allows, if their shades are known,
either from a code such as `#d8cbb0` or from a web color name such as navy or dark green.

A shade is `#` and exactly six hex digits, in either case, and comes after the name. Write a maker's
number without the `#`: `red 815` and `red 816` are two colors, and `red #815` is refused.

A `yarn` line describes one color, and all its balls, so two different yarns need two color
names, such as `navy wool` and `navy cotton`. It gives the ball band, or a swatch of that yarn:

    swatch 30 stitches, 40 rows, 9.6 g, 240 m per 100 g
    yarn navy: 225 m per 100 g
    yarn pale pink: 230 yd per 25 g, held double
    yarn rust: swatch 30 stitches, 40 rows, 11.2 g

It may come before or after its balls, and names the color as they do, in any case, without the
shade. To use a band, end the main swatch's line with its own, as above: a stitch is taken to use
the same length of any yarn. A length is a whole number from 1 to 10,000, in `m` or `yd`.

`held double` may end either kind of line, and means two strands from the one ball. With a band, a
stitch then weighs twice as much. Knit a color's own swatch double too, since its weight stands. The
instructions say "join double" for that color. A ball is refused if its own name has `held double`
in it, in upper or lower case.

A `yarn` line is refused if no ball has its color, if that color already has one, or if its stitch
would weigh more than three times the main swatch's, or less than a third, after any doubling.

With any `yarn` line, a table after the stripes gives each color's weight of 1000 stitches and where
that came from, so you can spot a forgotten yarn. A shortage is then given in grams of the main
swatch's yarn, unless the message names a color.

### Pieces

A piece is `flat` or `round`. Every piece also says `pair`, if you knit two of it, or `single`. Add
`down` if you knit it from the top. If several `single` pieces have "sleeve" in their names, each
has to begin and end level with another, though "sleeveless" doesn't count. Each piece after the
first says where it meets one earlier piece:

| Line | Meaning |
|-|-|
| `match row 105 to row 90 of back` | Those rows are level. Either can also be `top` or `bottom`, as the garment is worn. |
| `above body` | Its bottom row lies just above the body's top row. |
| `below yoke` | Its top row lies just below the yoke's bottom row. |

### Asking for colors

To choose the color of some rows, such as the ribbing, end their line with `in` and the color:

    12 rows of 40 in navy
    8 rows from 96 to 88 in pale pink
    rows 48 48 50 in navy

They're knitted in that color, in both of a pair, or you get no plan. The program picks the balls
and designs the rest, and may use that color elsewhere too. The color is all that follows the first
`in`. Name it as on a `yarn` line, in any case and without the shade. Its balls may come later, but
it's a mistake if there are none.

A stripe may have any height if you asked for its color all the way from its bottom to its top. Any
other stripe keeps to the `stripes` line, even if it includes some rows that you named.

Stripes still line up, so every row at that height gets the color, in whichever piece. A navy hem
puts a navy band on a sleeve that hangs below it, and a navy hem can't be level with a gold cuff.
If a color's balls can't knit those rows, with their tails and any casting on or binding off, the
message names it and says how many grams of its own yarn it's short.

On a flat piece, a color has to come back at the edge where it was left, even if it was cut, so it
can only come back after an even number of rows. If you get no plan for that reason, the message
names the color, the piece and the row. Try asking for one row more or fewer before that row, and
keep the piece's length as it is.

### Preferences

These lines are optional, and the table shows their defaults.

| Line | Meaning |
|-|-|
| `margin 10%` | This much of each ball is never planned for. |
| `stripes 2 to 8 rows` | How tall a stripe may be, unless you asked for its color on all of it. The garment's top stripe may be shorter, and a piece that begins or ends inside a stripe gets only part of it. |
| `tail 12 stitches` | A tail is as long as the yarn in this many stitches. Each join takes two. |
| `carry 8 rows` | A color is carried past this many rows at most, and otherwise cut. Each row that it passes takes a stitch's worth of yarn. |

Casting on and binding off are each counted as one more row of yarn, at both ends of every piece.

## Limits

### Writing a project

- Keywords such as `ball`, `piece`, `flat` and `in` have to be in lower case. The names of colors
  and pieces may be in any case.
- No count or weight may be above 10,000, and a weight has at most two decimals.
- Rows aren't numbered. `row 1 100` is two rows, of 1 and 100 stitches.
- Spell a color the same way each time. "Gray" and "grey" are two colors, and so are `robin's egg`
  and `robin’s egg`, which has a curly apostrophe.
- `ball 200 g navy, 480 m` keeps the length in its color's name, so it isn't the same color as
  `navy`. A length belongs on a `yarn` line.
- A maker's number of six digits after a `#` is read as a shade, and any number after a `#` and a
  space is a comment. Neither is part of the name, so `red # 815` and `red # 816` are one color.
- Only a name that's exactly a web color has a shade of its own. `navy blue` and `navy wool` have
  none unless you give one, so nothing keeps them away from other dark blues.
- **No wording but `held double` is noticed.** `pink doubled`, `pink held-double` and
  `pink 2 strands` are just names. Such a ball is weighed as one strand unless its `yarn` line says
  otherwise, so it can run out if you knit it double.
- Single pieces named `left arm` and `right arm` aren't checked as sleeves, so they get a plan even
  if they wouldn't match. Write them as one `pair`.

### The design

- A stripe should begin and end with the rows that ask for its color, but ribbing may run a row past
  its line, even with yarn to spare.
- Colors that look alike may touch on a flat piece, even with yarn to spare, above all with stripe
  heights such as `3 to 5`.
- On a flat piece, one asked-for row between two bands of another color never gets a plan, since the
  bands' color would be waiting at the wrong edge.
- Stripes aren't mirrored, so write a sweater that's knitted from cuff to cuff as two halves. Knit
  each from its cuff to the middle, where the last stripes of the two meet and look like one:

      piece sleeve: flat, pair
      110 rows from 40 to 68

      piece half body: flat, pair
      above sleeve
      60 rows of 200

### The search

The search doesn't try everything, so "found no stripes" isn't certain. Before it gives up, it tries
again without the scraps that you didn't ask for, so you needn't leave them out.

- It can miss a design with only a few percent to spare, above all from dozens of small balls.
  Another seed may find one.
- It can miss a design that needs a small color in just the right place, however much of the rest is
  spare. That's likeliest if a piece is flat, you ask for colors, and only one or two colors are
  plentiful. Another seed may find this too.
- When you ask for colors, it can on rare occasions miss a way to bring each color back at its edge.
  That happens if there are dozens of colors or thousands of rows, or if flat pieces begin and end
  at different heights. The row that a refusal names may then not be the one to blame.
- A refusal suggests allowing more stripe heights without checking that they would help.
- A shortage leaves out the margin on the yarn that you add, so add more than it says.

## What's proved, and what's tested

The proofs start from what each line was taken to say, and stop at a plan's numbers and colors, or
the reason for a refusal. Reading the words and printing the answer are mostly just tested.

These are proved for every plan that's printed:
- The plan is for the project you wrote: your swatch, preferences, balls, pieces, rows, joins and
  the colors you asked for, with the defaults above for what you left out. Shades aren't covered.
- Each `yarn` line counts for its color and no other, and no color has two. A color's stitch weighs
  exactly what its own swatch or its band gives, held double or not, or else what the main swatch's
  does. It's from a third to three times the main swatch's.
- No ball's color has `held double` in its name.
- Every row of every piece has one color, which is that of the stripe at its height. So both of a
  `pair` match, and so do rows that are level. Each piece lies where its join says.
- A ball's "Used" is what its rows, tails and carries take, at its own color's weight per stitch and
  rounded up to 0.01 g. "Left" is the rest.
- The search is given the seed you asked for. Apart from `--help`, the tool exits with 0 only after
  finding a design and printing all of its instructions.

These are checked on every run, by a check that's proved to enforce them and that no plan can skip:
- Every ball keeps its margin, weighed as its own yarn, and each row's ball is of that row's color.
- Every row that you asked for in a color is knitted in that color, in both of a pair.
- If several `single` pieces have "sleeve" in their names, each begins and ends level with another.
- On a flat piece, a color only comes back at the edge where it was left.
- Neighboring stripes are different colors.
- Each stripe keeps to your `stripes` line, except that the top one may be shorter, and one may have
  any height if you asked for its color all the way up it.

These are proved of the refusals:
- "Not enough yarn", for the whole bag or for a color that you asked for, and "stripes need at least
  two colors" are only given if no plan could keep the rules.
- A shortage is the stitches to be knitted, less those that the balls can knit within their margins,
  each in its own yarn. For the whole bag, that leaves out tails, carries, casting on and binding
  off.
- For a color, it counts the rows that ask for it, and the rows level with them that ask for none.
  Each piece knitted that has any of those rows adds two tails, and its casting on or binding off if
  they include its first or last row. Carries, further joins and the margin on yarn that you add
  aren't counted, so you may need more than it says.
- Every color that's short by that count is reported, unless the whole bag is short or has just one
  color. One that's only short for some other reason gets "found no stripes", and isn't named.

These are proved of reading a line, once it has been split into words and its kind is known:
- A piece is only taken for a `pair`, or for `single`, if its line has that word after the colon.
- No word is dropped from a ball's color, except a last one that's `#` and six hex digits.
- Rows ask for a color just if their line has `in`, and the color is all the words after the first.

These are only tested:
- The rest of a line is read as it's written, and a valid project is accepted. Generated projects
  are written out and read back, with numbers from the whole of their ranges.
- A sleeve is told by its name, and one color that's typed in two ways is refused.
- Every message has the right wording, including its names and grams.
- The printed text is right, including the weights of 1000 stitches and "join double". A model
  knitter, who knows only what they wrote and what was printed, follows the instructions for
  generated projects, checks every rule, and weighs what's left.
- The search finds a design, and the check accepts it.
- With plenty of your other colors, a scrap that you didn't ask for never costs you your plan.
- The refusals for two colors at one height, for rows that no stripes fit around and for a color at
  the wrong edge are right, as are the row that they name and whether another color would help.
- Scarce colors go on short rows, colors which look alike are kept apart, and scraps which go unused
  don't spoil the design.

The proofs say nothing of a run that crashes, or of whether your yarn knits up as its swatch or
its band says.

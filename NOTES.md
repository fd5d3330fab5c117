# Notes

## Open questions about the spec
None.

## Rules that must always hold
1. I never run out: no ball is asked for more than it holds, after tails and my safety margin,
   weighed as the yarn that I said it is.
2. Every row of every piece is in my instructions, with exactly one color, from a ball of that color.
3. My two sleeves match, row for row.
4. Stripes line up where my pieces join.
5. On a flat piece, I'm never told to use a color that's waiting at the other edge.
6. Neighboring stripes are different colors. Each is as tall as my `stripes` line says, except that
   the top one may be shorter, and one whose color I asked for from its bottom to its top may have
   any height.
7. What I'm told will be left of a ball is its weight less what the instructions take from it.
8. These rules hold for the project as I wrote it.
9. I'm only told that I haven't enough yarn, or enough colors, if no design could work.
10. No piece is knitted once, or twice, unless I said so.
11. Nothing that I write after a ball's weight is dropped from its color's name, except a six-digit
    shade, a comment, or the spaces and commas that the rules below ignore.
12. Each `yarn` line counts for its color and no other, or the project is refused.
13. Every row that I asked for in a color is knitted in that color, or I get no plan.
14. A ball whose name says `held double` is never weighed as one strand.
15. With plenty of my other colors, a scrap that I didn't ask for never costs me my plan.
16. A color is only said to be short if no plan could have enough of it.

## Other rules
- A color that's asked for on one piece goes to every row at that height, by rule 4. So two colors
  that are asked for at one height get no plan, with exit code 1.
- A stripe's color may be asked for on several lines, or on several pieces, that cover it together.
- A stripe begins and ends with the rows that ask for its color where the yarn allows, but that is no
  reason to refuse a sweater.
- A color that's asked for is short if its balls can't knit the rows that name it, along with the
  rows level with those that name no color. Each piece knitted that has any of them adds two tails,
  and its casting on or binding off if they include its first or last row. Every such color is named,
  with grams of its own yarn, rounded up, unless the whole bag is short.
- A color's shortage is a whole number of stitches, which is then weighed. So it can be up to a
  stitch's weight above the grams needed less the grams within the margin.
- A `yarn` line's color is all that comes before its last colon. A shade on that line is refused.
- Only the main swatch's line may end with a band, and only a `yarn` line with `held double`.
- A color is spelled and listed as its first ball has it, wherever its `yarn` line is.
- A shortage is counted in stitches, each ball in its own yarn. Unless it's of one color, its grams
  are what that many stitches of the main swatch weigh.
- A color is scarce by the stitches that it can knit, and not by its grams.
- On a flat piece, a color comes back at the edge where it was left, even if it was cut. Only its
  first stripe in a piece may start at either edge.
- Neighbors are always different colors. Colors that look alike are kept apart where the yarn allows,
  but that is no reason to refuse a sweater.
- The safety margin is a share of each ball, and not of each color.
- Stripes aren't mirrored, so a sweater that's knitted from cuff to cuff is written as two halves.
- No count or weight in a project may be above 10,000, and weights have at most two decimals.
- If several pieces say neither `pair` nor `single`, the first is reported, by its line and name.
- If several `single` pieces have "sleeve" in their names, each must begin and end level with another
  of them, or the project is refused. "Sleeveless" doesn't count.
- Names of colors and pieces are compared without regard to case. One color can't have two shades.
- Any kind of space separates words. Two colors whose names differ only by a space, a hyphen, an
  underscore or a hidden character are refused, and so is a `#` inside a color's name.
- Whenever a shade is refused, the message gives its line and the word, and says that a shade has six
  digits and that a maker's number is written without the `#`. That includes a shade that's out of
  place, and a color's second shade, which is shown in lower case.
- A comment is a line that starts with `#`, or what follows a `#` that stands by itself.
- A comma at the end of a word is dropped, even in a name.
- `N rows from A to B` spreads the shaping evenly, and rounds each row's count up.
- A row's length, when placing scarce colors, is the total over all the pieces at that height.
- Pieces are knitted one at a time, and all yarn is cut at the end of each. Casting on and binding
  off are allowed for even where one piece grows out of another.
- A ball is only changed at the start of a row. A stripe stays on the attached ball if that can
  finish it, or else takes the smallest ball that can, or else is shared among the fullest. If no
  design is found that way, each row takes the smallest ball that can knit it, with more joins.
- The search aims for the middle of the allowed heights, in the rows that aren't asked for, and tries
  to use every color. One is left unused if it's too small for any stripe, if other scraps have the
  only rows that are short enough, or if that average height gives too few stripes.
- A color that's too small for any stripe, and isn't asked for, doesn't change the design. Its balls
  are still listed.
- A refusal blames a flat piece's edges only if there are two colors and a single odd stripe height,
  or if some row's color is asked for. In that case, the row that it names is where stripes that keep
  their edges get furthest up the garment.
- A refusal over edges, or over rows that no stripes fit around, only suggests another color if one
  more would overcome it.
- The same project and seed always give the same design.

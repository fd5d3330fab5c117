# Notes

## Open questions about the spec
None.

## Rules that must always hold
1. I never run out: no ball is asked for more than it holds, after tails and my safety margin,
   weighed as the yarn that I said it is. So each `yarn` line counts for its color and no other, or
   the project is refused, and a ball whose name says `held double` is never weighed as one strand.
2. Every row of every piece is in my instructions, with exactly one color, from a ball of that
   color. If I asked for a row in a color, it's that one, or I get no plan.
3. My two sleeves match, row for row.
4. Stripes line up where my pieces join.
5. On a flat piece, I'm never told to use a color that's waiting at the other edge.
6. Neighboring stripes are different colors. Each is as tall as my `stripes` line says, except that
   the top one may be shorter, and one whose color I asked for from its bottom to its top may have
   any height.
7. What I'm told will be left of a ball is its weight less what the instructions take from it.
8. These rules hold for the project as I wrote it. No piece is knitted once, or twice, unless I said
   so. Nothing that I write after a ball's weight is dropped from its color's name, except a
   six-digit shade, a comment, or the spaces and commas that the rules below ignore.
9. I'm only told that I haven't enough yarn, enough of one color or enough colors if no design could
   work with what I have.
10. With plenty of my other colors, a scrap that I didn't ask for never costs me my plan.

## Other rules

### Reading a project
- Any kind of space separates words, and a comma at the end of a word is dropped, even in a name.
- Two colors whose names differ only by a space, a hyphen, an underscore or a hidden character are
  refused, and so is a `#` inside a color's name.
- A color is spelled and listed as its first ball has it, wherever its `yarn` line is.
- One color can't have two shades, and a shade on a `yarn` line is refused.
- Whenever a shade is refused, the message gives its line and the word, and says that a shade has
  six digits and that a maker's number is written without the `#`. That includes a shade that's out
  of place, and a color's second shade, which is shown in lower case.
- A `yarn` line's color is all that comes before its last colon.
- Only the main swatch's line may end with a band, and only a `yarn` line with `held double`.
- If several pieces say neither `pair` nor `single`, the first is reported, by its line and name.
- `N rows from A to B` spreads the shaping evenly, and rounds each row's count up.

### The design
- A stripe's color may be asked for on several lines, or on several pieces, that cover it together.
- A color is scarce by the stitches that it can knit, and not by its grams. A row's length, when
  placing scarce colors, is the total over all the pieces at that height.
- The search aims for the middle of the allowed heights, in the rows that aren't asked for, and
  tries to use every color. One is left unused if it's too small for any stripe, if other scraps
  have the only rows that are short enough, or if that average height gives too few stripes.
- A color that's too small for any stripe, and isn't asked for, has no say in the design. Its balls
  are listed with the rest.
- On a flat piece, a color's first stripe may start at either edge.
- Pieces are knitted one at a time, and all yarn is cut at the end of each, even where one piece
  grows out of another.
- A ball is only changed at the start of a row. A stripe stays on the attached ball if that can
  finish it, or else takes the smallest ball that can, or else is shared among the fullest. If no
  design is found that way, each row takes the smallest ball that can knit it, with more joins.

### Refusals
- A color's shortage is a whole number of stitches, which is then weighed and rounded up. So it can
  be up to a stitch's weight above the grams needed less the grams within the margin.
- A refusal blames a flat piece's edges only if there are two colors and a single odd stripe height,
  or if some row's color is asked for. In that case, the row that it names is where stripes that
  keep their edges get furthest up the garment.
- A refusal over edges, or over rows that no stripes fit around, only suggests another color if one
  more would overcome it.

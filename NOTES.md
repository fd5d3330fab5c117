# Notes

## Open questions about the spec
- **Is all the yarn of one thickness?** The spec has one swatch, so every ball is taken to weigh the
  same per stitch. With mixed yarns, knit the swatch in the heaviest.
- **May a flat piece cut a color and rejoin it at the other edge?** We say no. A color always comes
  back at the edge where it was left, even if it was cut. Only its first stripe in a piece may
  start at either edge.
- **How distinct must neighbors be?** They are always different colors. Colors that merely look
  alike are kept apart where the yarn allows, but that is no reason to refuse a sweater.
- **What is the safety margin a share of?** We hold back a percentage of each ball, which is at least
  as safe as holding it back from each color.

## Rules that must always hold
1. I never run out: no ball is asked for more than it holds, after tails and my safety margin.
2. Every row of every piece is in my instructions, with exactly one color, from a ball of that color.
3. My two sleeves match, row for row.
4. Stripes line up where my pieces join.
5. On a flat piece, I'm never told to use a color that's waiting at the other edge.
6. Neighboring stripes are different colors, and are as tall as I asked.
7. What I'm told will be left of a ball is its weight less what the instructions take from it.

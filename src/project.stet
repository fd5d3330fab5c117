// All that a knitter tells us, and the same gathered by color or by level.
import colors
import ./garment { Garment, Placed }
import ./yarn { Ball, Count, CountOrZero, Percent, Swatch, Yarn }

pub data Color { name: Text, given_shade: colors.Color? = none }

// What the color looks like: as the knitter gave it, or else as CSS knows its name, if it does.
pub fn Color.shade(self) -> colors.Color? { @given_shade else colors.parse(@name.replace(" ", "")) }

// The least and the most rows in a stripe.
pub data Heights { shortest: Count, tallest: Count } where shortest <= tallest

pub fn Heights.middle(self) -> Count { (@shortest + @tallest) / 2 }

// A height one row away from this one, or the same if no other is allowed.
pub fn Heights.beside(self, height: Count) -> Count {
  if height > @shortest { height - 1 } else if height < @tallest { height + 1 } else { height }
}

pub data Preferences {
  margin: Percent = 10,
  tail: CountOrZero = 12,  // The length of one tail, in stitches.
  carry: CountOrZero = 8,  // A color that's idle for more rows than this is cut.
  heights: Heights = Heights { shortest: 2, tallest: 8 },
}

pub data Project {
  swatch: Swatch,
  preferences: Preferences,
  colors: List<Color>,
  yarns: List<Yarn>,  // One for each color.
  balls: List<Ball>,
  garment: Garment,
} where yarns.size == colors.size and every ball in balls { ball.color < colors.size }

pub fn Project.has_yarn_lines(self) -> Bool { @yarns.any(own => own.description is not none) }

// A plan's rules and "not enough yarn" both go by this, so it mustn't be too high or too low.
pub fn Project.capacity(self, ball: Ball) -> Int {
  require ball.color < @yarns.size
  claim yarn.covers(@yarns[ball.color].stitch, ball.usable(@preferences.margin).units, result)
  claim not yarn.covers(
    @yarns[ball.color].stitch,
    ball.usable(@preferences.margin).units,
    result + 1,
  )

  ball.capacity(@yarns[ball.color].stitch, @preferences.margin)
}

// The most that a color's balls can knit between them.
pub spec fn Project.stitches_available_in(self, color: Size) -> Int {
  @balls.sum(ball => if ball.color == color { @capacity(ball) } else { 0 })
}

// How many stitches a color can knit. A shortage goes by `exact`, and the search compares colors by
// `rough`. That's rounded after each ball, which can break a tie between enormous supplies, so
// converting `exact` in its place would change some seeds' designs.
pub data Supply { exact: i128 = 0, rough: F64 = 0.0 }

pub fn Project.supplies(self) -> List<Supply> {
  claim result.size == @colors.size
  claim every color, supply in result { supply.exact == @stitches_available_in(color) }

  var supplies = List.filled(@colors.size, Supply {})
  for ball in @balls {
    capacity = @capacity(ball)
    supplies[ball.color].exact += capacity
    supplies[ball.color].rough += F64(capacity)
  }

  supplies
}

// The stitches in the whole garment, and the most that all the balls can knit between them.
pub spec fn Project.stitches_needed(self) -> Int { stitches_in(@garment.pieces) }
pub spec fn Project.stitches_available(self) -> Int { @balls.sum(ball => @capacity(ball)) }

pub spec fn stitches_in(pieces: [Placed]) -> Int {
  pieces.sum(placed => placed.piece.stitches.sum() * if placed.piece.is_pair { 2 } else { 1 })
}

// The stitches at each level, over all the pieces and both of each pair.
pub fn Project.widths(self) -> List<Int> {
  claim result.sum() == @stitches_needed()

  var widths = List.filled(@garment.levels(), 0)
  for at, placed in @garment.pieces {
    invariant widths.sum() == stitches_in(@garment.pieces[..at])

    for row, stitches in placed.piece.stitches {
      invariant widths.sum()
        == stitches_in(@garment.pieces[..at])
          + placed.piece.stitches[..row].sum() * placed.piece.copies()

      widths[@garment.level(placed, row)] += stitches * placed.piece.copies()
    }
  }

  widths
}

// Whether some row at this level asks for this color.
pub spec fn Project.asks_for(self, level: Int, color: Size) -> Bool {
  any placed in @garment.pieces {
    any row in 0..placed.piece.colors.size {
      @garment.level(placed, row) == level and placed.piece.colors[row] == color
    }
  }
}

// The color that's asked for at each level, if any. Where rows that are level ask for different
// ones, it's that of the first piece.
pub fn Project.asked_colors(self) -> List<Size?> {
  claim result.size == @garment.levels()
  claim every level, asked in result {
    if asked is some(color) { @asks_for(level, color) }
  }

  claim every placed in @garment.pieces {
    every row, color in placed.piece.colors {
      if color is not none { result[@garment.level(placed, row)] is not none }
    }
  }

  var asked: List<Size?> = List.filled(@garment.levels(), none)
  for placed in @garment.pieces {
    for row, color in placed.piece.colors {
      level = @garment.level(placed, row)
      if asked[level] is none { asked[level] = color }
    }
  }

  asked
}

// A row of one of the garment's pieces.
pub data RowAt { piece: Size, row: Size }

pub fn Project.asked_of(self, at: RowAt) -> Size? { @garment.pieces[at.piece].piece.colors[at.row] }

// The first piece's row that lies at this level.
pub fn Project.row_at(self, level: Size) -> RowAt {
  for piece, placed in @garment.pieces {
    if @garment.row_of(placed, level) is some(row) { return RowAt { piece, row } }
  }

  panic("there's no gap between the pieces")
}

// All that a knitter tells us.
import colors
import ./garment { Garment, Placed }
import ./yarn { Ball, Count, CountOrZero, Percent, Swatch, Yarn }

pub data Color { name: Text, given_shade: colors.Color? = none }

// What the color looks like: as the knitter gave it, or else as CSS knows its name, if it does.
pub fn Color.shade(self) -> colors.Color? { @given_shade else colors.parse(@name.replace(" ", "")) }

// The least and the most rows in a stripe.
pub data Heights { shortest: Count, tallest: Count } where shortest <= tallest

pub fn Heights.middle(self) -> Count { (@shortest + @tallest) / 2 }

// A height one row away from this one, or the same if no other is allowed.
pub fn Heights.beside(self, height: Count) -> Count {
  if height > @shortest { height - 1 } else if height < @tallest { height + 1 } else { height }
}

pub data Preferences {
  margin: Percent = 10,
  tail: CountOrZero = 12,  // The length of one tail, in stitches.
  carry: CountOrZero = 8,  // A color that's idle for more rows than this is cut.
  heights: Heights = Heights { shortest: 2, tallest: 8 },
}

pub data Project {
  swatch: Swatch,
  preferences: Preferences,
  colors: List<Color>,
  yarns: List<Yarn>,  // One for each color.
  balls: List<Ball>,
  garment: Garment,
} where yarns.size == colors.size and every ball in balls { ball.color < colors.size }

pub fn Project.has_yarn_lines(self) -> Bool { @yarns.any(own => own.description is not none) }

// To see whether another color would help. It has no balls, so this is no use for weighing yarn.
pub fn Project.with_another_color(self) -> Project {
  Project {
    ..self,
    colors: @colors + [Color { name: "another" }],
    yarns: @yarns + [Yarn { stitch: @swatch.stitch() }],
  }
}

// A plan's rules and "not enough yarn" both go by this, so it mustn't be too high or too low.
pub fn Project.capacity(self, ball: Ball) -> Int {
  require ball.color < @yarns.size
  claim yarn.covers(@yarns[ball.color].stitch, ball.usable(@preferences.margin).units, result)
  claim not yarn.covers(
    @yarns[ball.color].stitch,
    ball.usable(@preferences.margin).units,
    result + 1,
  )

  ball.capacity(@yarns[ball.color].stitch, @preferences.margin)
}

// How many stitches each color can knit, to compare one with another.
pub fn Project.supplies(self) -> List<F64> {
  var supplies = List.filled(@colors.size, 0.0)
  for ball in @balls { supplies[ball.color] += F64(@capacity(ball)) }
  supplies
}

// The stitches in the whole garment, and the most that all the balls can knit between them.
pub spec fn Project.stitches_needed(self) -> Int { stitches_in(@garment.pieces) }
pub spec fn Project.stitches_available(self) -> Int { @balls.sum(ball => @capacity(ball)) }

pub spec fn stitches_in(pieces: [Placed]) -> Int {
  pieces.sum(placed => placed.piece.stitches.sum() * if placed.piece.is_pair { 2 } else { 1 })
}

// The stitches at each level, over all the pieces and both of each pair.
pub fn Project.widths(self) -> List<Int> {
  claim result.sum() == @stitches_needed()

  var widths = List.filled(@garment.levels(), 0)
  for at, placed in @garment.pieces {
    invariant widths.sum() == stitches_in(@garment.pieces[..at])

    for row, stitches in placed.piece.stitches {
      invariant widths.sum()
        == stitches_in(@garment.pieces[..at])
          + placed.piece.stitches[..row].sum() * placed.piece.copies()

      widths[@garment.level(placed, row)] += stitches * placed.piece.copies()
    }
  }

  widths
}

// Whether some row at this level asks for this color.
pub spec fn Project.asks_for(self, level: Int, color: Size) -> Bool {
  any placed in @garment.pieces {
    any row in 0..placed.piece.colors.size {
      @garment.level(placed, row) == level and placed.piece.colors[row] == color
    }
  }
}

// The color that's asked for at each level, if any. Where rows that are level ask for different
// ones, it's that of the first piece.
pub fn Project.asked_colors(self) -> List<Size?> {
  claim result.size == @garment.levels()
  claim every level, asked in result {
    if asked is some(color) { @asks_for(level, color) }
  }

  claim every placed in @garment.pieces {
    every row, color in placed.piece.colors {
      if color is not none { result[@garment.level(placed, row)] is not none }
    }
  }

  var asked: List<Size?> = List.filled(@garment.levels(), none)
  for placed in @garment.pieces {
    for row, color in placed.piece.colors {
      level = @garment.level(placed, row)
      if asked[level] is none { asked[level] = color }
    }
  }

  asked
}

// The stitches' worth that has to come from a color, and the most that its balls can knit.
pub spec fn Project.stitches_due(self, color: Size) -> Int {
  due_in(@garment.pieces, @garment.bottom, @asked_colors(), @preferences.tail, color)
}

pub spec fn Project.stitches_available_in(self, color: Size) -> Int {
  @balls.sum(ball => if ball.color == color { @capacity(ball) } else { 0 })
}

// Each piece that's knitted has two tails of the color, if it has any rows that are due in it.
pub spec fn due_in(pieces: [Placed], bottom: Int, asked: [Size?], tail: Int, color: Size) -> Int {
  pieces.sum(placed => {
    in_rows = due_in_rows(placed, placed.piece.rows(), bottom, asked, color)
    once = if in_rows > 0 { in_rows + 2 * tail } else { 0 }
    if placed.piece.is_pair { 2 * once } else { once }
  })
}

// In a piece's first rows. A row is due in the color that it asks for, or else in the one that's
// asked for at its level. So is the casting on of the first row, and the binding off of the last.
pub spec fn due_in_rows(
  placed: Placed,
  rows: Int,
  bottom: Int,
  asked: [Size?],
  color: Size,
) -> Int {
  if not (0 < rows <= placed.piece.rows()) { return 0 }
  row = rows - 1
  own = placed.piece.colors[row]
  is_due =
    own == color or (own is none and asked.get(placed.height(row) - bottom) == some(some(color)))
  stitches = placed.piece.stitches[row]
  cast_on = if row == 0 { stitches } else { 0 }
  bind_off = if rows == placed.piece.rows() { stitches } else { 0 }
  due_in_rows(placed, row, bottom, asked, color)
    + if is_due { cast_on + stitches + bind_off } else { 0 }
}

pub fn Project.demands(self) -> List<Int> {
  claim result.size == @colors.size
  claim every color, demand in result { demand == @stitches_due(color) }

  asked = @asked_colors()
  var demands = List.filled(@colors.size, 0)
  for at, placed in @garment.pieces {
    invariant every color, demand in demands {
      demand == due_in(@garment.pieces[..at], @garment.bottom, asked, @preferences.tail, color)
    }

    in_rows = @demands_of_rows(placed, asked)
    demands = List.filled_by(demands.size, color => {
      once = if in_rows[color] > 0 { in_rows[color] + 2 * @preferences.tail } else { 0 }
      demands[color] + once * placed.piece.copies()
    })
  }

  demands
}

// What one copy of the piece takes of each color, apart from tails.
fn Project.demands_of_rows(self, placed: Placed, asked: [Size?]) -> List<Int> {
  claim result.size == @colors.size
  claim every color, demand in result {
    demand == due_in_rows(placed, placed.piece.rows(), @garment.bottom, asked, color)
  }

  var demands = List.filled(@colors.size, 0)
  for row, stitches in placed.piece.stitches {
    if (placed.piece.colors[row] else asked[@garment.level(placed, row)]) is some(color) {
      demands[color] += stitches
      if row == 0 { demands[color] += stitches }
      if row == placed.piece.rows() - 1 { demands[color] += stitches }
    }
  }

  demands
}

// A row of one of the garment's pieces.
pub data RowAt { piece: Size, row: Size }

// Two rows at one height that ask for different colors.
pub data Clash { first: RowAt, second: RowAt }

pub fn Project.find_clash(self) -> Clash? {
  var askers: List<RowAt?> = List.filled(@garment.levels(), none)
  for piece, placed in @garment.pieces {
    for row, color in placed.piece.colors {
      if color is none { continue }
      level = @garment.level(placed, row)
      first = askers[level] else RowAt { piece, row }
      if @asked_of(first) != color { return Clash { first, second: RowAt { piece, row } } }
      askers[level] = first
    }
  }

  none
}

pub fn Project.asked_of(self, at: RowAt) -> Size? { @garment.pieces[at.piece].piece.colors[at.row] }

// The first piece's row that lies at this level.
pub fn Project.row_at(self, level: Size) -> RowAt {
  for piece, placed in @garment.pieces {
    if @garment.row_of(placed, level) is some(row) { return RowAt { piece, row } }
  }

  panic("there's no gap between the pieces")
}

// The pieces of a garment, and the height at which each of their rows lies.
//
// Rows at the same height, in whichever pieces, make one level. Stripes are chosen level by level,
// which is why they line up. Rows count from 0 in the order they're knitted, and levels count from
// 0 at the bottom of the garment.
import ./yarn { Count }

pub data Piece {
  name: Text,
  stitches: List<Count>,  // One count for each row.
  colors: List<Size?>,    // For each row, which of the project's colors was asked for, if any.
  is_flat: Bool = false,
  is_pair: Bool = false,
  is_downward: Bool = false,
} where stitches.size > 0 and colors.size == stitches.size

pub fn Piece.rows(self) -> Size { @stitches.size }

pub fn Piece.copies(self) -> Size {
  claim 1 <= result <= 2 and (result == 2) == @is_pair

  if @is_pair { 2 } else { 1 }
}

// The stitches' worth that a row takes, apart from tails and carries. Casting on and binding off
// each count as one more row. `knitting` has its own count, since it checks this one.
pub fn Piece.yarn_for(self, row: Size) -> Int {
  stitches = @stitches[row]
  cast_on = if row == 0 { stitches } else { 0 }
  bind_off = if row == @rows() - 1 { stitches } else { 0 }
  cast_on + stitches + bind_off
}

pub fn Piece.top_row(self) -> Size {
  if @is_downward { 0 } else { @rows() - 1 }
}

pub fn Piece.bottom_row(self) -> Size {
  if @is_downward { @rows() - 1 } else { 0 }
}

// How far the row is above the piece's bottom edge.
fn Piece.rise(self, row: Size) -> Int {
  if @is_downward { @rows() - 1 - row } else { row }
}

pub table Relation | rise: Int {
  beside           | 0
  above            | 1
  below            | -1
}

// Says that `row` of a piece is beside, just above or just below `other_row` of piece `other`.
pub data Join { row: Size, relation: Relation, other: Size, other_row: Size }

// Heights are measured from the bottom of the first piece, so they may be negative.
pub data Placed { piece: Piece, bottom: Int, join: Join? }

pub fn Placed.height(self, row: Size) -> Int { @bottom + @piece.rise(row) }

// Each row lies just above the one before it, or just below it if the piece is knitted downward.
pub proof fn rows_stack_up(placed: Placed, row: Size) {
  require row + 1 < placed.piece.rows()
  claim placed.height(row + 1) == placed.height(row) + if placed.piece.is_downward { -1 } else { 1 }
}

pub proof fn ends_are_named_as_worn(placed: Placed) {
  spec piece = placed.piece

  claim piece.bottom_row() < piece.stitches.size and piece.top_row() < piece.stitches.size
  claim placed.height(piece.bottom_row()) == placed.bottom
  claim placed.height(piece.top_row()) == placed.bottom + piece.stitches.size - 1
}

pub spec fn Placed.spans(self, height: Int) -> Bool { @bottom <= height < @bottom + @piece.rows() }

spec fn is_joined(pieces: [Placed], placed: Placed) -> Bool {
  if placed.join is some(join) {
    join.other < pieces.size
      and join.row < placed.piece.rows()
      and join.other_row < pieces[join.other].piece.rows()
      and placed.height(join.row) - pieces[join.other].height(join.other_row)
        == match join.relation {
          :beside => 0
          :above => 1
          :below => -1
        }
  } else {
    true
  }
}

pub type Garment {
  pub readonly pieces: List<Placed>,
  pub readonly bottom: Int,
  pub readonly top: Int,
}
  claim @bottom < @top
  claim every placed in @pieces {
    @bottom <= placed.bottom and placed.bottom + placed.piece.rows() <= @top
  }

  // There's no gap between the pieces.
  claim every height in @bottom..@top { @pieces.any(placed => placed.spans(height)) }

  // Every piece lies where its join says.
  claim every placed in @pieces { is_joined(@pieces, placed) }

pub fn Garment.new(take first: Piece) -> Garment {
  top = first.rows()
  Garment { pieces: [Placed { piece: first, bottom: 0, join: none }], bottom: 0, top }
}

pub fn Garment.add(edit self, take piece: Piece, join: Join) {
  require join.other < @pieces.size
  require join.row < piece.rows() and join.other_row < @pieces[join.other].piece.rows()
  claim @pieces.size == old @pieces.size + 1 and @pieces[..@pieces.size - 1] == old @pieces
  claim @pieces[@pieces.size - 1].piece == old piece and @pieces[@pieces.size - 1].join == join

  bottom = @pieces[join.other].height(join.other_row) + join.relation.rise - piece.rise(join.row)
  @bottom = min(@bottom, bottom)
  @top = max(@top, bottom + piece.rows())
  @pieces.push(Placed { piece, bottom, join })
}

pub fn Garment.levels(self) -> Size { @top - @bottom }

pub fn Garment.has_flat_piece(self) -> Bool { @pieces.any(placed => placed.piece.is_flat) }

pub fn Garment.level(self, placed: Placed, row: Size) -> Int { placed.height(row) - @bottom }

// The piece's row that lies at this level, if it has one.
pub fn Garment.row_of(self, placed: Placed, level: Int) -> Size? {
  rise = level + @bottom - placed.bottom
  if not (0 <= rise < placed.piece.rows()) { return none }
  if placed.piece.is_downward { placed.piece.rows() - 1 - rise } else { rise }
}

// What the colors that were asked for mean for the search: which stripes can lie where.
//
// Yarn and edges are left to the search, and `Plan.of` checks all of this again.
import ./plan { Height, Stripe }
import ./project { Heights, Project, RowAt }

// The levels `from..to`, all in one color.
pub data Block { color: Size, from: Size, to: Size }

// Two rows at one height that ask for different colors.
pub data Clash { first: RowAt, second: RowAt }

pub fn find_clash(project: Project) -> Clash? {
  var askers: List<RowAt?> = List.filled(project.garment.levels(), none)
  for piece, placed in project.garment.pieces {
    for row, color in placed.piece.colors {
      if color is none { continue }
      level = project.garment.level(placed, row)
      first = askers[level] else RowAt { piece, row }
      if project.asked_of(first) != color { return Clash { first, second: RowAt { piece, row } } }
      askers[level] = first
    }
  }

  none
}

pub type Requests {
  pub readonly heights: Heights,
  pub readonly blocks: List<Block>,  // What's asked for, from the bottom up.
  ahead: List<Ahead?>,               // For each level.
  openers: List<List<Size>>,         // For each level. See `find_openers`.
}

// The lowest block that isn't wholly below a level, and where another color is next asked for.
data Ahead { block: Block, other_from: Size }

pub fn Requests.new(project: Project) -> Requests {
  levels = project.garment.levels()
  blocks = blocks_of(project.asked_colors())
  var ahead: List<Ahead?> = List.filled(levels, none), other_from = levels
  for at, block in reverse blocks {
    if blocks.get(at + 1) is some(next) and next.color != block.color { other_from = next.from }
    for level in (blocks.get(at - 1)?.to else 0)..block.to {
      ahead[level] = Ahead { block, other_from }
    }
  }

  heights = project.preferences.heights
  var requests = Requests { heights, blocks, ahead, openers: List.filled(levels, List<Size>()) }
  for level in reverse 0..levels {
    requests.openers[level] = requests.find_openers(level, project.colors.size)
  }

  requests
}

pub fn Requests.has_any(self) -> Bool { not @blocks.is_empty() }

pub fn blocks_of(asked: [Size?]) -> List<Block> {
  var blocks = List<Block>(), from = 0
  for run in asked.chunks_by(color => color) {
    if run[0] is some(color) { blocks.push(Block { color, from, to: from + run.size }) }
    from += run.size
  }

  blocks
}

// Colors in which a stripe can begin at this level, with the garment still able to be finished.
// The stripe below only needs one that isn't its own. Rows that no one asked for can take all
// colors but at most one, so trying three finds two if there are two.
fn Requests.find_openers(self, level: Size, colors: Size) -> List<Size> {
  var tried: List<Size> = List.filled_by(min(colors, 3), color => color)
  if @ahead[level] is some(ahead) {
    if ahead.block.from < level { return [] }  // The stripe below has this row too.
    tried.push_unique(ahead.block.color)
  }

  tried.filter(color => @can_open(level, color))
}

fn Requests.can_open(self, level: Size, color: Size) -> Bool {
  asked_rows = @asked_rows(level)
  if asked_rows > 0 and @fits(level, Stripe { color, rows: asked_rows }) { return true }
  shortest = min(@heights.shortest, @ahead.size - level)
  for rows in reverse shortest..=min(@heights.tallest, @room(level, color)) {
    if @fits(level, Stripe { color, rows }) { return true }
  }

  false
}

// How many rows, from this level up, are asked for in one color.
pub fn Requests.asked_rows(self, level: Size) -> Size {
  if @ahead[level] is some(ahead) and ahead.block.from <= level {
    ahead.block.to - level
  } else {
    0
  }
}

// How many rows there are, from this level up, before one is asked for in another color.
fn Requests.room(self, level: Size, color: Size) -> Size {
  ahead = @ahead[level] else return @ahead.size - level
  if ahead.block.color == color {
    ahead.other_from - level
  } else {
    max(ahead.block.from - level, 0)
  }
}

// Whether the stripe can begin at this level, and leave a way to finish the garment.
pub fn Requests.fits(self, level: Size, stripe: Stripe) -> Bool {
  top = level + stripe.rows
  is_top = top == @ahead.size
  is_in_range = stripe.rows <= @heights.tallest and (is_top or stripe.rows >= @heights.shortest)
  stripe.rows <= @room(level, stripe.color)
    and (is_in_range or stripe.rows <= @asked_rows(level))
    and (is_top or @openers[top].any(color => color != stripe.color))
}

// The heights that a stripe might have at this level: first that of any block that begins there,
// and then the rest, from the nearest to `wanted`.
pub fn Requests.heights_to_try(self, level: Size, wanted: Int) -> List<Height> {
  left = @ahead.size - level
  var heights = List<Height>()
  for rows in min(@heights.shortest, left)..=min(@heights.tallest, left) { heights.push(rows) }
  heights.sort_by(rows => (rows - wanted).abs())
  if @asked_rows(level) > 0 { heights.insert(0, @asked_rows(level)) }
  heights
}

// Whether stripes that fill the garment have the colors that were asked for, and allowed heights.
pub fn Requests.allow(self, stripes: [Stripe]) -> Bool {
  var level = 0
  for stripe in stripes {
    if not @fits(level, stripe) { return false }
    level += stripe.rows
  }

  true
}

// Returns none if some stripes fit the whole garment. If none do, it's the level just below as
// much of the top as they can fit.
pub fn Requests.find_misfit(self) -> Size? {
  lowest = @openers.find_where(colors => not colors.is_empty()) else @openers.size
  Size.of(lowest - 1)
}

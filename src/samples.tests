// Projects for the tests of several modules: the examples, and generated ones.
import ./phrases { small_swatch, usual_swatch }
import ./plan { Plan }
import ./planner
import ./project { Project }
import ./project_file
import ./written { Hue, Number, Request, RowLine, Skein, Written, WrittenBall, WrittenPiece }

pub const cardigan: Str = embed "../examples/cardigan.txt"
pub const mixed: Str = embed "../examples/mixed.txt"
pub const ribbed: Str = embed "../examples/ribbed.txt"
pub const yoke: Str = embed "../examples/yoke.txt"

type Small = Int where 0 <= it <= 5
type Width = Int where 1 <= it <= 12
type SampleWeight = Int where 1 <= it <= 400
type FewHues = Hue where it != :moss
type Place = above | below | tops | bottoms

data SampleBall { hue: FewHues, weight: SampleWeight }

data Part {
  is_flat: Bool,
  is_pair: Bool,
  is_downward: Bool,
  place: Place,
  first_row: Width,
  more_rows: List<Width>,
}

// A stitch weighs 0.01 g. The swatch has a band, so that a test can add any kind of yarn.
pub data Sample {
  margin: Small,
  tail: Small,
  carry: Small,
  shortest: Small,
  spread: Small,
  balls: [SampleBall; 5],
  body: Part,
  more_parts: List<Part>,
}

pub fn Sample.written(self, max_rows: Size = 8) -> Written {
  shortest = 1 + @shortest % 3
  var pieces: List<WrittenPiece> = [@body.written(other: 0, max_rows)]
  for at, part in @more_parts.first_items(2) { pieces.push(part.written(other: at, max_rows)) }
  Written {
    swatch_stitches: 10,
    swatch_rows: 10,
    swatch_weight: 100,
    swatch_band: (Skein { length: 200 }, 10_000),
    given_margin: @margin * 5,
    given_tail: @tail,
    given_carry: @carry,
    given_heights: (shortest, shortest + @spread),
    balls: @balls.map(ball => WrittenBall { hue: ball.hue, weight: ball.weight }),
    pieces,
  }
}

pub fn Sample.project(self, max_rows: Size = 8) -> Project {
  project_file.read(@written(max_rows).text())
}

// Some rows of one piece, and the color that's asked for them.
pub data Ask { from: Small, rows: Small, request: Request }
pub type Asks = [Ask?; 3]  // One for each piece.

pub fn Sample.asking(self, asks: Asks, max_rows: Size = 8) -> Written {
  var written = @written(max_rows)
  for at in 0..written.pieces.size {
    ask = asks[at] else continue
    edit piece = written.pieces[at]
    widths: List<Number> = piece.stitches().map(width => width)
    from = ask.from % widths.size
    to = min(from + 1 + ask.rows, widths.size)
    var lines = List<RowLine>()
    for (start, end) in [(0, from), (from, to), (to, widths.size)] {
      if start < end { lines.push(:listed(copy widths[start..end])) }
    }

    piece.row_lines = lines
    piece.requests = if from == 0 { [ask.request] } else { [none, ask.request] }
  }

  written
}

fn Part.written(self, other: Size, max_rows: Size) -> WrittenPiece {
  var widths: List<Number> = [@first_row]
  for width in @more_rows.first_items(max_rows - 1) { widths.push(width) }
  WrittenPiece {
    is_flat: @is_flat,
    is_pair: @is_pair,
    is_downward: @is_downward,
    row_lines: [:listed(widths)],
    other,
    place: match @place {
      :above => :above
      :below => :below
      :tops => :level(:top, :top)
      :bottoms => :level(:bottom, :bottom)
    },
  }
}

type BodyRows = Int where 40 <= it <= 130
type RibRows = Int where 4 <= it <= 16

// A sweater of a real size, which is too large for the search to try every design. A stitch weighs
// 0.008 g.
pub data Sweater {
  is_flat: Bool,
  shortest: Small,
  spread: Small,
  hem: RibRows,
  body: BodyRows,
  neck: RibRows,
  sleeve: (RibRows, BodyRows)?,
}

// If it's `is_ribbed`, the hem, the neck and the cuffs are asked for in navy.
pub fn Sweater.project(self, balls: Str, is_ribbed: Bool) -> Project {
  shortest = 1 + @shortest % 4
  shape = if @is_flat { "flat" } else { "round" }
  rib = if is_ribbed { " in navy" } else { "" }
  var text = """
    {usual_swatch}
    stripes {shortest} to {shortest + @spread} rows
    {balls}
    piece body: {shape}, pair
    {@hem} rows of 100{rib}
    {@body} rows from 100 to 80
    {@neck} rows of 60{rib}
    """
  if @sleeve is some((cuff, rows)) {
    text.add("\npiece sleeve: {shape}, pair\nmatch top to row {@body} of body")
    text.add("\n{cuff} rows of 40{rib}\n{rows} rows from 44 to 68")
  }

  project_file.read(text)
}

// A ball of this many hundredths of a gram, in one of a few colors that have no shade.
pub data Scrap { weight: ScrapWeight, color: Small }
type ScrapWeight = Int where 1 <= it <= 2500
pub type Scraps = List<Scrap> where 1 <= it.size <= 6

pub fn Scrap.line(self) -> Text { "ball {written.in_grams(@weight)} scrap {@color}\n" }

// A stitch weighs 0.01 g, and nothing is held back.
pub fn exact_project(lines: [Str]) -> Project {
  project_file.read("{small_swatch}\nmargin 0%\ntail 0 stitches\n{lines.join("\n")}")
}

pub fn designed(text: Str, seed: Int) -> Plan {
  planner.design(project_file.read(text), seed, effort: 500)
}

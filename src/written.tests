// A project as its knitter thinks of it, and the file that they'd write for it.
//
// Tests take their numbers from here and not from a project that has been read, so they don't share
// a slip in the reading. It follows README.md, and uses none of the program's code.

pub type Number = Int where 1 <= it <= 10_000
pub type Length = Int where 0 <= it <= 10_000
pub type Hundredths = Int where 1 <= it <= 1_000_000
type Margin = Int where 0 <= it <= 99
type RowCount = Int where 1 <= it <= 150
type Pick = Int where 0 <= it <= 999  // Taken modulo the number of choices.

// A preference that's none is left out of the file.
pub data Written {
  swatch_stitches: Number,
  swatch_rows: Number,
  swatch_weight: Hundredths,
  swatch_band: (Skein, Hundredths)? = none,
  given_margin: Margin?,
  given_tail: Length?,
  given_carry: Length?,
  given_heights: (Number, Number)?,  // In either order.
  balls: Balls,
  yarns: Yarns = [],  // Any that would be a mistake is left out of the file.
  pieces: Pieces,
}

type Balls = List<WrittenBall> where 1 <= it.size <= 24
pub type Yarns = List<WrittenYarn> where it.size <= 8
type Pieces = List<WrittenPiece> where 1 <= it.size <= 8
type RowLines = List<RowLine> where 1 <= it.size <= 3
pub type Requests = List<Request?> where it.size <= 8
type Listed = List<Number> where 1 <= it.size <= 150

pub table Hue | words: Str {
  red         | "red"
  blue        | "blue"
  gold        | "gold"
  moss        | "moss green"
}

pub data WrittenBall { hue: Hue, weight: Hundredths, is_in_capitals: Bool = false }

pub data WrittenYarn {
  hue: Hue,
  amount: Amount,
  heft: Heft,  // What that amount weighs.
  is_double: Bool = false,
  is_in_capitals: Bool = false,
  comes_first: Bool = false,  // It's at the top of the file, and not after the balls.
}

pub type Amount = knitted(stitches: Number, rows: Number) | wound(Skein)
pub data Skein { length: Number, is_in_yards: Bool = false }

// Few weights that are picked blindly are allowed, so one can also be picked to make a stitch weigh
// about some percentage of the main swatch's.
pub type Heft = weighed(Hundredths) | about(Percentage)
type Percentage = Int where 34 <= it <= 300

pub data Fraction { above: i128, below: i128 }

fn Fraction.times(self, other: Fraction) -> Fraction {
  Fraction { above: @above * other.above, below: @below * other.below }
}

fn Fraction.over(self, other: Fraction) -> Fraction {
  Fraction { above: @above * other.below, below: @below * other.above }
}

fn whole(number: Int) -> Fraction { Fraction { above: number, below: 1 } }

// Rounds up what these stitches weigh, if one weighs this many hundredths of a gram.
pub fn Fraction.weigh(self, stitches: Int) -> Int { Int(-(-@above * stitches).floor_div(@below)) }

fn Skein.meters(self) -> Fraction {
  if @is_in_yards {
    Fraction { above: @length * 1143, below: 1250 }
  } else {
    Fraction { above: @length, below: 1 }
  }
}

fn Skein.as_written(self) -> Text { "{@length} {if @is_in_yards { "yd" } else { "m" }}" }

pub data WrittenPiece {
  is_flat: Bool,
  is_pair: Bool,
  is_downward: Bool,
  spells_out_defaults: Bool = true,
  row_lines: RowLines,
  requests: Requests = [],  // For the first lines of rows, the color that each asks for, if any.
  other: Pick,              // The earlier piece that it joins, unless it's the first.
  place: Place,
}

pub type RowLine =
  | listed(Listed)
  | repeated(rows: RowCount, stitches: Number)
  | shaped(steps: RowCount, first: Number, last: Number)

pub data Request { ball: Pick, is_in_capitals: Bool = false }  // It asks for that ball's color.

pub type Place = above | below | level(own: Mark, other: Mark)
pub type Mark = top | bottom | row(Pick)

pub fn Written.margin(self) -> Int { @given_margin else 10 }
pub fn Written.tail(self) -> Int { @given_tail else 12 }
pub fn Written.carry(self) -> Int { @given_carry else 8 }
pub fn Written.shortest(self) -> Int { @given_heights.map(((a, b)) => min(a, b)) else 2 }
pub fn Written.tallest(self) -> Int { @given_heights.map(((a, b)) => max(a, b)) else 8 }

pub fn in_grams(hundredths: Int) -> Text { "{hundredths / 100}.{(hundredths % 100).zero_pad(2)} g" }

// A color is spelled as its first ball spells it.
pub fn Written.color_of(self, ball: Int) -> Text {
  first = @balls.first_where(other => other.hue == @balls[ball].hue) else panic("it has a ball")
  first.color()
}

fn WrittenBall.color(self) -> Text {
  if @is_in_capitals { @hue.words.upper_ascii() } else { "{@hue.words}" }
}

fn Written.main_stitch(self) -> Fraction {
  Fraction { above: @swatch_weight, below: @swatch_stitches * @swatch_rows }
}

// What a stitch of the yarn would weigh, if its amount had this weight.
fn Written.stitch_at(self, yarn: WrittenYarn, weight: Int) -> Fraction {
  match yarn.amount {
    :knitted(stitches, rows) => Fraction { above: weight, below: stitches * rows }
    :wound(skein) => {
      // With no band to go by, the line isn't allowed, so any will do.
      (main_skein, main_weight) = @swatch_band else (skein, 1)
      meters = @main_stitch().times(main_skein.meters()).over(whole(main_weight))
      strand = meters.times(whole(weight)).over(skein.meters())
      if yarn.is_double { strand.times(whole(2)) } else { strand }
    }
  }
}

// The greatest weight, within the limits, at which a stitch is at most `times / over` of the main
// swatch's.
pub fn Written.weight_for(self, yarn: WrittenYarn, times: Int, over: Int) -> Int {
  main = @main_stitch()
  least = @stitch_at(yarn, 1)
  Int((main.above * times * least.below / (main.below * over * least.above)).clamp(1, 1_000_000))
}

fn Written.weight_of(self, yarn: WrittenYarn) -> Int {
  match yarn.heft {
    :weighed(weight) => weight
    :about(percentage) => @weight_for(yarn, percentage, 100)
  }
}

// Whether the yarn's line would be allowed, if it were the only one.
pub fn Written.allows(self, yarn: WrittenYarn) -> Bool {
  main = @main_stitch()
  own = @stitch_at(yarn, @weight_of(yarn))
  @balls.any(ball => ball.hue == yarn.hue)
    and (yarn.amount is :knitted(_, _) or @swatch_band is not none)
    and own.above * main.below <= 3 * main.above * own.below
    and main.above * own.below <= 3 * own.above * main.below
}

pub fn Written.yarn_of(self, hue: Hue) -> WrittenYarn? {
  @yarns.first_where(yarn => yarn.hue == hue and @allows(yarn))
}

pub fn Written.has_yarn_lines(self) -> Bool { @yarns.any(yarn => @allows(yarn)) }

pub fn Written.stitch_of(self, hue: Hue) -> Fraction {
  yarn = @yarn_of(hue) else return @main_stitch()
  @stitch_at(yarn, @weight_of(yarn))
}

pub fn WrittenYarn.color(self) -> Text {
  if @is_in_capitals { @hue.words.upper_ascii() } else { "{@hue.words}" }
}

pub fn Written.yarn_line(self, yarn: WrittenYarn) -> Text {
  weight = in_grams(@weight_of(yarn))
  measure = match yarn.amount {
    :knitted(stitches, rows) => "swatch {stitches} stitches, {rows} rows, {weight}"
    :wound(skein) => "{skein.as_written()} per {weight}"
  }

  "yarn {yarn.color()}: {measure}{if yarn.is_double { ", held double" } else { "" }}\n"
}

pub fn WrittenPiece.copies(self) -> Int {
  if @is_pair { 2 } else { 1 }
}

pub fn WrittenPiece.stitches(self) -> List<Int> { @row_lines.flat_map(line => line.stitches()) }

fn RowLine.stitches(self) -> List<Int> {
  var counts = List<Int>()
  match self {
    :listed(listed) => for count in listed { counts.push(count) }
    :repeated(rows, stitches) => counts.grow_by(rows, stitches)
    :shaped(steps, first, last) => for step in 0..=steps {
      counts.push((first * (steps - step) + last * step + steps - 1) / steps)
    }
  }

  counts
}

fn WrittenPiece.request(self, line: Int) -> Request? { try @requests.get(line) }

// The color that each of the piece's rows is asked for in, if any.
pub fn Written.asked_of(self, piece: WrittenPiece) -> List<Text?> {
  var asked = List<Text?>()
  for at, line in piece.row_lines {
    color = piece.request(at).map(request => @color_of(request.ball % @balls.size))
    asked.grow_by(line.stitches().size, color)
  }

  asked
}

pub fn Written.without_requests(self) -> Written {
  Written { ..self, pieces: @pieces.map(piece => WrittenPiece { ..piece, requests: [] }) }
}

// How many rows the mark is above the piece's bottom row.
fn WrittenPiece.rise(self, mark: Mark) -> Int {
  rows = @stitches().size
  match mark {
    :top => rows - 1
    :bottom => 0
    :row(pick) => if @is_downward { rows - 1 - pick % rows } else { pick % rows }
  }
}

// How many rows each piece's bottom edge is above the garment's, going by the joins alone.
pub fn Written.bottoms(self) -> List<Int> {
  var bottoms: List<Int> = [0]
  for at in 1..@pieces.size {
    piece = @pieces[at]
    other = piece.other % at
    bottoms.push(
      bottoms[other] + match piece.place {
        :above => @pieces[other].stitches().size
        :below => -piece.stitches().size
        :level(own_mark, other_mark) => @pieces[other].rise(other_mark) - piece.rise(own_mark)
      }
    )
  }

  lowest = bottoms.min() else panic("there's a first piece")
  bottoms.map(bottom => bottom - lowest)
}

pub fn Written.height(self) -> Int {
  bottoms = @bottoms()
  var height = 0
  for at, piece in @pieces { height = max(height, bottoms[at] + piece.stitches().size) }
  height
}

// The colors that are asked for at each height, by any piece.
pub fn Written.asked_by_height(self) -> List<Set<Text>> {
  var asked = List.filled(@height(), Set<Text>())
  for at, bottom in @bottoms() {
    piece = @pieces[at]
    as_worn = if piece.is_downward { @asked_of(piece).reversed() } else { @asked_of(piece) }
    for rise, own in as_worn {
      if own is some(color) { asked[bottom + rise].add(color) }
    }
  }

  asked
}

pub fn Written.text(self) -> Text {
  var text = "swatch {@swatch_stitches} stitches, {@swatch_rows} rows, {in_grams(@swatch_weight)}"
  if @swatch_band is some((skein, weight)) {
    text.add(", {skein.as_written()} per {in_grams(weight)}")
  }

  text.add("\n")
  if @given_margin is some(margin) { text.add("margin {margin}%\n") }
  if @given_tail is some(tail) { text.add("tail {tail} stitches\n") }
  if @given_carry is some(carry) { text.add("carry {carry} rows\n") }
  if @given_heights is not none { text.add("stripes {@shortest()} to {@tallest()} rows\n") }
  for ball in @balls { text.add("ball {in_grams(ball.weight)} {ball.color()}\n") }
  for yarn in Hue.all.filter_map(hue => @yarn_of(hue)) {
    text.insert(if yarn.comes_first { 0 } else { text.size }, @yarn_line(yarn))
  }

  for at, piece in @pieces {
    text.add("piece part {at}: {piece.traits()}\n")
    if at > 0 { text.add("{@join_line(piece, piece.other % at)}\n") }
    for nth, line in piece.row_lines {
      text.add("{line.as_written()}{@ending(piece.request(nth))}\n")
    }
  }

  text
}

fn Written.ending(self, request: Request?) -> Text {
  Request { ball, is_in_capitals } = request else return ""
  " in {WrittenBall { ..@balls[ball % @balls.size], is_in_capitals }.color()}"
}

fn WrittenPiece.traits(self) -> Text {
  var traits: List<Text> = [if @is_flat { "flat" } else { "round" }]
  traits.push(if @is_pair { "pair" } else { "single" })
  if @is_downward { traits.push("down") } else if @spells_out_defaults { traits.push("up") }
  traits.join(", ")
}

fn Written.join_line(self, piece: WrittenPiece, other: Int) -> Text {
  match piece.place {
    :above => "above part {other}"
    :below => "below part {other}"
    :level(own_mark, other_mark) =>
      "match {piece.name_of(own_mark)} to {@pieces[other].name_of(other_mark)} of part {other}"
  }
}

fn WrittenPiece.name_of(self, mark: Mark) -> Text {
  match mark {
    :top => "top"
    :bottom => "bottom"
    :row(pick) => "row {pick % @stitches().size + 1}"
  }
}

fn RowLine.as_written(self) -> Text {
  match self {
    :listed(listed) => "rows {listed.map(count => "{count}").join(" ")}"
    :repeated(rows, stitches) => "{rows} rows of {stitches}"
    :shaped(steps, first, last) => "{steps + 1} rows from {first} to {last}"
  }
}

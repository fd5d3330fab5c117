import big
import unicode
import ./phrases { shade_advice, small_swatch }
import ./written { Hue, Written, WrittenYarn }

const red_lines = "{small_swatch}\nball 50 g red\n"
const body_lines = "piece body: round, single\n4 rows of 20\n"

fn complaint(text: Str) -> Text {
  _ = read(text) catch e { return "{e.line else 0}: {e.message}" }
  "none"
}

fn product(a: i128, b: i128) -> big.Integer {
  big.Integer.from_i128(a).mul(big.Integer.from_i128(b))
}

test "a project is read as it was written" (written: Written) {
  project = read(written.text())
  expect project.swatch.stitches == written.swatch_stitches
  expect project.swatch.rows == written.swatch_rows
  expect project.swatch.weight.units == written.swatch_weight

  Preferences { margin, tail, carry, heights } = project.preferences
  expect margin == written.margin() and tail == written.tail() and carry == written.carry()
  expect heights.shortest == written.shortest() and heights.tallest == written.tallest()

  expect project.colors.size == Set.of(written.balls.map(ball => ball.hue)).size
  expect project.balls.size == written.balls.size
  for at, ball in project.balls {
    expect ball.weight.units == written.balls[at].weight
    expect project.colors[ball.color].name == written.color_of(at)

    stitch = project.yarns[ball.color].stitch
    meant = written.stitch_of(written.balls[at].hue)
    expect product(stitch.hundredths, meant.below) == product(meant.above, stitch.stitches)
  }

  expect project.garment.pieces.size == written.pieces.size
  for at, placed in project.garment.pieces {
    Piece { name, stitches, colors, is_flat, is_pair, is_downward } = placed.piece
    meant = written.pieces[at]
    expect name == "part {at}" and stitches == meant.stitches()
    expect colors.map(asked => asked.map(color => "{project.colors[color].name}"))
      == written.asked_of(meant)
    expect (is_flat, is_pair, is_downward) == (meant.is_flat, meant.is_pair, meant.is_downward)
    expect placed.bottom - project.garment.bottom == written.bottoms()[at]
  }
}

test "the largest numbers are read in full" {
  project = read("""
    swatch 10000 stitches, 10000 rows, 10000 g
    margin 99%
    tail 10000 stitches
    carry 10000 rows
    stripes 10000 to 10000 rows
    ball 10000 g red
    piece body: flat, single
    10000 rows of 10000
    10000 rows from 1 to 10000
    piece collar: flat, single
    match row 1 to row 20000 of body
    row 10000
    """)
  expect project.swatch == Swatch { stitches: 10_000, rows: 10_000, weight: 10_000 }
  Preferences { margin, tail, carry, heights } = project.preferences
  expect margin == 99 and [tail, carry, heights.shortest, heights.tallest].all(n => n == 10_000)
  expect project.balls == [Ball { color: 0, weight: 10_000 }]
  expect project.garment.pieces[0].piece.stitches
    == List.filled_by(20_000, row => if row < 10_000 { 10_000 } else { row - 9999 })
  expect project.garment.pieces[1].bottom == 19_999
}

test "balls of one color share it, however its name is capitalized" {
  project = read("{red_lines}ball 5 g Écru\nball 7 g RED\nball 1 g écru\n{body_lines}")
  expect project.colors.map(color => color.name) == ["red", "Écru"]
  expect project.balls.map(ball => ball.color) == [0, 1, 0, 1]
}

test "a color's shade is the one that any of its balls gives, or else comes from its name" {
  balls = "ball 1 g red #800000\nball 1 g red\nball 1 g Dark Green\nball 1 g oatmeal\n"
  shades = read("{red_lines}{balls}{body_lines}").colors.map(color => color.shade()?.rgba)
  expect shades == [0x800000ff, 0x006400ff, none]
  expect complaint("{balls}ball 1 g red #ff0000")
    == `5: can't take "#ff0000" as a shade: `
      + `"red" already has another shade, so give this one its own name. `
      + shade_advice
}

test "preferences have defaults" {
  expect read("{red_lines}{body_lines}").preferences == Preferences {}
  expect read("{red_lines}margin 3%\ntail 4 stitches\ncarry 5 rows\n{body_lines}").preferences
    == Preferences { margin: 3, tail: 4, carry: 5 }
}

test "a file from Windows is read" {
  expect complaint("\u{feff}{red_lines}{body_lines}".replace("\n", "\r\n")) == "none"
}

test "each kind of join puts the piece at the right height" {
  for (heading, join, bottom) in [
    ("round", "above body", 4),
    ("round, down", "above body", 4),
    ("round", "below Body", -3),
    ("round", "match top to top of body", 1),
    ("round", "match bottom to row 2 of body", 1),
    ("round", "match row 1 to row 1 of body", 0),
    ("round, down", "match row 1 to row 1 of body", -2),
  ] {
    project = read("{red_lines}{body_lines}piece part: {heading}, single\n{join}\nrows 5 6\nrow 7")
    expect project.garment.pieces[1].piece.stitches == [5, 6, 7]
    expect project.garment.pieces[1].bottom == bottom
  }
}

test "what's missing is named" {
  expect complaint("") == "0: there's no swatch"
  expect complaint("swatch 1 stitch, 1 row, 1 g") == "0: there's no ball of yarn"
  expect complaint(red_lines) == "0: there's no piece to knit"
  expect complaint("{red_lines}piece body: flat, single") == `3: "body" has no rows`
}

test "a mistake is given with its line" {
  start = "{red_lines}{body_lines}"
  cuff = "{start}piece cuff: flat, single\nrows 8 8\n"
  expect complaint("\n\nmargin x") == "3: expected a line like: margin 10%"
  expect complaint("margin 1%\nmargin 2%") == "2: there's already a margin line"
  expect complaint("rows 4") == "1: rows have to follow a piece line"
  expect complaint("above body") == "1: a join has to follow a piece line"
  expect complaint("{start}piece BODY: flat, single") == `5: there's already a piece named "BODY"`
  expect complaint("{start}above body") == "5: the first piece has no earlier piece to join"
  expect complaint(cuff) == `5: say where "cuff" joins an earlier piece, with match, above or below`
  expect complaint("{cuff}above cuff") == `7: no earlier piece is named "cuff"`
  expect complaint("{cuff}above body\nbelow body") == "8: this piece already has its join"
  expect complaint("{cuff}match row 3 to top of body")
    == `7: "cuff" has rows 1 to 2, so it has no row 3`
  expect complaint("{cuff}match top to row 0 of body")
    == `7: "body" has rows 1 to 4, so it has no row 0`
}

test "a cuff on a pair of sleeves isn't taken to be knitted once" {
  sleeve = "piece sleeve: round, pair\n6 rows of 10\n"
  cuff = "piece cuff: round\n4 rows of 10\n"
  question = `say whether "cuff" is a pair or single`
  expect complaint("{red_lines}{sleeve}{cuff}below sleeve") == "5: {question}"
  expect complaint("{red_lines}{cuff}{sleeve}above cuff") == "3: {question}"
}

test "the first piece that says neither pair nor single is reported, whatever its joins" (
  written: Written,
  later_ones_say: [Bool; 8],
) {
  for first in 0..written.pieces.size {
    var lines = written.text().lines().map(line => "{line}"), asked = List<Text>()
    for at in first..written.pieces.size {
      if at > first and later_ones_say[at] { continue }
      index =
        lines.find_where(line => line.starts_with("piece part {at}:")) else panic("it's there")
      lines[index] = lines[index].replace(", pair", "").replace(", single", "")
      asked.push("{index + 1}: say whether \"part {at}\" is a pair or single")
    }

    expect complaint(lines.join("\n")) == asked[0]
  }
}

test "one color that's typed in two ways isn't taken for two colors" {
  with_ball = "{red_lines}{body_lines}ball 5 g dark green\nball 5 g"
  expect complaint("{with_ball} dark-green")
    == `6: "dark-green" differs from "dark green" only by a space, a hyphen or a hidden character. `
      + "Type one color the same way each time, and give two colors clearly different names"
  for (typed, word) in [("green#006400", "green#006400"), ("green# from Ann", "green#")] {
    expect complaint("{with_ball} dark {typed}")
      == "6: can't take \"{word}\" as a shade: "
        + "expected a line like: ball 35.5 g moss green #8a9a5b. {shade_advice}"
  }

  expect read("{with_ball} dark\u{a0}green\u{a0}# from Ann").colors.size == 2
}

// Spaces, hyphens and characters that can't be seen, as they come from keyboards and pasted text.
const slips = " \t\u{a0}\u{2009}\u{202f}\u{3000}-_\u{2010}\u{2011}\u{2013}\u{2014}"
  + "\u{ad}\u{200b}\u{200c}\u{200d}\u{2060}\u{fe0f}\u{feff}"

fn with_slip(name: Str, at: u8, slip: Char) -> Text {
  cut = Int(at) % (name.size + 1)
  "{name[..cut]}{slip}{name[cut..]}"
}

test "names make two colors just if they differ by more than a slip" (a: Hue, b: Hue, at: u8) {
  for slip in slips.chars {
    typed = with_slip(b.words.upper_ascii(), at, slip)
    text = "swatch 1 stitch, 1 row, 1 g\nball 1 g {a.words}\nball 1 g {typed}\n{body_lines}"
    if a != b {
      expect read(text).colors.size == 2
    } else if unicode.words(typed).join(" ").lower_ascii() == a.words {
      expect read(text).colors.size == 1
    } else {
      expect complaint(text).contains("only by a space, a hyphen or a hidden character")
    }
  }
}

test "a slip in a sleeve's name doesn't excuse it from any rule about sleeves" (at: u8) {
  for slip in slips.chars {
    name = unicode.words(with_slip("Sleeve", at, slip)).join(" ")
    heading = "piece {with_slip("Sleeve", at, slip)}: flat"
    expect complaint(heading) == "1: say whether \"{name}\" is a pair or single"

    longer = "piece left sleeve: flat, single\n6 rows of 10\n"
    shorter = "{heading}, single\nmatch top to top of left sleeve\n5 rows of 10\n"
    expect complaint("{red_lines}{longer}{shorter}").contains("they wouldn't match")
  }
}

test "two single sleeves that would get different stripes are refused" {
  // It's knitted sideways, from one cuff to the other.
  sideways = """
    piece left sleeve: flat, single
    6 rows of 10
    piece body: flat, single
    above left sleeve
    10 rows of 20
    piece right sleeve: flat, single
    above body
    6 rows of 10
    """
  expect complaint("{red_lines}{sideways}")
    == `3: no other sleeve begins and ends level with "left sleeve", so they wouldn't match. `
      + "Write both sleeves as one pair"
}

test "two single sleeves are accepted just if they begin and end level" (written: Written) {
  is_made_level = each(true, false)
  for right in 1..written.pieces.size {
    for left in 0..right {
      var both = written
      for at in [left, right] { both.pieces[at].is_pair = false }

      if is_made_level {
        both.pieces[right].row_lines = both.pieces[left].row_lines
        both.pieces[right].other = left
        both.pieces[right].place = :level(:top, :top)
      }

      is_level = both.bottoms()[left] == both.bottoms()[right]
        and both.pieces[left].stitches().size == both.pieces[right].stitches().size
      one = both.text().replace("part {left}", "Left Sleeve")
      said = complaint(one.replace("part {right}", "sleeve 2"))
      expect if is_level { said == "none" } else { said.contains("they wouldn't match") }

      // With just one sleeve, there's nothing to match.
      expect complaint(one.replace("part {right}", "sleeveless vest")) == "none"
    }
  }
}

// What 1,000 stitches of each color weigh.
fn thousands(text: Str) -> List<Text> { read(text).yarns.map(own => "{own.stitch.weigh(1000)}") }

test "a yarn line counts for every ball of its color and no other, wherever it stands" {
  var lines =
    "{red_lines}ball 5 g Écru #f0e0c0\nball 5 g écru 2\nball 5 g écru\n{body_lines}row 5".lines()
      .map(line => "{line}")
  lines.insert(each(0..=lines.size), "yarn ÉCRU: swatch 10 stitches, 20 rows, 3 g")
  expect thousands(lines.join("\n")) == ["10.00", "15.00", "10.00"]

  project = read(lines.join("\n"))
  expect project.colors.map(color => color.name) == ["red", "Écru", "écru 2"]
  expect project.balls.map(ball => project.capacity(ball)) == [4500, 300, 450, 300]
  expect project.garment.levels() == 5
}

test "a yarn line needs a ball of its color, and can't be given twice" {
  start = "{red_lines}ball 5 g dark gray\n{body_lines}"
  own = "{small_swatch}\n"
  typed = each("dark grey", "dark-gray", "darkgray", "gray", "dark", "body")
  expect complaint("{start}yarn {typed}: {own}") == "6: no ball has the color \"{typed}\""
  expect complaint("yarn red: {own}{start}yarn Red: {own}")
    == `7: there's already a yarn line for "Red"`
}

test "a stitch may weigh from a third to three times the main swatch's" {
  start = "{red_lines}{body_lines}yarn red: swatch"
  expect thousands("{start} 100 stitches, 100 rows, 300 g") == ["30.00"]
  expect thousands("{start} 300 stitches, 100 rows, 100 g") == ["3.34"]
  expect complaint("{start} 100 stitches, 100 rows, 300.01 g")
    == `5: check the yarn for "red": a stitch of it would weigh more than three times the main swatch's`
  expect complaint("{start} 300 stitches, 100 rows, 99.99 g")
    == `5: check the yarn for "red": a stitch of it would weigh less than a third of the main swatch's`
}

test "a yarn line near the limits is refused just if it's a mistake, with its line and color" (
  written: Written,
  any_yarn: WrittenYarn,
) {
  (times, over) = each((3, 1), (1, 3))
  weight = min(written.weight_for(any_yarn, times, over) + each(0, 1), 1_000_000)
  added = WrittenYarn { ..any_yarn, heft: :weighed(weight) }
  said = complaint(written.text() + written.yarn_line(added))
  if written.allows(added) and written.yarn_of(added.hue) is none {
    expect said == "none"
  } else {
    expect said.starts_with("{written.text().lines().size + 1}: ")
    expect said.contains("\"{added.color()}\"")
  }
}

const banded_lines = "{small_swatch}, 200 m per 100 g\nball 50 g red\n"

test "a banded stitch takes the same length as the main swatch's" {
  for (band, weight) in [
    ("100 m per 50 g", "10.00"),
    ("100 m per 100 g", "20.00"),
    ("250 yd per 50 g", "4.38"),
    ("1250 yd per 571.5 g", "10.00"),  // That's exactly 1,143 m.
    ("1250 yd per 571.51 g", "10.01"),
    ("100 m per 150 g", "30.00"),
    ("600 m per 100 g", "3.34"),
  ] {
    expect thousands("{banded_lines}{body_lines}yarn red: {band}") == [weight]
  }
}

test "a band needs one on the main swatch, and has to be within three times of it" {
  expect complaint("{red_lines}{body_lines}yarn red: 200 m per 100 g")
    == `5: check the yarn for "red": a band can't be used until the main swatch's line ends with its own`
  expect complaint("{banded_lines}yarn red: 100 m per 150.01 g").contains("more than three times")
  expect complaint("{banded_lines}yarn red: 601 m per 100 g").contains("less than a third")
}

test "the largest and smallest numbers in bands are worked with exactly" {
  swatch = each("1 stitch 1 row 10000 g", "10000 stitches 10000 rows {each("0.01", "10000")} g")
  band = "{each("1 yd", "10000 m")} per {each("0.01", "10000")} g"
  plain = read("swatch {swatch} {band}\nball 10000 g red\n{body_lines}")
  banded = read("swatch {swatch} {band}\nball 10000 g red\n{body_lines}yarn red: {band}")
  expect banded.capacity(banded.balls[0]) == plain.capacity(plain.balls[0])
  expect banded.yarns[0].stitch.weigh(1_000_000_001) == plain.yarns[0].stitch.weigh(1_000_000_001)
}

test "holding double doubles a band's weight before the limits apply, and not a swatch's" {
  start = "{banded_lines}{body_lines}yarn red:"
  expect thousands("{start} 200 m per 100 g, held double") == ["20.00"]
  expect thousands("{start} swatch 10 stitches, 10 rows, 2 g, held double") == ["20.00"]
  expect thousands("{start} 1200 m per 100 g, held double") == ["3.34"]
  expect thousands("{start} 200 m per 150 g, held double") == ["30.00"]
  expect complaint("{start} 1201 m per 100 g, held double").contains("less than a third")
  expect complaint("{start} 199 m per 150 g, held double").contains("more than three times")
}

test "rows are in the color that their own line names, whose ball may come later" {
  project =
    read("{red_lines}{body_lines}rows 9 9 in ÉCRU\nrow 8\nrow 7 in red\nball 5 g Écru #f0e0c0")
  expect project.garment.pieces[0].piece.colors == [none, none, none, none, 1, 1, none, 0]
}

test "rows can't be in a color that no ball has" {
  typed = each("dark grey", "dark-gray", "darkgray", "gray", "dark", "body")
  expect complaint("{red_lines}ball 5 g dark gray\n{body_lines}row 5 in {typed}\nrow 5")
    == "6: no ball has the color \"{typed}\""
}

test "held double is refused in a ball's name however it's typed, and other wordings are kept" {
  start = "{red_lines}{body_lines}ball 5 g"
  name =
    each("HELD DOUBLE", "pink, held, double", "held\u{a0}double pink", "pink (held \t Double) 2")
  expect complaint("{start} {name}").starts_with(`5: "held double" belongs on a yarn line`)
  for kept in ["double knit navy", "pink held-double", "pink doubled", "double held pink"] {
    expect read("{start} {kept} # held double").colors[1].name == kept
  }
}

import ./phrases { shade_advice }

fn complaint(line: Str) -> Text {
  _ = read(line) catch mistake { return mistake.message }
  "none"
}

test "blank lines and comments say nothing" {
  expect read(each("", " \t", "# a note", "  #ball 5 g red")) is none
  expect read("margin 5% # to be safe") == :margin(5)
}

test "yarn and preferences" {
  expect read("swatch 30 stitches, 40 rows, {each("9.6 g", "9.6g")}")
    == :swatch(Swatch { stitches: 30, rows: 40, weight: 9.6 })
  expect read(each("ball 35.5 g moss green", "ball  35.50g moss   green"))
    == :ball(35.5, Color { name: "moss green" })
  expect read("ball 2 g moss #8a9a5b # from Ann")
    == :ball(2, Color { name: "moss", given_shade: colors.rgb(0x8a, 0x9a, 0x5b) })
  expect read("tail 0 stitches") == :tail(0)
  expect read("carry 4 rows") == :carry(4)
  expect read("stripes 1 to 3 rows") == :stripes(Heights { shortest: 1, tallest: 3 })
}

test "rows are listed, repeated or shaped" {
  expect read("rows 48, 50 52") == :rows([48, 50, 52], none)
  expect read("3 rows of 7") == :rows([7, 7, 7], none)
  expect read("4 rows from 10 to 14") == :rows([10, 12, 13, 14], none)
  expect read("4 rows from 14 to 10") == :rows([14, 13, 12, 10], none)
}

test "pieces and joins" {
  expect read("piece left front: flat, single")
    == :piece(Heading { name: "left front", is_flat: true, is_pair: false, is_downward: false })
  expect read("piece sleeve: round, pair, down")
    == :piece(Heading { name: "sleeve", is_flat: false, is_pair: true, is_downward: true })
  expect read("match top to row 9 of back of coat")
    == :link(Link { row: :top, relation: :beside, other: "back of coat", other_row: :numbered(9) })
  expect read("above body")
    == :link(Link { row: :bottom, relation: :above, other: "body", other_row: :top })
  expect read("below yoke")
    == :link(Link { row: :top, relation: :below, other: "yoke", other_row: :bottom })
}

test "a name is kept whole, whatever words are in it" {
  expect read("ball 2 g moss green #8a9a5b")
    == :ball(2, Color { name: "moss green", given_shade: colors.rgb(0x8a, 0x9a, 0x5b) })
  expect read("match top to bottom of cuff to elbow")
    == :link(Link { row: :top, relation: :beside, other: "cuff to elbow", other_row: :bottom })
  expect read("piece flat pair: round, single")
    == :piece(Heading { name: "flat pair", is_flat: false, is_pair: false, is_downward: false })
}

test "a piece has to say whether it's a pair, whatever its name" {
  name = each("sleeve", "upper SLEEVES", "oversleeve cuff", "arm", "pair of fronts", "yoke: single")
  expect complaint("piece {name}: {each("flat", "round", "flat, down", "flat # pair")}")
    == "say whether \"{name}\" is a pair or single"
}

test "mistakes are explained" {
  expect complaint("bal 5 g red") == `a line can't begin with "bal"`
  expect complaint(each("ball 5 oz red", "ball 5 g"))
    == "expected a line like: ball 35.5 g moss green"
  expect complaint("ball {each("0", "-1", "1.005", "10001", "1,5")} g red")
    .contains("isn't a weight")
  expect complaint("rows 1,200") == `"1,200" isn't a whole number from 1 to 10000`
  expect complaint("margin 100%") == `"100" isn't a whole number from 0 to 99`
  expect complaint("stripes 4 to 2 rows") == `"2" isn't a whole number from 4 to 10000`
  expect complaint("1 rows from 4 to 8") == `"1" isn't a whole number from 2 to 10000`
  expect complaint("piece body:") == "say flat or round"
  expect complaint("piece body: flat round") == "a piece can't be both flat and round"
  expect complaint("piece body: flat, pair, single") == "a piece can't be both pair and single"
  expect complaint("piece body: flat, twice")
    == `"twice" isn't flat, round, pair, single, up or down`
  expect complaint("piece Sleeves: flat") == `say whether "Sleeves" is a pair or single`
  expect complaint("match of to top") == "expected a line like: match top to row 96 of back"
  expect complaint("ball 5 g \u{1b}[31m") == "the line has a control character in it"
}

test "no line makes the reader panic" (words: List<Text>) { _ = complaint(words.join(" ")) }

test "a name that has a weight or a percentage in it is kept as it was typed" {
  expect read("ball 50g 100% wool") == :ball(50, Color { name: "100% wool" })
  expect read("above panel 4g")
    == :link(Link { row: :bottom, relation: :above, other: "panel 4g", other_row: :top })
}

test "a name is the same in every kind of line, even if its words look like amounts" (
  words: List<(u8, u8)>,
) {
  endings = ["", "g", "%", ".5g", "ply"]
  name = ["red"] + words.map(((number, pick)) => "{number}{endings[Int(pick) % endings.size]}")
  for typed in [name.join(" "), name.reversed().join(" ")] {
    expect read("ball {each("5 g", "5g")} {typed}") == :ball(5, Color { name: typed })
    expect read("piece {typed}: flat, single") is some(:piece(heading)) and heading.name == typed
    expect read("yarn {typed}: swatch 1 stitch, 1 row, 1g") is some(:yarn(said))
      and said.color == typed
    expect read("row 5 in {typed}") == :rows([5], typed)
    for join in ["above", "below", "match top to top of"] {
      expect read("{join} {typed}") is some(:link(link)) and link.other == typed
    }
  }
}

test "a shade that's malformed or out of place is named" {
  for (color, word) in [
    ("red #12", "#12"),
    ("red #+12345", "#+12345"),
    ("red #écru1", "#écru1"),
    ("red #,", "#"),
    ("#815", "#815"),
    ("#123456", "#123456"),
    ("red #123456 wool", "#123456"),
    ("red #815 #a01020", "#815"),
    ("red #a01020 #815", "#815"),
  ] {
    expect complaint("ball 5 g {color}")
      == "can't take \"{word}\" as a shade: "
        + "expected a line like: ball 35.5 g moss green #8a9a5b. {shade_advice}"
  }
}

test "a name of seven characters isn't taken for a shade" {
  expect read("ball 5 g dark magenta") == :ball(5, Color { name: "dark magenta" })
}

// What a ball band might give after the color's name. `digits` picks from 0-9, a-f and A-F.
data Code { form: CodeForm, length: CodeLength, digits: [u8; 9] }
type CodeForm = plain | marked | attached | misspelled
type CodeLength = Int where 1 <= it <= 9

fn Code.word(self) -> Text {
  hex = "0123456789abcdefABCDEF".char_list()
  digits = @digits[..@length].map(pick => "{hex[Int(pick) % hex.size]}").join("")
  match @form {
    :plain => digits
    :marked => "#{digits}"
    :attached => "no#{digits}"
    :misspelled => "#{digits[1..]}o"
  }
}

fn Code.is_shade(self) -> Bool { @form == :marked and @length == 6 }

test "a ball's words are all in its name but for a six-digit shade, or else it's refused" (
  earlier: Code?,
  digits: [u8; 9],
  has_comma: Bool,
  has_comment: Bool,
) {
  last = Code { form: each(CodeForm.all), length: each(1..=9), digits }
  codes: List<Code> = if earlier is some(code) { [code, last] } else { [last] }
  words = ["red"] + codes.map(code => code.word())
  line = "ball 5 g {words.join(if has_comma { ", " } else { " " })}"
    + if has_comment { " # not #815" } else { "" }

  if codes.all(code => code.form == :plain) {
    expect read(line) == :ball(5, Color { name: words.join(" ") })
  } else if last.is_shade() and earlier?.form is none | some(:plain) {
    expect read(line) is some(:ball(_, color))
      and color.name == words[..words.size - 1].join(" ")
      and color.given_shade?.text() == last.word().lower_ascii()
  } else {
    // If each could be a shade, then the first is out of place.
    refused = codes.first_where(code => code.form != :plain and not code.is_shade()) else codes[0]
    said = complaint(line)
    expect said.contains("\"{refused.word()}\"") and said.ends_with(shade_advice)
  }
}

test "a yarn line gives a color its own swatch" {
  name = each("rust", "pale pink", "red: dark", "swatch")
  description = Description { measure: :swatch(Swatch { stitches: 30, rows: 40, weight: 11.2 }) }
  expect read(
    "yarn {name}{each(": ", " : ", ":")}swatch 30 stitches, 40 rows, {each("11.2 g", "11.2g # a: b")}"
  ) == :yarn(YarnLine { color: name, description })
}

test "a yarn line that can't be read is quoted, so that its color is named" {
  for line in [
    "yarn",
    "yarn rust",
    "yarn rust:",
    "yarn rust swatch 3 stitches 4 rows 1 g",
    "yarn : swatch 3 stitches 4 rows 1 g",
    "yarn rust: 3 stitches 4 rows 1 g",
    "yarn rust: swatch 3 stitches 4 rows",
    "yarn rust: swatch 3 stitches 4 rows 1 oz",
    "yarn rust: swatch 3 stitches 4 rows 1 g or so",
    "yarn rust: swatch 3 stitches 4 rows 1 g 200 m per 100 g",
    "yarn rust: held double",
    "yarn rust: held double 200 m per 100 g",
    "yarn rust: 200 m per 100 g double",
    "yarn rust: 200 m per 100 g held triple",
    "yarn rust: 200 m per 100 g held double held double",
    "yarn rust: 200 m",
    "yarn rust: 200 ft per 100 g",
    "yarn rust: 100 g per 200 m",
    "yarn rust: 200 m per 100 g 220 yd per 100 g",
  ] {
    expect complaint(line) == "in \"{line}\", expected a line like: {yarn_example}"
  }

  expect complaint("yarn rust: swatch 0 stitches 4 rows 1 g")
    == `in "yarn rust: swatch 0 stitches 4 rows 1 g", "0" isn't a whole number from 1 to 10000`
}

test "a shade or a maker's number with a # is refused on a yarn line, and isn't dropped" {
  word = each("#a01020", "#815")
  own = "swatch 3 stitches 4 rows 1 g"
  line = each("yarn red {word}: {own}", "yarn red: {own} {word}")
  expect complaint(line)
    == "in \"{line}\", can't take \"{word}\" as a shade: "
      + "a yarn line names its color without one. {shade_advice}"
}

test "a band is in meters or yards, on a yarn line or at the end of the main swatch's" {
  band = Band { length: each(1, 230, 10_000), unit: each(LengthUnit.all), weight: 25.5 }
  typed = "{band.length}{each(" ", "")}{band.unit.name} per {each("25.5 g", "25.5g")}"
  expect read("yarn 4m pink: {typed}")
    == :yarn(YarnLine { color: "4m pink", description: Description { measure: :band(band) } })
  expect read("swatch 30 stitches, 40 rows, {each("9.6 g", "9.6g")}, {typed}")
    == :swatch(Swatch { stitches: 30, rows: 40, weight: 9.6, band })
}

test "a band's mistakes are explained" {
  start = each("yarn rust:", "swatch 3 stitches 4 rows 1 g")
  length = each("0", "10001", "22.5", "-1")
  expect complaint("{start} {length}m per 50 g")
    .ends_with("\"{length}\" isn't a whole number from 1 to 10000")
  expect complaint("{start} 200 m per 0 g").contains(`"0" isn't a weight`)
  expect complaint(
    "swatch 3 stitches 4 rows 1 g {each("200 m", "200 ft per 50 g", "200 m per 50 g held double", "held double")}"
  ) == "expected a line like: swatch 30 stitches, 40 rows, 9.6 g, 240 m per 100 g"
}

test "either kind of yarn line may end with held double, and a name doesn't count" {
  measure = each("230 yd per 25g", "swatch 30 stitches, 40 rows, 11.2g")
  expect read("yarn pink: {measure}{each(",", "")} held double") is some(:yarn(double))
    and double.description.is_double
  expect read("yarn pink held double: {measure} # held double") is some(:yarn(single))
    and single.color == "pink held double"
    and not single.description.is_double
}

test "any line of rows may end with a color, which is all that follows the first in" {
  rows = each("rows 7 7", "2 rows of 7", "2 rows from 7 to 7")
  color = each("navy", "Pale PINK", "lost in space", "in", "815", "red: dark", "2 rows of 7")
  expect read("{rows}{each("", ",")} in {color}{each("", " # in #815")}") == :rows([7, 7], color)
  expect read("{rows} # in {color}") == :rows([7, 7], none)
}

test "an in needs rows before it and a color after it" {
  expect complaint("{each("rows 7 7", "2 rows of 7")} in{each("", ",", " # navy")}")
    == "expected a line like: 12 rows of 48 in moss green"
  expect complaint("rows{each("", " in navy")}") == "expected a line like: rows 48 48 50"
  expect complaint("2 rows in navy")
    == "expected a line like: 12 rows of 48, or 90 rows from 48 to 72"
}

test "a shade is refused after in, and the color is named" {
  word = each("#000080", "#815", "navy#000080")
  color = each("{word}", "dark blue {word}", "{word} wool")
  expect complaint("2 rows of 7 in {color}")
    == "can't take \"{word}\" as a shade: "
      + "rows name their color without one, and these are in \"{color}\". {shade_advice}"
}

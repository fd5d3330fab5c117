// Reads one line of a project file. README.md describes the format.
import colors
import unicode
import ./garment { Relation }
import ./project { Color, Heights }
import ./yarn {
  Band, Count, CountOrZero, Description, Grams, LengthUnit, Measure, Percent, Swatch, Weight,
  largest_number,
}

pub type Statement =
  | swatch(Swatch)
  | margin(Percent)
  | tail(CountOrZero)
  | carry(CountOrZero)
  | stripes(Heights)
  | ball(weight: Weight, color: Color)
  | yarn(YarnLine)
  | piece(Heading)
  | rows(stitches: List<Count>, color: Text?)
  | link(Link)

pub data YarnLine { color: Text, description: Description }

pub data Heading { name: Text, is_flat: Bool, is_pair: Bool, is_downward: Bool }

// A join as it's written, before its names and numbers have been looked up.
pub data Link { row: RowName, relation: Relation, other: Text, other_row: RowName }
pub type RowName = top | bottom | numbered(Int)

pub data Mistake { message: Text }

fn expected(example: Str) -> Mistake { Mistake { message: "expected a line like: {example}" } }

pub fn refused_shade(word: Str, reason: Str) -> Mistake {
  Mistake {
    message: "can't take \"{word}\" as a shade: {reason}. "
      + "A shade has six digits, and a maker's number is written without the #",
  }
}

// Returns none for a blank line or a comment.
pub fn read(line: Str) -> Statement? {
  if line.chars.any(c => c != '\t' and c.is_unsafe_to_print()) {
    fail Mistake { message: "the line has a control character in it" }
  }

  words = split_words(line)
  keyword = try words.first()
  rest = words[1..]
  match keyword {
    "swatch" => :swatch(read_main_swatch(rest))
    "margin" => :margin(read_margin(rest))
    "tail" => {
      [length, "stitches" | "stitch"] = rest else fail expected("tail 12 stitches")
      :tail(read_number(length, 0, largest_number))
    }
    "carry" => {
      [rows, "rows" | "row"] = rest else fail expected("carry 8 rows")
      :carry(read_number(rows, 0, largest_number))
    }
    "stripes" => :stripes(read_heights(rest))
    "ball" => {
      [weight, "g", _, ..] = rest else fail expected("ball 35.5 g moss green")
      :ball(read_weight(weight), read_color(rest[2..]))
    }
    "yarn" => {
      // Quoting the line names its color, even if there's no telling where the name ends.
      said = read_yarn(rest) catch mistake {
        fail Mistake { message: "in \"{words.join(" ")}\", {mistake.message}" }
      }

      :yarn(said)
    }
    "piece" => :piece(read_heading(rest))
    "rows" | "row" => read_rows(words)
    "match" => :link(read_match(rest))
    "above" =>
      :link(Link { row: :bottom, relation: :above, other: rest.join(" "), other_row: :top })
    "below" =>
      :link(Link { row: :top, relation: :below, other: rest.join(" "), other_row: :bottom })
    else => {
      if not keyword[0].is_digit() {
        fail Mistake { message: "a line can't begin with \"{keyword}\"" }
      }

      read_rows(words)
    }
  }
}

// Drops any comment, and a comma at the end of a word. "50g" and "10%" each become two words where
// an amount belongs, and stay whole in a name.
fn split_words(line: Str) -> List<Str> {
  var words = List<Str>()
  for written in unicode.words(line) {
    if written == "#" or (words.is_empty() and written.starts_with("#")) { break }
    word = written.trim_suffix(",")
    if word.is_empty() { continue }
    if words is ["ball" | "margin"] | ["swatch", ..] {
      words.append(split_unit(word, ["g", "%"]))
    } else {
      words.push(word)
    }
  }

  words
}

// Parts a number from one of these units, and leaves any other word whole.
fn split_unit(word: Str, units: [Str]) -> List<Str> {
  for unit in units {
    if word.strip_suffix(unit) is some(number) and number.to_float() is not none {
      return [number, word[number.size..]]
    }
  }

  [word]
}

fn read_number(word: Str, low: Int, high: Int) -> Int {
  claim if succeeds { low <= result <= high and word.to_int() == result }
  claim if fails {
    not (word.to_int() is some(number) and low <= number <= high)
  }

  if word.to_int() is some(number) and low <= number <= high { return number }
  fail Mistake { message: "\"{word}\" isn't a whole number from {low} to {high}" }
}

fn read_count(word: Str) -> Count { read_number(word, 1, largest_number) }

fn read_weight(word: Str) -> Weight {
  claim if succeeds { Grams.read(word) == result }

  if Grams.read(word) is some(grams) and Weight.of(grams) is some(weight) { return weight }
  fail Mistake {
    message: "\"{word}\" isn't a weight from 0.01 to {largest_number} g, with at most two decimals",
  }
}

fn read_color(words: [Str]) -> Color {
  // Every word is in the name, except a last one that's # and six hex digits.
  claim if succeeds {
    result.name == words.join(" ")
      or (words.last() is some(last)
        and is_six_digit_code(last)
        and result.name == words[..words.size - 1].join(" "))
  }

  at = words.find_where(word => word.has('#')) else return Color { name: words.join(" ") }
  if at > 0 and at == words.size - 1 and read_shade(words[at]) is some(given_shade) {
    return Color { name: words[..at].join(" "), given_shade }
  }

  // If each word with a # could be a shade, then the first is out of place.
  refused = words.first_where(word => word.has('#') and read_shade(word) is none) else words[at]
  fail refused_shade(refused, expected("ball 35.5 g moss green #8a9a5b").message)
}

// CSS also allows three, four or eight digits, but those could be a maker's number for the color.
fn read_shade(word: Str) -> colors.Color? {
  if word.starts_with("#") and word.size == "#8a9a5b".size { colors.parse(word) } else { none }
}

spec fn is_six_digit_code(word: Str) -> Bool {
  word.size == 7
    and word[0] == '#'
    and every at in 1..7 { word[at] is '0'..='9' | 'a'..='f' | 'A'..='F' }
}

fn read_main_swatch(words: [Str]) -> Swatch {
  [_, _, _, _, _, "g", _, ..] = words else return read_swatch(words)
  swatch = read_swatch(words[..6])
  band =
    read_band(words[6..]) else fail expected("swatch 30 stitches, 40 rows, 9.6 g, 240 m per 100 g")
  Swatch { ..swatch, band }
}

// Returns none if the words don't have the form of a band.
fn read_band(words: [Str]) -> Band? {
  [length, unit, "per", weight, "g"] =
    words.flat_map(word => split_unit(word, ["m", "yd"])) else return none
  Band {
    unit: try LengthUnit.from_name(unit),
    length: read_count(length),
    weight: read_weight(weight),
  }
}

fn read_swatch(words: [Str]) -> Swatch {
  [stitches, "stitches" | "stitch", rows, "rows" | "row", weight, "g"] =
    words else fail expected("swatch 30 stitches, 40 rows, 9.6 g")
  Swatch { stitches: read_count(stitches), rows: read_count(rows), weight: read_weight(weight) }
}

fn read_yarn(words: [Str]) -> YarnLine {
  if words.first_where(word => word.has('#')) is some(word) {
    fail refused_shade(word.trim_suffix(":"), "a yarn line names its color without one")
  }

  (name, some(said)) = words.join(" ").cut_last(':') else fail expected(yarn_example)
  if name.is_blank() { fail expected(yarn_example) }

  amounts = said.words().list().flat_map(word => split_unit(word, ["g"]))
  is_double = amounts.last_items(2) is ["held", "double"]
  measure = read_measure(if is_double { amounts[..amounts.size - 2] } else { amounts[..] })
  YarnLine { color: name.trim(), description: Description { measure, is_double } }
}

const yarn_example = "yarn moss green: 225 m per 100 g, "
  + "or yarn moss green: swatch 30 stitches, 40 rows, 11.2 g. Either may end with held double"

fn read_measure(words: [Str]) -> Measure {
  if read_band(words) is some(band) { return :band(band) }
  ["swatch", _, "stitches" | "stitch", _, "rows" | "row", _, "g"] =
    words else fail expected(yarn_example)
  :swatch(read_swatch(words[1..]))
}

fn read_margin(words: [Str]) -> Percent {
  [percent, "%"] = words else fail expected("margin 10%")
  read_number(percent, 0, 99)
}

fn read_heights(words: [Str]) -> Heights {
  [from, "to", to, "rows" | "row"] = words else fail expected("stripes 2 to 8 rows")
  shortest = read_count(from)
  Heights { shortest, tallest: read_number(to, shortest, largest_number) }
}

fn read_heading(words: [Str]) -> Heading {
  // A piece is only knitted once, or twice, if its line says so after the name.
  claim if succeeds {
    words.join(" ").cut_last(':').1 is some(traits)
      and traits.words().list().has(if result.is_pair { "pair" } else { "single" })
  }

  (written, some(traits)) =
    words.join(" ").cut_last(':') else fail expected("piece sleeve: flat, pair")
  name = written.trim()
  if name.is_empty() { fail expected("piece sleeve: flat, pair") }

  said = traits.words().list()
  for word in said {
    if word is not ("flat" | "round" | "pair" | "single" | "down" | "up") {
      fail Mistake { message: "\"{word}\" isn't flat, round, pair, single, up or down" }
    }
  }

  is_flat = choose(said, "flat", "round") else fail Mistake { message: "say flat or round" }
  is_pair = choose(said, "pair", "single")
    else fail Mistake { message: "say whether \"{name}\" is a pair or single" }
  is_downward = choose(said, "down", "up") else false
  Heading { name, is_flat, is_pair, is_downward }
}

// Returns none if neither word was said.
fn choose(said: [Str], yes: Str, no: Str) -> Bool? {
  match (said.has(yes), said.has(no)) {
    (true, true) => fail Mistake { message: "a piece can't be both {yes} and {no}" }
    (false, false) => none
    (is_yes, _) => is_yes
  }
}

fn read_rows(words: [Str]) -> Statement {
  // An "in" is never passed over, and the color is all that follows the first.
  claim if succeeds {
    result is :rows(_, color) and color == words.find("in").map(at => words[at + 1..].join(" "))
  }

  at = words.find("in") else return :rows(read_stitches(words), none)
  name = words[at + 1..]
  color = name.join(" ")
  if name.is_empty() { fail expected("12 rows of 48 in moss green") }
  if name.first_where(word => word.has('#')) is some(word) {
    fail refused_shade(word, "rows name their color without one, and these are in \"{color}\"")
  }

  :rows(read_stitches(words[..at]), color)
}

fn read_stitches(words: [Str]) -> List<Count> {
  match words {
    ["rows" | "row"] => fail expected("rows 48 48 50")
    ["rows" | "row", ..] => words[1..].map(word => read_count(word))
    [rows, "rows" | "row", "of", stitches] => List.filled(read_count(rows), read_count(stitches))
    [rows, "rows", "from", first, "to", last] => {
      shaped_rows(read_number(rows, 2, largest_number), read_count(first), read_count(last))
    }
    else => fail expected("12 rows of 48, or 90 rows from 48 to 72")
  }
}

// Spreads the shaping evenly, and rounds each count up so as not to understate the yarn.
fn shaped_rows(rows: Count, first: Count, last: Count) -> List<Count> {
  require rows >= 2
  claim result.size == rows and result[0] == first and result[rows - 1] == last

  // No count is below the straight line from the first to the last, or a whole stitch above it.
  claim every row, count in result {
    0 <= count * (rows - 1) - (first * (rows - 1 - row) + last * row) < rows - 1
  }

  List.filled_by(rows, row => first + ((last - first) * row).ceil_div(rows - 1))
}

fn read_match(words: [Str]) -> Link {
  if words.find("to") is some(to)
      and words.find("of") is some(of)
      and to < of
      and read_row_name(words[..to]) is some(row)
      and read_row_name(words[to + 1..of]) is some(other_row) {
    return Link { row, relation: :beside, other: words[of + 1..].join(" "), other_row }
  }

  fail expected("match top to row 96 of back")
}

fn read_row_name(words: [Str]) -> RowName? {
  match words {
    ["top"] => :top
    ["bottom"] => :bottom
    ["row", number] => :numbered(try number.to_int())
    else => none
  }
}

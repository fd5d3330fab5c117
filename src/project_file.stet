// Puts the lines of a project file together into a project.
part proofs/project_file

import ./garment { Garment, Join, Piece, Placed }
import ./meaning { WrittenPiece }
import ./project { Color, Preferences, Project }
import ./spelling
import ./statement { Heading, Link, Mistake, RowName, Statement, YarnLine }
import ./yarn { Ball, Count, Swatch, Yarn }

// `line` is none if the fault is something that the file lacks.
pub data FileError { line: Int?, message: Text }

pub fn read(text: Str) -> Project {
  spec lines = text.trim_prefix("\u{feff}").lines()

  // A line that can't be read is never passed over, and the project is what the lines say.
  claim if succeeds {
    every line in lines { statement.read(line) succeeds }
  }

  claim if succeeds { meaning.is_as_written(result, statements(lines)) }

  // A yarn that's surely a slip is never planned with.
  claim if succeeds {
    every own in result.yarns { meaning.is_believable(own.stitch, result.swatch) }
  }

  // A name has no say in what a stitch weighs, so no ball's name says that it's held double.
  claim if succeeds {
    every ball in result.balls { not meaning.says_held_double(result.colors[ball.color].name) }
  }

  // Sleeves that aren't written as a pair match too.
  claim if succeeds { meaning.sleeves_are_level(result.garment.pieces) }

  var draft = Draft {}
  for index, line in text.trim_prefix("\u{feff}").lines() {
    invariant draft.said == statements(lines[..index]) and draft.is_faithful()
    invariant every done in lines[..index] { statement.read(done) succeeds }

    number = index + 1
    {
      if statement.read(line) is some(said) { draft.add(said, number) }
    } catch mistake {
      fail FileError { line: number, message: mistake.message }
    }
  }

  swatch = draft.swatch else fail FileError { line: none, message: "there's no swatch" }
  if draft.balls.is_empty() {
    fail FileError { line: none, message: "there's no ball of yarn" }
  }

  yarns = assign_yarns(draft.yarns, draft.colors, swatch)
  garment = assemble(draft.pieces, draft.colors)
  if find_odd_sleeve(garment.pieces) is some(at) {
    fail FileError {
      line: draft.pieces[at].line,
      message: "no other sleeve begins and ends level with \"{garment.pieces[at].piece.name}\", "
        + "so they wouldn't match. Write both sleeves as one pair",
    }
  }

  Project {
    swatch,
    preferences: draft.preferences,
    colors: draft.colors,
    yarns,
    balls: draft.balls,
    garment,
  }
}

spec fn statements(lines: [Str]) -> [Statement] { lines.filter_map(line => said_on(line)) }

// Only claims call this.
fn said_on(line: Str) -> Statement? {
  statement.read(line) catch _ { none }
}

type Draft {
  said: ProofOnly<List<Statement>> = proof_only([]),
  swatch: Swatch? = none,
  preferences: Preferences = Preferences {},
  settings_given: Set<Text> = Set(),
  colors: List<Color> = [],
  balls: List<Ball> = [],
  yarns: List<DraftYarn> = [],
  pieces: List<DraftPiece> = [],
}

type DraftYarn { line: Int, said: YarnLine }

type DraftPiece {
  line: Int,
  heading: Heading,
  stitches: List<Count> = [],
  row_lines: List<DraftRows> = [],
  link: DraftLink? = none,
}

type DraftRows { line: Int, rows: Size, color: Text? }
type DraftLink { line: Int, link: Link }

fn Draft.add(edit self, said: Statement, line: Int) {
  proved require @is_faithful()
  claim if succeeds { @said == old @said + [said] and @is_faithful() }

  @said = proof_only(@said + [said])
  match said {
    :swatch(swatch) => {
      @give_once("swatch")
      @swatch = swatch
    }
    :margin(margin) => {
      @give_once("margin")
      @preferences.margin = margin
    }
    :tail(tail) => {
      @give_once("tail")
      @preferences.tail = tail
    }
    :carry(carry) => {
      @give_once("carry")
      @preferences.carry = carry
    }
    :stripes(heights) => {
      @give_once("stripes")
      @preferences.heights = heights
    }
    :ball(weight, written) => {
      check_strands(written.name)
      color = @find_or_add_color(written)
      @balls.push(Ball { color, weight })
    }
    :yarn(written) => @yarns.push(DraftYarn { line, said: written })
    :piece(heading) => {
      if @pieces.any(piece => spelling.is_same(piece.heading.name, heading.name)) {
        fail Mistake { message: "there's already a piece named \"{heading.name}\"" }
      }

      @pieces.push(DraftPiece { line, heading })
    }
    :rows(stitches, color) => {
      edit piece = @pieces.last() else fail Mistake { message: "rows have to follow a piece line" }
      piece.stitches.extend(stitches)
      piece.row_lines.push(DraftRows { line, rows: stitches.size, color })
    }
    :link(link) => {
      edit piece = @pieces.last() else fail Mistake { message: "a join has to follow a piece line" }
      if piece.link is not none { fail Mistake { message: "this piece already has its join" } }
      piece.link = DraftLink { line, link }
    }
  }
}

fn Draft.give_once(edit self, setting: Str) {
  if not @settings_given.add(setting) {
    fail Mistake { message: "there's already a {setting} line" }
  }
}

fn Draft.find_or_add_color(edit self, color: Color) -> Size {
  at = @colors.find_where(known => spelling.is_same(known.name, color.name)) else {
    check_new_name(@colors, color.name)
    @colors.push(color)
    return @colors.size - 1
  }

  if color.given_shade is some(shade) {
    edit known = @colors[at]
    if known.given_shade is some(earlier) and earlier != shade {
      fail statement.refused_shade(
        shade.text(),
        "\"{known.name}\" already has another shade, so give this one its own name",
      )
    }

    known.given_shade = shade
  }

  at
}

// Guessing would be wrong either way: one color taken for two could be its own neighbor, and two
// taken for one would spoil the match between the sleeves.
fn check_new_name(colors: [Color], name: Str) {
  bare = spelling.bare(name)
  if colors.first_where(known => spelling.bare(known.name) == bare) is some(known) {
    fail Mistake {
      message: "\"{name}\" differs from \"{known.name}\" only by a space, a hyphen or a hidden character. "
        + "Type one color the same way each time, and give two colors clearly different names",
    }
  }
}

// The rows would tell the knitter to hold it double, and only a yarn line can make it weigh double.
fn check_strands(name: Str) {
  if spelling.says_held_double(name) {
    fail Mistake {
      message: "\"held double\" belongs on a yarn line, and not in the name \"{name}\". "
        + "Take it out, and write a line like: yarn moss green: 225 m per 100 g, held double",
    }
  }
}

// A yarn line may come before its balls or the swatch, so this waits until all have been read.
fn assign_yarns(drafts: [DraftYarn], colors: [Color], swatch: Swatch) -> List<Yarn> {
  proved require meaning.are_distinct(colors)
  claim if succeeds { meaning.has_yarns(result, colors, swatch, lines_of(drafts)) }
  claim if succeeds {
    every own in result { meaning.is_believable(own.stitch, swatch) }
  }

  var yarns = List.filled(colors.size, Yarn { stitch: swatch.stitch() })
  for done, draft in drafts {
    invariant meaning.has_yarns(yarns, colors, swatch, lines_of(drafts)[..done])

    YarnLine { color, description } = draft.said
    at = find_color(colors, color, draft.line)
    if yarns[at].description is not none {
      fail FileError { line: draft.line, message: "there's already a yarn line for \"{color}\"" }
    }

    yarns[at] = Yarn.described(description, swatch) catch bad {
      fail FileError { line: draft.line, message: "check the yarn for \"{color}\": {bad.reason}" }
    }
  }

  yarns
}

fn find_color(colors: [Color], name: Str, line: Int) -> Size {
  colors.find_where(known => spelling.is_same(known.name, name))
    else fail FileError { line, message: "no ball has the color \"{name}\"" }
}

// Each piece is joined to just one earlier piece, so no two joins can contradict each other.
fn assemble(drafts: [DraftPiece], colors: [Color]) -> Garment {
  claim if succeeds {
    result.pieces.size == drafts.size and are_assembled(result.pieces, drafts, colors)
  }

  first = drafts.first() else fail FileError { line: none, message: "there's no piece to knit" }
  if first.link is some(written) {
    fail FileError { line: written.line, message: "the first piece has no earlier piece to join" }
  }

  var garment = Garment(first.finish(colors))
  for at, draft in drafts[1..] {
    invariant garment.pieces.size == at + 1 and are_assembled(garment.pieces, drafts, colors)

    piece = draft.finish(colors)
    written = draft.link else fail FileError {
      line: draft.line,
      message: "say where \"{piece.name}\" joins an earlier piece, with match, above or below",
    }

    join = resolve(written.link, piece, garment) catch mistake {
      fail FileError { line: written.line, message: mistake.message }
    }

    garment.add(piece, join)
  }

  garment
}

fn DraftPiece.finish(self, colors: [Color]) -> Piece {
  Heading { name, is_flat, is_pair, is_downward } = @heading
  if @stitches.is_empty() {
    fail FileError { line: @line, message: "\"{name}\" has no rows" }
  }

  asked = find_row_colors(@row_lines, colors)
  Piece { name, stitches: @stitches, colors: asked, is_flat, is_pair, is_downward }
}

fn find_row_colors(row_lines: [DraftRows], colors: [Color]) -> List<Size?> {
  claim if succeeds {
    meaning.are_as_named(result, colors, names_by_row(row_lines))
  }

  var asked = List<Size?>()
  for done, written in row_lines {
    invariant meaning.are_as_named(asked, colors, names_by_row(row_lines[..done]))

    asked.grow_by(written.rows, written.color.map(name => find_color(colors, name, written.line)))
  }

  asked
}

fn resolve(link: Link, piece: Piece, garment: Garment) -> Join {
  other = garment.pieces.find_where(placed => spelling.is_same(placed.piece.name, link.other))
    else fail Mistake { message: "no earlier piece is named \"{link.other}\"" }
  row = find_row(piece, link.row)
  other_row = find_row(garment.pieces[other].piece, link.other_row)
  Join { row, relation: link.relation, other, other_row }
}

fn find_row(piece: Piece, name: RowName) -> Size {
  match name {
    :top => piece.top_row()
    :bottom => piece.bottom_row()
    :numbered(number) if 1 <= number <= piece.rows() => number - 1
    :numbered(number) => fail Mistake {
      message: "\"{piece.name}\" has rows 1 to {piece.rows()}, so it has no row {number}",
    }
  }
}

// A single sleeve that no other is level with. A garment may have just one, though.
fn find_odd_sleeve(pieces: [Placed]) -> Size? {
  claim if result is none { meaning.sleeves_are_level(pieces) }

  if pieces.count(placed => is_single_sleeve(placed.piece)) < 2 { return none }
  for at, placed in pieces {
    if is_single_sleeve(placed.piece) and find_twin(pieces, at) is none { return at }
  }

  none
}

fn find_twin(pieces: [Placed], at: Size) -> Size? {
  require at < pieces.size
  claim if result is not none { meaning.has_twin(pieces, at) }

  for twin, other in pieces {
    is_level = other.bottom == pieces[at].bottom and other.piece.rows() == pieces[at].piece.rows()
    if twin != at and is_level and is_single_sleeve(other.piece) { return twin }
  }

  none
}

fn is_single_sleeve(piece: Piece) -> Bool {
  not piece.is_pair and spelling.names_a_sleeve(piece.name)
}

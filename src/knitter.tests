// A model knitter follows the printed instructions. They know only what they wrote in the project
// file and what was printed, and have a scale and none of the program's code.
import ./written { Written, WrittenPiece, in_grams }

data Line { number: Int, stitches: Int, color: Text, ball: Int, before: Text, after: Text }

// Yarn that's attached to the work.
data Strand { ball: Int, last_row: Int, due_row: Int }

// Knits the garment, and expects every rule in NOTES.md to hold.
pub fn knit(written: Written, instructions: Str) {
  var sections = instructions.split_text("\n\n").list()
  if written.has_yarn_lines() { check_weights(written, sections.remove(1)) }
  stripes = read_stripes(written, sections[0])
  expect stripes.size == written.height()

  var taken = List.filled(written.balls.size, 0), next_section = 2
  for at, piece in written.pieces {
    bottom = written.bottoms()[at]
    for nth in 1..=piece.copies() {
      section = sections[next_section]
      next_section += 1
      expect section.lines()[0] == heading(piece, at, nth)
      lines = read_rows(section)
      expect lines.map(line => line.stitches) == piece.stitches()
      for row, asked in written.asked_of(piece) {
        expect asked is none or asked == lines[row].color
      }

      follow(written, lines, piece.is_flat, edit taken)

      as_worn = if piece.is_downward { lines.reversed() } else { lines }
      for rise, line in as_worn { expect line.color == stripes[bottom + rise] }
    }
  }

  expect next_section == sections.size
  weigh_leftovers(written, sections[1], taken)
}

fn number(word: Str) -> Int { word.to_int() else panic("expected a number") }

// The cells that aren't empty in each line of a section, below its two lines of headings.
fn cells(section: Str) -> List<List<Str>> {
  section.lines()[2..].map(line => {
    line.split_text("  ").map(cell => cell.trim()).filter(cell => not cell.is_empty())
  })
}

// The color at each height.
fn read_stripes(written: Written, section: Str) -> List<Str> {
  stripes = cells(section)
  asked = written.asked_by_height()
  var bottom = 0
  for at, stripe in stripes {
    rows = number(stripe[1])
    is_all_asked_for = asked[bottom..bottom + rows].all(colors => colors.has(stripe[2]))
    expect number(stripe[0]) == at + 1 and rows >= 1
    expect rows <= written.tallest() or is_all_asked_for
    if stripes.get(at + 1) is some(next) {
      expect (rows >= written.shortest() or is_all_asked_for) and stripe[2] != next[2]
    }

    bottom += rows
  }

  stripes.flat_map(stripe => List.filled(number(stripe[1]), stripe[2]))
}

// Every color is listed, in the order of their first balls.
fn check_weights(written: Written, section: Str) {
  expect section.lines()[0] == "Weight of 1000 stitches"
  var expected = List<Text>()
  for at, ball in written.balls {
    yarn = written.yarn_of(ball.hue)
    source = match yarn?.amount {
      none => "main swatch"
      some(:knitted(_, _)) => "own swatch"
      some(:wound(_)) => "band"
    }

    held = if yarn?.is_double == true { ", held double" } else { "" }
    weight = in_grams(written.stitch_of(ball.hue).weigh(1000))
    expected.push_unique("{written.color_of(at)}|{weight}|{source}{held}")
  }

  expect cells(section).map(line => line.join("|")) == expected
}

fn heading(piece: WrittenPiece, at: Int, nth: Int) -> Text {
  [
    "Knit part {at}",
    if piece.is_pair { " {nth} of 2" } else { "" },
    if piece.is_downward { ": top down" } else { ": bottom up" },
    if piece.is_flat {
      ", flat, with odd rows starting at the right edge"
    } else {
      ", in the round"
    },
  ].join("")
}

fn read_rows(section: Str) -> List<Line> {
  cells(section).map(row => {
    notes = row[4..]
    split = notes.find_where(note => note == "cut" or note.starts_with("carry")) else notes.size
    Line {
      number: number(row[0]),
      stitches: number(row[1]),
      color: row[2],
      ball: number(row[3]) - 1,
      before: notes[..split].join(" "),
      after: notes[split..].join(" "),
    }
  })
}

// Knits one piece, and adds the stitches' worth that it takes from each ball to `taken`.
fn follow(written: Written, lines: [Line], is_flat: Bool, edit taken: [Int]) {
  var strands = List<Strand>(), left_at = Map<Text, Text>()
  var edge = if is_flat { " at right edge" } else { "" }
  for at, line in lines {
    expect line.number == at + 1
    expect written.color_of(line.ball) == line.color
    if left_at.get(line.color) is some(waiting_at) { expect waiting_at == edge }

    is_double = written.yarn_of(written.balls[line.ball].hue)?.is_double == true
    if line.before == "{if is_double { "join double" } else { "join" }}{edge}" {
      expect not strands.any(strand => strand.ball == line.ball)
      taken[line.ball] += written.tail()
    } else {
      found =
        strands.find_where(strand => strand.ball == line.ball) else panic("no yarn is attached")
      strand = strands.remove(found)
      passed = line.number - strand.last_row - 1
      expect strand.due_row == line.number and passed <= written.carry()
      expect line.before == if passed == 0 { "" } else { "pick up{edge}" }
      taken[line.ball] += passed
    }

    if at == 0 { taken[line.ball] += line.stitches }
    taken[line.ball] += line.stitches
    if at == lines.size - 1 { taken[line.ball] += line.stitches }
    if is_flat {
      edge = if edge == " at right edge" { " at left edge" } else { " at right edge" }
    }

    left_at[line.color] = edge

    if line.after == "cut" {
      taken[line.ball] += written.tail()
    } else {
      due_row = if line.after == "" {
        line.number + 1
      } else {
        number(line.after.words().list()[4])
      }

      expect line.after == "" or line.after == "carry up to row {due_row}{edge}"
      strands.push(Strand { ball: line.ball, last_row: line.number, due_row })
    }
  }

  expect strands.is_empty()
}

// The scale reads to 0.01 g, and any part of that counts as used.
fn weigh_leftovers(written: Written, section: Str, taken: [Int]) {
  expect section.lines()[0] == "Yarn, with at least {written.margin()}% of each ball to spare"
  lines = cells(section)
  expect lines.size == written.balls.size
  for at, ball in written.balls {
    used = written.stitch_of(ball.hue).weigh(taken[at])
    left = ball.weight - used
    expect left * 100 >= ball.weight * written.margin()
    expect lines[at].join("|")
      == "{at + 1}|{written.color_of(at)}|{in_grams(ball.weight)}|{in_grams(used)}|{in_grams(left)}"
  }
}

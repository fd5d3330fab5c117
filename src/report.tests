// A model knitter follows the printed instructions, with a scale and none of the program's helpers.
import ./project { Project }
import ./samples { Sample }
import ./search

data Line { number: Int, stitches: Int, color: Text, ball: Int, before: Text, after: Text }

// Yarn that's attached to the work.
data Strand { ball: Int, last_row: Int, due_row: Int }

fn number(word: Str) -> Int { word.to_int() else panic("expected a number") }

// The words of each line of a section, below its two lines of headings.
fn cells(section: Str) -> List<List<Str>> { section.lines()[2..].map(line => line.words().list()) }

fn read_rows(section: Str) -> List<Line> {
  cells(section).map(words => {
    notes = words[4..]
    split = notes.find_where(word => word == "cut" or word == "carry") else notes.size
    Line {
      number: number(words[0]),
      stitches: number(words[1]),
      color: words[2],
      ball: number(words[3]) - 1,
      before: notes[..split].join(" "),
      after: notes[split..].join(" "),
    }
  })
}

// Knits one piece, and adds the stitches' worth that it takes from each ball to `taken`.
fn follow(project: Project, lines: [Line], is_flat: Bool, edit taken: [Int]) {
  var strands = List<Strand>(), left_at = Map<Text, Text>()
  var edge = if is_flat { " at right edge" } else { "" }
  for at, line in lines {
    expect line.number == at + 1
    expect project.colors[project.balls[line.ball].color].name == line.color
    if left_at.get(line.color) is some(waiting_at) { expect waiting_at == edge }

    if line.before == "join{edge}" {
      expect not strands.any(strand => strand.ball == line.ball)
      taken[line.ball] += project.preferences.tail
    } else {
      found =
        strands.find_where(strand => strand.ball == line.ball) else panic("no yarn is attached")
      strand = strands.remove(found)
      passed = line.number - strand.last_row - 1
      expect strand.due_row == line.number and passed <= project.preferences.carry
      expect line.before == if passed == 0 { "" } else { "pick up{edge}" }
      taken[line.ball] += passed
    }

    if at == 0 { taken[line.ball] += line.stitches }
    taken[line.ball] += line.stitches
    if at == lines.size - 1 { taken[line.ball] += line.stitches }
    if is_flat {
      edge = if edge == " at right edge" { " at left edge" } else { " at right edge" }
    }

    left_at[line.color] = edge

    if line.after == "cut" {
      taken[line.ball] += project.preferences.tail
    } else {
      due_row = if line.after == "" {
        line.number + 1
      } else {
        number(line.after.words().list()[4])
      }

      expect line.after == "" or line.after == "carry up to row {due_row}{edge}"
      strands.push(Strand { ball: line.ball, last_row: line.number, due_row })
    }
  }

  expect strands.is_empty()
}

test "a knitter who follows the instructions gets the stripes, and has what they say left" (
  sample: Sample,
  seed: u8,
) {
  project = sample.project()
  plan = search.design(project, seed, effort: 10) catch _ { return }
  text = write(plan)
  sections = text.split_text("\n\n").list()
  stripes = cells(sections[0]).flat_map(words => List.filled(number(words[1]), words[2]))

  var taken = List.filled(project.balls.size, 0), next_section = 2
  for at, placed in project.garment.pieces {
    piece = placed.piece
    for _ in 0..if piece.is_pair { 2 } else { 1 } {
      lines = read_rows(sections[next_section])
      next_section += 1
      expect lines.map(line => line.stitches) == piece.stitches
      follow(project, lines, piece.is_flat, edit taken)

      as_worn = if piece.is_downward { lines.reversed() } else { lines }
      bottom = sample.bottoms()[at]
      for rise, line in as_worn { expect line.color == stripes[bottom + rise] }
    }
  }

  expect next_section == sections.size
  for at, words in cells(sections[1]) {
    weight = project.balls[at].weight.units
    used = number(words[4].replace(".", ""))
    left = number(words[6].replace(".", ""))
    expect used == taken[at] and left == weight - used
    expect left * 100 >= weight * project.preferences.margin
  }
}

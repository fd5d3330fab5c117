import ./knitter
import ./planner
import ./project_file
import ./samples { Asks, Sample }
import ./written { Hue, Hundredths, Number, Written, WrittenBall, WrittenPiece, Yarns }

fn instructions(written: Written, seed: Int) -> Text {
  project = project_file.read(written.text()) catch e { panic("it was refused: {e.message}") }
  write(planner.design(project, seed, effort: 10))
}

test "a knitter who follows the instructions gets the stripes, and has what they say left" (
  sample: Sample,
  yarns: Yarns,
  seed: u8,
) {
  written = Written { ..sample.written(), yarns: if each(false, true) { yarns } else { [] } }
  text = instructions(written, seed) catch _ { return }
  knitter.knit(written, text)
}

test "a knitter who asks for colors gets them, or no instructions" (
  sample: Sample,
  asks: Asks,
  any_project: Written,
  seed: u8,
) {
  written = if each(true, false) { sample.asking(asks) } else { with_enough_yarn(any_project) }
  text = instructions(written, seed) catch _ { return }
  knitter.knit(written, text)
}

// Makes each color's first ball enough for the whole garment, even with a join on every row. If no
// ball can be that heavy, the yarn is made finer.
fn with_enough_yarn(take written: Written) -> Written {
  most = written.pieces.sum(piece => {
    piece.copies() * piece.stitches().sum(row => 3 * row + 2 * written.tail() + written.height())
  })

  loop {
    usable =
      Hue.all.map(hue => written.stitch_of(hue).weigh(most)).max() else panic("there are hues")
    if Hundredths.of((usable * 100).ceil_div(100 - written.margin())) is some(enough) {
      var seen = Set<Text>()
      for edit ball in written.balls {
        if seen.add(ball.hue.name) { ball.weight = max(ball.weight, enough) }
      }

      return written
    }

    written.swatch_weight = written.swatch_weight.ceil_div(3)
    written.swatch_stitches = min(written.swatch_stitches * 3, 10_000)
    written.swatch_rows = min(written.swatch_rows + 1, 10_000)
  }
}

test "a knitter with plenty of yarn gets instructions that work, for any swatch, tail and join" (
  any_project: Written,
  seed: u8,
) {
  written = with_enough_yarn(any_project.without_requests())
  text = instructions(written, seed) catch failure {
    if written.balls.all(ball => ball.hue == written.balls[0].hue) {
      expect failure == :one_color and written.height() > written.tallest()
    } else {
      // Stripes of an even height can always be knitted flat.
      expect failure == :wrong_edges
      expect written.pieces.any(piece => piece.is_flat)
      expect written.shortest() == written.tallest() and written.tallest() % 2 == 1
    }

    return
  }

  knitter.knit(written, text)
}

test "what's used is rounded up once for each ball, with long tails on a flat piece knitted down" {
  // A stitch weighs 1/7 g. Only one design fits: red, blue, red.
  written = Written {
    swatch_stitches: 7,
    swatch_rows: 1,
    swatch_weight: 100,
    given_margin: 0,
    given_tail: 100,
    given_carry: none,
    given_heights: (2, 2),
    balls: [WrittenBall { hue: :red, weight: 3743 }, WrittenBall { hue: :blue, weight: 3143 }],
    pieces: [
      WrittenPiece {
        is_flat: true,
        is_pair: false,
        is_downward: true,
        row_lines: [:repeated(6, 10)],
        other: 0,
        place: :above,
      },
    ],
  }

  // Red takes 60 + 200 + 2 carried, which is 37.429 g, and blue 20 + 200, which is 31.429 g.
  text = instructions(written, 1)
  knitter.knit(written, text)
  expect text.contains("1  red    37.43 g  37.43 g  0.00 g")
  expect text.contains("2  blue   31.43 g  31.43 g  0.00 g")

  var short = written
  short.balls[each(0, 1)].weight -= 1
  expect instructions(short, 1) fails :runs_out(_, _)
}

test "a coat of many pieces is knitted from many small balls, with tall stripes and long carries" {
  // The rows take about 1,480 g, and the balls hold 1,920 g.
  widths: List<Number> = List.filled_by(150, row => 60 + row * 7 % 41)
  written = Written {
    swatch_stitches: 29,
    swatch_rows: 37,
    swatch_weight: 1103,
    given_margin: 7,
    given_tail: 45,
    given_carry: 100,
    given_heights: each((45, 60), (3, 20)),
    balls: List.filled_by(24, at => WrittenBall { hue: Hue.all[at % 4], weight: 5700 + 200 * at }),
    pieces: List.filled_by(8, at => WrittenPiece {
      is_flat: at % 2 == 0,
      is_pair: at / 2 % 2 == 0,
      is_downward: at < 4,
      row_lines: [:listed(widths)],
      other: at / 2,
      place: :level(:row(at * 19), :row(140 - at * 11)),
    }),
  }

  knitter.knit(written, instructions(written, each(1..=3)))
}

// What a knitter is told when there's no plan. Shortages are in shortage.tests.
import server/scenarios { run_command }
import ./main { exit_with, tiny, with_tool }
import ./phrases { exact_settings, navy_and_ivory, small_swatch, usual_swatch }
import ./planner
import ./project_file
import ./samples { Asks, Sample }
import ./written { Hue, Written, WrittenBall }

const wrong_edge = "found no stripes that leave each color at the edge where it's next needed"

test "a project with no design exits with 1, and says why" with scenarios {
  with_tool(() => {
    expect run_command("", input: tiny.replace("blue", "red"))
      == exit_with(1, "stripes need at least two colors")
    expect run_command("", input: tiny.replace("2 g red", "0.2 g red"))
      == exit_with(1, "not enough yarn: at least 0.21 g short, even before tails")
    expect run_command("", input: tiny.replace("0.5 g blue", "0.4 g blue")) == exit_with(
      1,
      "found no stripes that the yarn covers: the closest were 0.02 g short. "
        + "Add yarn in a scarce or new color, allow more stripe heights, or try another --seed",
    )
    expect run_command("", input: tiny.replace("2 to 2", "1 to 1")) == exit_with(
      1,
      "found no stripes that leave each color at the edge where it's next needed. "
        + "Allow stripes of an even height, or add a color",
    )
  })
}

test "each kind of refusal over stripes has its own message" with scenarios {
  body = "piece body: round, single"
  with_tool(() => {
    for (input, message) in [
      (
        "{small_swatch}\nball 20 g navy\npiece cowl: round, single\n9 rows of 40",
        "stripes need at least two colors",
      ),
      (
        "{navy_and_ivory}{body}\n2 rows of 40 in navy\n4 rows of 40\n"
          + "piece sleeve: round, pair\nmatch bottom to row 2 of body\n2 rows of 20 in ivory",
        `row 2 of "body" in "navy" is level with row 1 of "sleeve" in "ivory". `
          + "Rows at one height have one color, so that the stripes line up",
      ),
      (
        "{navy_and_ivory}stripes 2 to 2 rows\n{body}\n"
          + "3 rows of 40 in navy\nrow 40\n3 rows of 40 in ivory",
        "found no stripes of 2 to 2 rows that fit around the colors you asked for, "
          + `near row 4 of "body". `
          + "Ask for a color on more or fewer rows, or allow more stripe heights",
      ),
      (
        "{navy_and_ivory}stripes 3 to 3 rows\npiece back: flat, single\n9 rows of 40",
        "{wrong_edge}. Allow stripes of an even height, or add a color",
      ),
      (
        "{exact_settings}\nball 20 g navy\nball 0.25 g gold\n"
          + "piece hat: round, single\nrows 20 20 10 10",
        "found no stripes that the yarn covers: the closest were 0.05 g short. "
          + "Add yarn in a scarce or new color, allow more stripe heights, or try another --seed",
      ),
    ] {
      expect run_command("", input) == exit_with(1, message)
    }
  })
}

test "colors that can't be given as they were asked for exit with 1, and say where" with scenarios {
  body = "{navy_and_ivory}piece body: round, single\n12 rows of 40 in navy\n"
  sleeve = "piece sleeve: round, pair, down\nmatch top to top of body\nrow 9\nrow 9 in ivory"
  with_tool(() => {
    expect run_command("", input: "{body}{sleeve}") == exit_with(
      1,
      `row 11 of "body" in "navy" is level with row 2 of "sleeve" in "ivory". `
        + "Rows at one height have one color, so that the stripes line up",
    )
    expect run_command("", input: "{body}row 40\n9 rows of 40 in ivory") == exit_with(
      1,
      "found no stripes of 2 to 8 rows that fit around the colors you asked for, "
        + `near row 13 of "body". `
        + "Ask for a color on more or fewer rows, or allow more stripe heights",
    )
  })
}

test "if no stripes are found, the advice covers the rows that were asked for" with scenarios {
  with_tool(() => {
    // After the trim, the navy is waiting at the other edge.
    trimmed =
      "piece back: flat, single\n9 rows of 40 in navy\nrow 40 in ivory\n9 rows of 40 in navy"
    expect run_command("", input: "{navy_and_ivory}{trimmed}") == exit_with(
      1,
      "{wrong_edge}: row 11 of \"back\" needs \"navy\" at the other edge. "
        + "Ask for one row more or fewer before it, or allow more stripe heights",
    )

    // The navy can knit the ribbing, but not the second stripe that the other rows need.
    taller = "piece body: round, single\n17 rows of 98 in navy\n9 rows of 10"
    expect run_command("", input: "{navy_and_ivory}{taller}") == exit_with(
      1,
      "found no stripes that the yarn covers: the closest were 0.10 g short. "
        + "Add yarn in a color you asked for, or a scarce or new color, allow more stripe heights, or try another --seed",
    )
  })
}

test "a refusal over edges names the row, and its advice works" with scenarios {
  start = """
    {usual_swatch}
    ball 200 g navy
    ball 200 g ivory
    ball 200 g teal
    piece back: flat, single
    12 rows of 96 in navy
    78 rows of 96
    piece sleeve: flat, pair
    match top to top of back

    """
  with_tool(() => {
    expect run_command("", input: "{start}12 rows of 42 in navy\n93 rows from 42 to 72")
      == exit_with(
        1,
        "{wrong_edge}: row 16 of \"sleeve\" needs \"navy\" at the other edge. "
          + "Ask for one row more or fewer before it, or allow more stripe heights",
      )
    for cuff in [11, 13] {
      input = "{start}{cuff} rows of 42 in navy\n{105 - cuff} rows from 42 to 72"
      expect run_command("", input).exit_code == 0
    }
  })
}

// Returns "" if there's a plan.
fn reason_against(text: Str) -> Text {
  project = project_file.read(text)
  _ = planner.design(project, 1, effort: 10) catch refused { return refused.explain(project) }
  ""
}

type Colors = Int where 2 <= it <= 3

// It asks for colors, and has plenty of each.
fn asking_with_plenty(sample: Sample, asks: Asks, colors: Colors) -> Written {
  balls = Hue.all[..colors].map(hue => WrittenBall { hue, weight: 10_000 })
  Written { ..sample.asking(asks), balls }
}

test "a refusal suggests another color just if one would overcome it" (
  sample: Sample,
  asks: Asks,
  colors: Colors,
) {
  written = asking_with_plenty(sample, asks, colors)
  said = reason_against(written.text())
  kind = if said.starts_with(wrong_edge) { "at the edge" } else { "that fit around" }
  if not said.contains(kind) { return }
  is_overcome = not reason_against("{written.text()}ball 100 g teal").contains(kind)
  expect said.contains("add a color") == is_overcome
}

test "with colors asked for, a refusal over edges names a row of a flat piece that can have its color" (
  sample: Sample,
  asks: Asks,
  colors: Colors,
) {
  var written = asking_with_plenty(sample, asks, colors)
  written.pieces[0].is_flat = true
  said = reason_against(written.text())
  asked = written.asked_by_height()
  if not said.starts_with(wrong_edge) or asked.all(here => here.is_empty()) { return }

  var matches = 0
  for at, piece in written.pieces {
    rows = piece.stitches().size
    for row in 0..rows {
      for ball in 0..colors {
        color = written.color_of(ball)
        if not said.contains("row {row + 1} of \"part {at}\" needs \"{color}\"") { continue }
        matches += 1
        here = asked[written.bottoms()[at] + if piece.is_downward { rows - 1 - row } else { row }]

        // A color can't come back before the third row.
        expect piece.is_flat and row >= 2 and (here.is_empty() or here.has(color))
      }
    }
  }

  expect matches == 1 and not said.contains("even")
}

test "the row that's blamed is in a flat piece, and is counted as it's knitted" {
  start = "{navy_and_ivory}piece body: round, single\n30 rows of 9\n"
  rows = "match top to top of body\n9 rows of 9 in navy\n3 rows of 9\n12 rows of 9 in navy"
  expect reason_against("{start}piece band: flat, single, {each("up", "down")}\n{rows}")
    .contains(`row 13 of "band" needs "navy"`)
}

test "a third color is suggested where two can't change edges" {
  back = "piece back: flat, single\n10 rows of 9 in navy\n41 rows of 9\n10 rows of 9 in navy\n"
  expect reason_against("{navy_and_ivory}{back}")
    == "{wrong_edge}: row 52 of \"back\" needs \"navy\" at the other edge. "
      + "Ask for one row more or fewer before it, allow more stripe heights, or add a color"
  expect reason_against("{navy_and_ivory}{back}ball 20 g teal") == ""
}

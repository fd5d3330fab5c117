// Too little yarn, in the whole bag or in a color that's asked for, and what the knitter is told.
import server/scenarios { CommandResult, run_command }
import ./main { exit_with, tiny, with_tool }
import ./phrases { banded_settings, hat_lines, navy_and_ivory, small_swatch, usual_swatch }
import ./planner { design }
import ./project_file
import ./refusal { Refusal }
import ./samples { Sample, exact_project }
import ./written { Written, Yarns }

test "the second sleeve counts toward the yarn that's needed" {
  project =
    exact_project(["ball 1 g red\nball 0.5 g blue\npiece sleeve: round pair\n10 rows of 10"])
  expect design(project, 1) fails Refusal.too_little_yarn(50)
}

test "there's not enough yarn only if the rows alone take more than there is" {
  // The row takes 3 stitches' worth, with casting on and binding off.
  one_stitch = "piece dot: round, single\nrow 1"
  expect design(exact_project(["ball 0.03 g red", one_stitch]), 1).remainder(0).left == 0
  expect design(exact_project(["ball 0.01 g red", one_stitch]), 1) fails Refusal.runs_out(2, false)

  expect design(
    exact_project(["ball 0.01 g red\npiece dash: round, single\nrow 2"]),
    1,
  ) fails Refusal.too_little_yarn(1)
}

test "there's not enough yarn just if the balls, each in its own yarn, can't knit the rows" (
  sample: Sample,
  yarns: Yarns,
) {
  var written = Written { ..sample.written(), yarns }
  for edit ball in written.balls { ball.weight = ball.weight.ceil_div(20) }
  written.balls[0].hue = :moss  // So there are at least two colors.

  // Each ball is knitted a stitch at a time, until one more would cut into its margin.
  var short = written.pieces.sum(piece => piece.copies() * piece.stitches().sum())
  for ball in written.balls {
    stitch = written.stitch_of(ball.hue)
    var knitted = 0
    while (ball.weight - stitch.weigh(knitted + 1)) * 100 >= ball.weight * written.margin() {
      knitted += 1
    }

    short -= knitted
  }

  project = project_file.read(written.text())
  if short > 0 {
    expect design(project, 1, effort: 1) fails Refusal.too_little_yarn(said) and said == short
  } else {
    _ = design(project, 1, effort: 1) catch failure {
      expect failure is :runs_out(_, false) | :wrong_edges
    }
  }
}

test "a shortage is given in grams, at the swatch's weight per stitch" with scenarios {
  // A stitch weighs 1/7 g. The rows have 84 stitches, and the balls can knit 12 and 3 of them.
  with_tool(() => {
    expect run_command("", input: tiny.replace("10 stitches, 10 rows", "7 stitches, 1 row"))
      == exit_with(1, "not enough yarn: at least 9.86 g short, even before tails")
  })
}

test "with a yarn line, a shortage is given in the main swatch's yarn" with scenarios {
  // A blue stitch weighs 0.02 g. The rows have 60 stitches, and either stripe takes 30 or more.
  start = "{banded_settings}\nyarn blue: 100 m per 100 g\n"
  with_tool(() => {
    expect run_command("", input: "{start}ball 0.3 g red\nball 0.5 g blue\n{hat_lines}")
      == exit_with(
        1,
        "not enough yarn: at least 0.05 g short in the main swatch's yarn, even before tails",
      )
    expect run_command("", input: "{start}ball 10 g red\nball 0.5 g blue\n{hat_lines}")
      == exit_with(
        1,
        "found no stripes that the yarn covers: the closest were 0.05 g short in the main swatch's yarn. "
          + "Add yarn in a scarce or new color, allow more stripe heights, or try another --seed",
      )
  })
}

test "a color has to knit the rows that ask for it, and those beside them that ask for no other" {
  start = "ball 9 g red\nball 0.1 g blue\nball 0.1 g blue\npiece body: round, single\nrow 5"
  sleeve = "row 5\npiece sleeve: round, pair\nmatch top to top of body\nrow 1"
  one_short: List<Shortage> = [Shortage { color: 1, stitches: 1 }]
  for (body_row, sleeve_row) in [
    ("row 1 in blue", "row 10"),
    ("row 1", "row 10 in blue"),
    ("row 21 in blue", "row 10 in red"),
  ] {
    project = exact_project([start, body_row, sleeve, sleeve_row, "row 1"])
    expect design(project, 1) fails Refusal.too_little_of(said) and said == one_short
  }

  expect design(
    exact_project([start, "row 20 in blue", sleeve, "row 1 in red", "row 1"]),
    1,
  ) fails Refusal.clash(_)
  expect design(exact_project([start, "row 5\nrows 10 10 in blue\nrow 5"]), 1).colors
    == [0, 0, 1, 1, 0]
}

const short_color = "not enough yarn for the rows you asked for, and any that are level with them:"

test "each color that's too little for the rows that ask for it is named" with scenarios {
  // The gold can knit 270 stitches, or 135 as a heavier yarn. Each cuff takes 304.
  start =
    "{navy_and_ivory}ball 3 g gold\npiece sleeve: round, pair\n6 rows of 40 in gold\n8 rows of 44\n"
  with_tool(() => {
    for (more, message) in [
      ("", "{short_color} \"gold\" is at least 3.38 g short"),
      (
        "yarn gold: swatch 10 stitches, 10 rows, 2 g",
        "{short_color} \"gold\" is at least 9.46 g short",
      ),
      (
        "row 901 in navy",
        "{short_color} \"navy\" is at least 18.52 g short, and \"gold\" is at least 3.38 g short",
      ),
      ("row 2000", "not enough yarn: at least 13.14 g short, even before tails"),
    ] {
      expect run_command("", input: "{start}{more}") == exit_with(1, message)
    }
  })
}

test "a color that's short once its tails and ends are counted is named" with scenarios {
  fine = "{small_swatch}\nmargin 0%\nball 20 g navy\nball 20 g ivory"
  cuffs = "piece sleeve: round, pair\n6 rows of 40 in gold\n4 rows of 44"
  with_tool(() => {
    for (input, grams) in [
      (
        "{usual_swatch}\nball 300 g navy\nball 300 g ivory\nball 9 g gold\n"
          + "piece sleeve: round, pair\n12 rows of 40 in gold\n90 rows of 50",
        "0.61",
      ),
      ("{fine}\nball 11 g gold\n{cuffs}\nyarn gold: swatch 10 stitches, 10 rows, 2 g", "1.16"),
      ("{fine}\nball 6.07 g gold\n{cuffs}", "0.01"),
      (
        "{fine}\nball 2 g gold\npiece body: round, single\n4 rows of 50\n3 rows of 50 in gold\n"
          + "piece sleeve: round, pair\nmatch top to row 6 of body\n6 rows of 20",
        "1.92",
      ),
    ] {
      expect run_command("", input)
        == exit_with(1, "{short_color} \"gold\" is at least {grams} g short")
    }
  })
}

test "a color that can knit its rows, but can't also cast on and leave tails, is named"
    with scenarios {
  with_tool(() => {
    ribbed = "piece body: round, single\n18 rows of 100 in navy\n2 rows of 100"
    expect run_command("", input: "{navy_and_ivory}{ribbed}")
      == exit_with(1, "{short_color} \"navy\" is at least 1.24 g short")
  })
}

test "a color that's just enough for its cuffs is used up, beside a name with double in it"
    with scenarios {
  input = """
    {small_swatch}
    margin 0%
    stripes 4 to 4 rows
    ball 20 g double knit navy
    ball 6.08 g gold
    piece sleeve: round, pair
    6 rows of 40 in gold
    4 rows of 44
    """
  stdout = """
    Stripes, from the bottom up
    Stripe  Rows  Color
         1     6  gold
         2     4  double knit navy

    Yarn, with at least 0% of each ball to spare
    Ball  Color              Weight    Used     Left
       1  double knit navy  20.00 g  4.88 g  15.12 g
       2  gold               6.08 g  6.08 g   0.00 g

    Knit sleeve 1 of 2: bottom up, in the round
    Row  Stitches  Color             Ball  Before the row  After it
      1        40  gold                 2  join
      2        40  gold                 2
      3        40  gold                 2
      4        40  gold                 2
      5        40  gold                 2
      6        40  gold                 2                  cut
      7        44  double knit navy     1  join
      8        44  double knit navy     1
      9        44  double knit navy     1
     10        44  double knit navy     1                  cut

    Knit sleeve 2 of 2: bottom up, in the round
    Row  Stitches  Color             Ball  Before the row  After it
      1        40  gold                 2  join
      2        40  gold                 2
      3        40  gold                 2
      4        40  gold                 2
      5        40  gold                 2
      6        40  gold                 2                  cut
      7        44  double knit navy     1  join
      8        44  double knit navy     1
      9        44  double knit navy     1
     10        44  double knit navy     1                  cut

    """
  with_tool(() => { expect run_command("", input) == CommandResult { stdout } })
}

// The smaller bags, and that scraps neither cost a knitter their plan nor spoil its design.
import server/scenarios { CommandResult, run_command }
import ./allotting { Policy }
import ./main { with_tool }
import ./phrases { small_swatch, usual_swatch }
import ./plan { Plan }
import ./planner
import ./project_file
import ./samples { Asks, Sample, Scraps, Sweater, designed }
import ./written { in_grams }

// A stitch weighs 0.01 g, and the garment has 1,600.
fn project_with_balls(balls: [Str]) -> Project {
  project_file.read("""
    {small_swatch}
    margin 0%
    {balls.map(ball => "ball {ball}").join("\n")}
    yarn red: swatch 10 stitches, 10 rows, 0.5 g
    piece body: flat, single
    12 rows of 100
    piece sleeve: round, pair, down
    match top to row 2 of body
    row 100
    row 100 in red
    """)
}

test "each bag is the project as it would be written without its smallest colors" {
  balls: List<Str> = [
    "0.5 g gold", "2 g teal", "9 g navy", "0.1 g red", "9 g ivory", "1 g teal", "0.4 g gold",
  ]
  bags = ever_smaller_bags(project_with_balls(balls))
  expect bags.size == 2
  expect bags[0].project == project_with_balls(balls.filter(ball => not ball.ends_with("gold")))
  expect bags[1].project == project_with_balls(["9 g navy", "0.1 g red", "9 g ivory"])

  policy = each(Policy.all)
  expect bags[1].restore(Design { stripes: [Stripe { color: 1, rows: 5 }], policy })
    == Design { stripes: [Stripe { color: 3, rows: 5 }], policy }
}

test "there's no bag that has too little yarn, or too few colors" {
  expect ever_smaller_bags(project_with_balls(["5 g red", "5.5 g navy", "0.9 g gold"])).is_empty()
  expect ever_smaller_bags(project_with_balls(["90 g red", "0.9 g gold"])).is_empty()
}

test "a color is usable as soon as it can knit the cheapest stripe" {
  // That's the top row of the body, with its binding off and two tails.
  start: List<Str> = ["9 g red", "9 g navy"]
  expect usable_bag(project_with_balls(start + ["2.24 g gold"])) is none
  expect usable_bag(project_with_balls(start + ["2.23 g gold"])) is some(bag) and bag.kept == [0, 1]
}

test "no color that a plan uses unasked is taken for too small" (sample: Sample, asks: Asks) {
  var written = sample.asking(asks)
  for edit ball in written.balls { ball.weight += 1000 }
  project = project_file.read(written.text())
  plan = planner.design(project, 1, effort: 10) catch _ { return }
  for color in Set.of(plan.colors) {
    if project.asked_colors().has(color) { continue }
    var used = 0
    for at, ball in project.balls {
      if ball.color == color { used += plan.remainder(at).used.units }
    }

    expect F64(used) >= least_stripe(project)
  }
}

test "a gray scrap doesn't cost a flat, ribbed sweater its plan" {
  project = project_file.read("""
    {usual_swatch}
    ball 500 g navy
    ball 500 g ivory
    ball 500 g teal
    ball 3 g gray
    piece back: flat, pair
    16 rows of 100 in navy
    121 rows of 100
    10 rows of 100 in navy
    piece sleeve: flat, pair
    match top to row 101 of back
    8 rows of 50 in navy
    137 rows of 50
    """)
  expect planner.design(project, each(1..=20), effort: 30).colors.size == 191
}

fn has_plan(project: Project, seed: Int) -> Bool {
  _ = planner.design(project, seed, effort: 2) catch _ { return false }
  true
}

test "with plenty of the other colors, no scraps cost a sweater its plan" (
  sweater: Sweater,
  scraps: Scraps,
  is_ribbed: Bool,
  seed: u8,
) {
  lines = scraps.map(scrap => scrap.line()).join("")
  var plenty = "ball 2000 g navy\n"
  for color in ["ivory", "teal", "gray"] {
    plenty.add("ball 2000 g {color}\n")
    if has_plan(sweater.project(plenty, is_ribbed), seed) {
      expect has_plan(sweater.project(lines + plenty, is_ribbed), seed)
    }
  }
}

test "a scrap doesn't cost a plan even if the draft without it has to be repaired" {
  project = project_file.read("""
    {usual_swatch}
    stripes 4 to 6 rows
    ball 1 g gold
    ball 52 g navy
    ball 42 g ivory
    ball 42 g teal
    piece back: flat, single
    12 rows of 100 in navy
    97 rows of 100
    8 rows of 100 in navy
    """)
  expect planner.design(project, 1).colors.size == 117
}

const two_blues = """
  {usual_swatch}
  ball 400 g navy
  ball 400 g midnight blue
  ball 400 g ivory
  """

// The blues are the first two colors.
fn keeps_blues_apart(plan: Plan) -> Bool {
  every at in 1..plan.stripes.size { plan.stripes[at - 1].color > 1 or plan.stripes[at].color > 1 }
}

test "scraps that go unused don't put colors that look alike together" {
  // Neither scrap can knit a stripe of 200, and just one can have a short top row.
  start = "{two_blues}\nball 3.5 g red\nball 3.5 g gold\npiece body: round, single\n139 rows of 200"
  (top_row, colors_used) = each((200, 3), (180, 4))
  plan = designed("{start}\nrow {top_row}", each(1..=5))
  expect keeps_blues_apart(plan)
  expect Set.of(plan.colors).size == colors_used
}

test "a scrap that's too small for any stripe doesn't keep a usable one out" {
  text = """
    {usual_swatch}
    ball 400 g navy
    ball 400 g teal
    ball 400 g ivory
    ball 4 g gold
    ball 1.5 g red
    piece body: round, single
    96 rows of 200
    piece sleeve: round, pair
    match top to top of body
    110 rows from 40 to 68
    piece yoke: round, single
    above body
    50 rows from 296 to 88
    """
  expect designed(text, each(1..=14)).colors.has(3)
}

fn named_stripes(project: Project, seed: Int) -> List<Text> {
  plan = planner.design(project, seed, effort: 10) catch _ { return [] }
  plan.stripes.map(stripe => "{stripe.rows} {project.colors[stripe.color].name}")
}

test "scraps that are too small for any stripe don't change a design" (
  sweater: Sweater,
  scraps: Scraps,
  is_ribbed: Bool,
  seed: u8,
) {
  // None is above 1 g, and the shortest rows take 1.03 g with their tails.
  var lines = ""
  for at, scrap in scraps {
    lines.add("ball {in_grams(1 + scrap.weight % 100)} scrap {at}\n")
  }

  plenty = "ball 2000 g navy\nball 2000 g ivory\nball 2000 g teal"
  expect named_stripes(sweater.project(lines + plenty, is_ribbed), seed)
    == named_stripes(sweater.project(plenty, is_ribbed), seed)
}

test "whatever scraps there are, colors that look alike are kept apart" (
  sweater: Sweater,
  scraps: Scraps,
  seed: u8,
) {
  // It's knitted in the round, in stripes of 2 to 7 rows, and the scraps are 2 to 5 g.
  var balls = "ball 2000 g navy\nball 2000 g midnight blue\nball 2000 g ivory\n"
  for at, scrap in scraps {
    balls.add("ball {in_grams(200 + scrap.weight % 300)} scrap {at}\n")
  }

  project = Sweater { ..sweater, is_flat: false, shortest: 1, spread: 5 }.project(balls, false)
  expect keeps_blues_apart(planner.design(project, seed, effort: 500))
}

test "a scrap that's too small to use is still listed" with scenarios {
  input = """
    {small_swatch}
    stripes 2 to 2 rows
    ball 0.2 g gold
    ball 20 g navy
    ball 20 g ivory
    piece back: flat, single
    4 rows of 40 in navy
    4 rows of 40
    """
  stdout = """
    Stripes, from the bottom up
    Stripe  Rows  Color
         1     4  navy
         2     2  ivory
         3     2  navy

    Yarn, with at least 10% of each ball to spare
    Ball  Color   Weight    Used     Left
       1  gold    0.20 g  0.00 g   0.20 g
       2  navy   20.00 g  3.46 g  16.54 g
       3  ivory  20.00 g  1.04 g  18.96 g

    Knit back: bottom up, flat, with odd rows starting at the right edge
    Row  Stitches  Color  Ball  Before the row         After it
      1        40  navy      2  join at right edge
      2        40  navy      2
      3        40  navy      2
      4        40  navy      2                         carry up to row 7 at right edge
      5        40  ivory     3  join at right edge
      6        40  ivory     3                         cut
      7        40  navy      2  pick up at right edge
      8        40  navy      2                         cut

    """
  with_tool(() => { expect run_command("", input) == CommandResult { stdout } })
}

test "the larger ball is saved for the long row, beside a scrap that's too small to use"
    with scenarios {
  input = """
    {small_swatch}
    margin 0%
    tail 1 stitch
    ball 0.05 g gold
    ball 0.52 g red
    ball 0.42 g red
    piece cowl: round, single
    rows 10 10 10 25
    """
  stdout = """
    Stripes, from the bottom up
    Stripe  Rows  Color
         1     4  red

    Yarn, with at least 0% of each ball to spare
    Ball  Color  Weight    Used    Left
       1  gold   0.05 g  0.00 g  0.05 g
       2  red    0.52 g  0.52 g  0.00 g
       3  red    0.42 g  0.42 g  0.00 g

    Knit cowl: bottom up, in the round
    Row  Stitches  Color  Ball  Before the row  After it
      1        10  red       3  join
      2        10  red       3
      3        10  red       3                  cut
      4        25  red       2  join            cut

    """
  with_tool(() => { expect run_command("", input) == CommandResult { stdout } })
}

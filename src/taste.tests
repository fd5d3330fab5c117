import ./phrases { small_swatch, usual_swatch }
import ./plan { Plan }
import ./planner
import ./project_file
import ./samples { Scraps, Sweater }
import ./written { in_grams }

const yoke: Str = embed "../examples/yoke.txt"
const ribbed: Str = embed "../examples/ribbed.txt"
const cardigan: Str = embed "../examples/cardigan.txt"

fn design(text: Str, seed: Int) -> Plan {
  planner.design(project_file.read(text), seed, effort: 500)
}

fn mean_width(widths: [Int]) -> F64 { F64(widths.sum()) / F64(widths.size) }

test "the two scarcest colors go where the rows are under half the average length" {
  plan = design(each(yoke, cardigan), each(1..=3))
  widths = plan.project.widths()
  scarce = plan.project.colors.size - each(1, 2)
  levels = List.filled_by(widths.size, level => level).filter(level => plan.colors[level] == scarce)
  expect not levels.is_empty()
  expect mean_width(levels.map(level => widths[level])) < mean_width(widths) / 2.0
}

test "every color appears, in stripes of several heights" {
  plan = design(each(yoke, cardigan), each(1..=3))
  expect Set.of(plan.colors).size == plan.project.colors.size
  expect Set.of(plan.stripes.map(stripe => stripe.rows)).size >= 3
}

test "no piece begins or ends with a single row of a color" {
  for copies in design(yoke, each(1..=3)).pieces {
    rows = copies[0]
    expect rows[0].color == rows[1].color
    expect rows[rows.size - 1].color == rows[rows.size - 2].color
  }
}

test "colors that look alike are kept apart" {
  text = """
    {small_swatch}
    ball 50 g navy
    ball 50 g ink #101070
    ball 50 g ivory
    ball 50 g cream #fdf6e3
    piece body: {each("flat", "round")}, single
    100 rows of 50
    """
  stripes = design(text, each(1..=3)).stripes
  for at in 1..stripes.size {
    expect (stripes[at - 1].color < 2) != (stripes[at].color < 2)
  }
}

test "colors that look alike may touch if there are no others" {
  text = "swatch 9 stitches 9 rows 1 g\nball 50 g gray\nball 50 g grey\npiece body: round, single\n40 rows of 9"
  expect design(text, 1).stripes.size >= 5
}

test "a seed repeats its design, and another seed gives another" {
  expect design(yoke, 1).stripes == design(yoke, 1).stripes
  expect design(yoke, 1).stripes != design(yoke, 2).stripes
}

test "a color is scarce by the stitches that it can knit, and not by its grams" {
  // There's more gold than pink by weight, but it knits 2,250 stitches and the pink 13,500.
  start = """
    {small_swatch}, 200 m per 100 g
    piece body: round, single
    80 rows of 300
    40 rows of 50
    ball 200 g navy
    ball 200 g ivory
    """
  yarns = "yarn pink: 600 m per 100 g\nyarn gold: 100 m per 150 g"
  seed = each(1..=3)
  plan = design("{start}\nball 50 g pink\nball 75 g gold\n{yarns}", seed)
  expect plan.project.supplies().map(supply => supply.rough)
    == [18_000.0, 18_000.0, 13_500.0, 2250.0]

  // So the stripes are those for a bag of one yarn whose balls knit as far.
  expect plan.stripes == design("{start}\nball 150 g pink\nball 25 g gold", seed).stripes
  expect plan.colors[80..].count(color => color == 3) > plan.colors[..80].count(color => color == 3)
}

test "a plain body doesn't squeeze the stripes above it" {
  plain =
    yoke.replace("84 rows of 200", "84 rows of 200 in navy").replace("112 g navy", "400 g navy")
  plan = design(plain, each(1..=3))
  expect plan.stripes.count(stripe => stripe.rows == 84) == 1

  // The other 88 rows would make about 18 stripes of 5.
  expect 15 <= plan.stripes.size - 1 <= 22
}

test "a trim of one row at a piece's edge isn't counted as a sliver" {
  project = project_file.read("""
    {small_swatch}
    stripes 3 to 8 rows
    ball 50 g navy
    piece body: round, single
    row 9 in navy
    6 rows of 9
    row 9 in navy
    """)
  expect Taste(project).start_costs.map(cost => cost > 0.0)
    == [false, false, true, false, false, false, true, false]
}

test "a trim stays as thin as it was asked for, where the yarn allows" {
  expect design(ribbed, each(1..=3)).stripes.last_items(2).map(stripe => stripe.rows) == [1, 10]
}

const two_blues = """
  {usual_swatch}
  ball 400 g navy
  ball 400 g midnight blue
  ball 400 g ivory
  """

// The blues are the first two colors.
fn keeps_blues_apart(plan: Plan) -> Bool {
  every at in 1..plan.stripes.size { plan.stripes[at - 1].color > 1 or plan.stripes[at].color > 1 }
}

test "scraps that go unused don't put colors that look alike together" {
  // Neither scrap can knit a stripe of 200, and just one can have a short top row.
  start = "{two_blues}\nball 3.5 g red\nball 3.5 g gold\npiece body: round, single\n139 rows of 200"
  (top_row, colors_used) = each((200, 3), (180, 4))
  plan = design("{start}\nrow {top_row}", each(1..=5))
  expect keeps_blues_apart(plan)
  expect Set.of(plan.colors).size == colors_used
}

test "a scrap that's too small for any stripe doesn't keep a usable one out" {
  text = """
    {usual_swatch}
    ball 400 g navy
    ball 400 g teal
    ball 400 g ivory
    ball 4 g gold
    ball 1.5 g red
    piece body: round, single
    96 rows of 200
    piece sleeve: round, pair
    match top to top of body
    110 rows from 40 to 68
    piece yoke: round, single
    above body
    50 rows from 296 to 88
    """
  expect design(text, each(1..=14)).colors.has(3)
}

fn named_stripes(project: Project, seed: Int) -> List<Text> {
  plan = planner.design(project, seed, effort: 10) catch _ { return [] }
  plan.stripes.map(stripe => "{stripe.rows} {project.colors[stripe.color].name}")
}

test "scraps that are too small for any stripe don't change a design" (
  sweater: Sweater,
  scraps: Scraps,
  is_ribbed: Bool,
  seed: u8,
) {
  // None is above 1 g, and the shortest rows take 1.03 g with their tails.
  var lines = ""
  for at, scrap in scraps {
    lines.add("ball {in_grams(1 + scrap.weight % 100)} scrap {at}\n")
  }

  plenty = "ball 2000 g navy\nball 2000 g ivory\nball 2000 g teal"
  expect named_stripes(sweater.project(lines + plenty, is_ribbed), seed)
    == named_stripes(sweater.project(plenty, is_ribbed), seed)
}

test "whatever scraps there are, colors that look alike are kept apart" (
  sweater: Sweater,
  scraps: Scraps,
  seed: u8,
) {
  // It's knitted in the round, in stripes of 2 to 7 rows, and the scraps are 2 to 5 g.
  var balls = "ball 2000 g navy\nball 2000 g midnight blue\nball 2000 g ivory\n"
  for at, scrap in scraps {
    balls.add("ball {in_grams(200 + scrap.weight % 300)} scrap {at}\n")
  }

  project = Sweater { ..sweater, is_flat: false, shortest: 1, spread: 5 }.project(balls, false)
  expect keeps_blues_apart(planner.design(project, seed, effort: 500))
}

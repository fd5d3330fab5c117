import ./phrases { small_swatch }
import ./project_file
import ./samples { cardigan, designed, ribbed, yoke }

fn mean_width(widths: [Int]) -> F64 { F64(widths.sum()) / F64(widths.size) }

test "the two scarcest colors go where the rows are under half the average length" {
  plan = designed(each(yoke, cardigan), each(1..=3))
  widths = plan.project.widths()
  scarce = plan.project.colors.size - each(1, 2)
  levels = List.filled_by(widths.size, level => level).filter(level => plan.colors[level] == scarce)
  expect not levels.is_empty()
  expect mean_width(levels.map(level => widths[level])) < mean_width(widths) / 2.0
}

test "every color appears, in stripes of several heights" {
  plan = designed(each(yoke, cardigan), each(1..=3))
  expect Set.of(plan.colors).size == plan.project.colors.size
  expect Set.of(plan.stripes.map(stripe => stripe.rows)).size >= 3
}

test "no piece begins or ends with a single row of a color" {
  for copies in designed(yoke, each(1..=3)).pieces {
    rows = copies[0]
    expect rows[0].color == rows[1].color
    expect rows[rows.size - 1].color == rows[rows.size - 2].color
  }
}

test "colors that look alike are kept apart" {
  text = """
    {small_swatch}
    ball 50 g navy
    ball 50 g ink #101070
    ball 50 g ivory
    ball 50 g cream #fdf6e3
    piece body: {each("flat", "round")}, single
    100 rows of 50
    """
  stripes = designed(text, each(1..=3)).stripes
  for at in 1..stripes.size {
    expect (stripes[at - 1].color < 2) != (stripes[at].color < 2)
  }
}

test "colors that look alike may touch if there are no others" {
  text = "swatch 9 stitches 9 rows 1 g\nball 50 g gray\nball 50 g grey\npiece body: round, single\n40 rows of 9"
  expect designed(text, 1).stripes.size >= 5
}

test "a seed repeats its design, and another seed gives another" {
  expect designed(yoke, 1).stripes == designed(yoke, 1).stripes
  expect designed(yoke, 1).stripes != designed(yoke, 2).stripes
}

test "a color is scarce by the stitches that it can knit, and not by its grams" {
  // There's more gold than pink by weight, but it knits 2,250 stitches and the pink 13,500.
  start = """
    {small_swatch}, 200 m per 100 g
    piece body: round, single
    80 rows of 300
    40 rows of 50
    ball 200 g navy
    ball 200 g ivory
    """
  yarns = "yarn pink: 600 m per 100 g\nyarn gold: 100 m per 150 g"
  seed = each(1..=3)
  plan = designed("{start}\nball 50 g pink\nball 75 g gold\n{yarns}", seed)
  expect plan.project.supplies().map(supply => supply.rough)
    == [18_000.0, 18_000.0, 13_500.0, 2250.0]

  // So the stripes are those for a bag of one yarn whose balls knit as far.
  expect plan.stripes == designed("{start}\nball 150 g pink\nball 25 g gold", seed).stripes
  expect plan.colors[80..].count(color => color == 3) > plan.colors[..80].count(color => color == 3)
}

test "a plain body doesn't squeeze the stripes above it" {
  plain =
    yoke.replace("84 rows of 200", "84 rows of 200 in navy").replace("112 g navy", "400 g navy")
  plan = designed(plain, each(1..=3))
  expect plan.stripes.count(stripe => stripe.rows == 84) == 1

  // The other 88 rows would make about 18 stripes of 5.
  expect 15 <= plan.stripes.size - 1 <= 22
}

test "a trim of one row at a piece's edge isn't counted as a sliver" {
  project = project_file.read("""
    {small_swatch}
    stripes 3 to 8 rows
    ball 50 g navy
    piece body: round, single
    row 9 in navy
    6 rows of 9
    row 9 in navy
    """)
  expect Taste(project).start_costs.map(cost => cost > 0.0)
    == [false, false, true, false, false, false, true, false]
}

test "a trim stays as thin as it was asked for, where the yarn allows" {
  expect designed(ribbed, each(1..=3)).stripes.last_items(2).map(stripe => stripe.rows) == [1, 10]
}

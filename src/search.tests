import ./allotting { Allotter, Policy, Trouble }
import ./phrases { usual_swatch }
import ./plan { Plan, Stripe }
import ./planner { design }
import ./project { Preferences }
import ./project_file
import ./refusal { Refusal }
import ./samples { Asks, Sample, cardigan, exact_project, yoke }

// Tries every way to go on from these stripes.
fn can_finish(edit allotter: Allotter, project: Project, stripes: [Stripe], left: Int) -> Bool {
  if left == 0 {
    for policy in Policy.all {
      if allotter.assess(Design { stripes, policy }).is_none() { return true }
    }

    return false
  }

  heights = project.preferences.heights
  for color in 0..project.colors.size {
    if stripes.last()?.color == color { continue }
    for rows in min(heights.shortest, left)..=min(heights.tallest, left) {
      longer = stripes + [Stripe { color, rows }]
      if can_finish(edit allotter, project, longer, left - rows) { return true }
    }
  }

  false
}

test "a small project gets a plan whenever trying all stripes would find one" (sample: Sample) {
  project = sample.project(max_rows: 3)
  var allotter = Allotter(project)
  is_possible = can_finish(edit allotter, project, [], project.garment.levels())
  was_found = {
    _ = design(project, 1)
    true
  } catch _ {
    false
  }

  expect was_found == is_possible
}

// Tries every color for every row above these, and lets `Plan.of` judge.
fn can_color(edit allotter: Allotter, project: Project, colors: [Size]) -> Bool {
  if colors.size < project.garment.levels() {
    for color in 0..project.colors.size {
      if can_color(edit allotter, project, colors + [color]) { return true }
    }

    return false
  }

  stripes = colors.chunks_by(color => color).map(run => Stripe { color: run[0], rows: run.size })
  for policy in Policy.all {
    _ = Plan.of(project, allotter.propose(Design { stripes, policy })) catch _ { continue }
    return true
  }

  false
}

test "a small project that asks for colors gets a plan whenever some coloring makes one" (
  sample: Sample,
  asks: Asks,
) {
  project = project_file.read(sample.asking(asks, max_rows: 3).text())
  var allotter = Allotter(project)
  was_found = {
    _ = design(project, 1, effort: 300)
    true
  } catch _ {
    false
  }

  expect was_found == can_color(edit allotter, project, [])
}

test "yarn that's only just enough is used to the last stitch" {
  project = exact_project([
    "carry 0 rows\nball 1.5 g red\nball 0.7 g blue\nball 1 g gold",
    "piece body: round, single\n30 rows of 10",
  ])
  plan = design(project, each(1..=5))
  expect [0, 1, 2].all(ball => plan.remainder(ball).left == 0)
}

test "three colors can be knitted flat in stripes of one row, and two can't" {
  two = "stripes 1 to 1 rows\nball 9 g red\nball 9 g blue\npiece back: flat, single\n30 rows of 10"
  expect design(exact_project([two, "ball 9 g gold"]), 1, effort: 20).stripes.size == 30

  project = exact_project([two])
  expect design(project, 1, effort: 20) fails Refusal.wrong_edges
  expect find(project, Requests(project), 1, effort: 20) fails Trouble {
    shortfall: 0,
    wrong_edges: 28,
  }
}

test "a whole cardigan is designed from barely more yarn than one design of it used" {
  roomy = project_file.read(cardigan)
  known = design(roomy, 1, effort: 100)
  var tight = Project { ..roomy, preferences: Preferences { ..roomy.preferences, margin: 0 } }
  for at in 0..tight.balls.size { tight.balls[at].weight = known.remainder(at).used + 0.2 }
  expect design(tight, each(2..=4)).colors.size == 160
}

test "a yoke is knitted from mini skeins, with a larger ball kept for casting it on" {
  // There's 700 g for a sweater of about 400 g. No mini skein can cast on the yoke and knit a row.
  project = project_file.read("""
    {usual_swatch}
    stripes 4 to 8 rows
    ball 50 g red
    ball 50 g blue
    {"ball 5 g red\nball 5 g blue\n".repeat(60)}
    {yoke.split_text("\n\n").list()[2..].join("\n")}
    """)
  expect design(project, 1, effort: 10).colors.size == 172
}

type Rows = Int where 1 <= it <= 30

test "a design is found if scraps cover the short rows and one ball the long ones" (
  before: Rows,
  after: Rows,
  is_flat: Bool,
  is_pair: Bool,
  is_downward: Bool,
  seed: u8,
) {
  // In each color, a scrap can knit any one row of 10, and there's a scrap for each. The large ball
  // has just enough for the row of 100.
  copies = if is_pair { 2 } else { 1 }
  scraps = "ball 0.2 g red\nball 0.2 g blue\n".repeat(copies * (before + after))
  traits = [
    if is_flat { "flat" } else { "round" },
    if is_pair { "pair" } else { "single" },
    if is_downward { "down" } else { "up" },
  ]
  project = exact_project([
    "stripes 4 to 8 rows\nball {copies} g red\nball {copies} g blue\n{scraps}",
    "piece part: {traits.join(" ")}\n{before} rows of 10\nrow 100\n{after} rows of 10",
  ])
  expect design(project, seed, effort: 10).colors.size == before + 1 + after
}

test "a flat sweater's edges aren't lost for good in the hunt for yarn" {
  // There's 15% more of each color than one design takes.
  project = project_file.read("""
    {usual_swatch}
    margin 0%
    stripes 2 to 6 rows
    ball 126.09 g navy
    ball 134.60 g ivory
    ball 128.90 g teal
    piece body: flat, single
    12 rows of 180 in navy
    23 rows of 200
    1 row of 200 in ivory
    57 rows of 200
    piece sleeve: flat, pair
    match top to top of body
    12 rows of 40 in navy
    108 rows from 44 to 68
    piece yoke: flat, single
    above body
    40 rows from 296 to 96
    8 rows of 96 in navy
    """)
  expect design(project, 1).colors.size == project.garment.levels()
}

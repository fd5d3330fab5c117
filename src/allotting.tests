import ./phrases { small_swatch }
import ./plan { Fault, Plan }
import ./project_file
import ./samples { Sample }

// The red balls for six rows of 10, which take 80 stitches and 2 for each join.
fn red_balls(weights: [Str]) -> (List<Size>, Int) {
  balls = weights.map(weight => "ball {weight} g red\n").join("")
  var allotter = Allotter(project_file.read("""
    {small_swatch}
    margin 0%
    tail 1 stitch
    {balls}
    piece body: round, single
    6 rows of 10
    """))
  design = Design { stripes: [Stripe { color: 0, rows: 6 }], policy: :by_stripe }
  (allotter.propose(design).balls[0][0], allotter.assess(design).shortfall)
}

test "the smallest ball that can finish a stripe is used" {
  expect red_balls(["5", "0.82", "0.81"]) == ([1, 1, 1, 1, 1, 1], 0)
}

test "a stripe that no ball can finish is shared, at the start of a row" {
  expect red_balls(["0.32", "0.52"]) == ([1, 1, 1, 1, 0, 0], 0)
  expect red_balls(["0.31", "0.52"]).1 == 1
}

test "a stripe stays on the attached ball, however far it may be carried" {
  for (carry, last_ball) in [(20, 0), (19, 1)] {
    var allotter = Allotter(project_file.read("""
      {small_swatch}
      margin 0%
      tail 1 stitch
      carry {carry} rows
      ball 5 g red
      ball 0.25 g red
      ball 5 g blue
      piece body: round, single
      23 rows of 10
      """))

    // The small red ball can knit the last stripe, but not the first.
    stripes: List<Stripe> = [
      Stripe { color: 0, rows: 2 },
      Stripe { color: 1, rows: 20 },
      Stripe { color: 0, rows: 1 },
    ]
    expect allotter.propose(Design { stripes, policy: :by_stripe }).balls[0][0].last() == last_ball
  }
}

test "the allotter's accounts agree with the plan's" (
  sample: Sample,
  picks: [u8; 24],
  policy: Policy,
) {
  project = sample.project()
  heights = project.preferences.heights
  if project.colors.size < 2 { return }

  var stripes = List<Stripe>(), left = project.garment.levels(), color = 0
  while left > 0 {
    pick = Int(picks[stripes.size])
    color = (color + 1 + pick % (project.colors.size - 1)) % project.colors.size
    rows = min(left, heights.shortest + pick / 2 % (heights.tallest - heights.shortest + 1))
    stripes.push(Stripe { color, rows })
    left -= rows
  }

  var allotter = Allotter(project)
  design = Design { stripes, policy }
  proposal = allotter.propose(design)
  trouble = allotter.assess(design)
  if trouble.wrong_edges > 0 {
    expect Plan.of(project, proposal) fails Fault.wrong_edge
  } else if trouble.shortfall > 0 {
    expect Plan.of(project, proposal) fails Fault.runs_out
  } else {
    plan = Plan.of(project, proposal)
    for at, room in allotter.room {
      expect plan.remainder(at).used.units == allotter.capacities[at] - room
    }
  }
}

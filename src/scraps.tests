import ./allotting { Policy }
import ./phrases { small_swatch }
import ./planner
import ./project_file
import ./samples { Asks, Sample }

// A stitch weighs 0.01 g, and the garment has 1,600.
fn project_with_balls(balls: [Str]) -> Project {
  project_file.read("""
    {small_swatch}
    margin 0%
    {balls.map(ball => "ball {ball}").join("\n")}
    yarn red: swatch 10 stitches, 10 rows, 0.5 g
    piece body: flat, single
    12 rows of 100
    piece sleeve: round, pair, down
    match top to row 2 of body
    row 100
    row 100 in red
    """)
}

test "each bag is the project as it would be written without its smallest colors" {
  balls: List<Str> = [
    "0.5 g gold", "2 g teal", "9 g navy", "0.1 g red", "9 g ivory", "1 g teal", "0.4 g gold",
  ]
  bags = ever_smaller_bags(project_with_balls(balls))
  expect bags.size == 2
  expect bags[0].project == project_with_balls(balls.filter(ball => not ball.ends_with("gold")))
  expect bags[1].project == project_with_balls(["9 g navy", "0.1 g red", "9 g ivory"])

  policy = each(Policy.all)
  expect bags[1].restore(Design { stripes: [Stripe { color: 1, rows: 5 }], policy })
    == Design { stripes: [Stripe { color: 3, rows: 5 }], policy }
}

test "there's no bag that has too little yarn, or too few colors" {
  expect ever_smaller_bags(project_with_balls(["5 g red", "5.5 g navy", "0.9 g gold"])).is_empty()
  expect ever_smaller_bags(project_with_balls(["90 g red", "0.9 g gold"])).is_empty()
}

test "a color is usable as soon as it can knit the cheapest stripe" {
  // That's the top row of the body, with its binding off and two tails.
  start: List<Str> = ["9 g red", "9 g navy"]
  expect usable_bag(project_with_balls(start + ["2.24 g gold"])) is none
  expect usable_bag(project_with_balls(start + ["2.23 g gold"])) is some(bag) and bag.kept == [0, 1]
}

test "no color that a plan uses unasked is taken for too small" (sample: Sample, asks: Asks) {
  var written = sample.asking(asks)
  for edit ball in written.balls { ball.weight += 1000 }
  project = project_file.read(written.text())
  plan = planner.design(project, 1, effort: 10) catch _ { return }
  for color in Set.of(plan.colors) {
    if project.asked_colors().has(color) { continue }
    var used = 0
    for at, ball in project.balls {
      if ball.color == color { used += plan.remainder(at).used.units }
    }

    expect F64(used) >= least_stripe(project)
  }
}

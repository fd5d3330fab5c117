// Which refusal a project gets. Shortages are in shortage.tests.
import ./plan { Stripe }
import ./project_file
import ./samples { Sample, exact_project }
import ./written { WrittenBall }

test "one color is enough only for one stripe" {
  expect design(
    exact_project(["ball 9 g red\npiece body: round, single\n8 rows of 10"]),
    1,
  ).stripes.size == 1
  expect design(
    exact_project(["ball 9 g red\npiece body: round, single\n9 rows of 10"]),
    1,
  ) fails Refusal.one_color
}

test "one color is enough for a tall garment just if every row of it is asked for" {
  start = "ball 900 g red\npiece body: round, single\n10000 rows of 1 in red"
  expect design(exact_project([start, "row 1 in red"]), 1, effort: 1).stripes
    == [Stripe { color: 0, rows: 10_001 }]
  expect design(exact_project([start, "row 1"]), 1) fails Refusal.one_color
}

test "there may be yarn enough in all, but too little to keep neighbors distinct" {
  project =
    exact_project(["ball 90 g red\nball 0.05 g blue\npiece body: round, single\n12 rows of 10"])
  expect design(project, 1) fails Refusal.runs_out(15, false)
}

test "a flat piece that's short of yarn isn't blamed on its edges" {
  // Stripes of one row would save blue, but leave red at the wrong edge.
  project = exact_project([
    "stripes 1 to 2 rows\nball 90 g red\nball 0.05 g blue",
    "piece body: flat, single\n60 rows of 100\n30 rows of 10",
  ])
  expect design(project, each(1..=3)) fails Refusal.runs_out(_, false)
}

test "edges are blamed only if two colors have just one odd height to choose from" (
  sample: Sample,
  seed: u8,
) {
  // There's plenty of one color, and scraps of the rest. Most rows are long.
  var written = sample.written()
  written.balls[0] = WrittenBall { hue: :moss, weight: 1_000_000 }
  written.balls.truncate(each(2, 3))
  written.pieces[0].is_flat = true
  written.pieces[0].row_lines = [:repeated(60, 100), :repeated(30, 10)]
  project = project_file.read(written.text())
  _ = design(project, seed, effort: 10) catch failure {
    is_one_odd_height = written.shortest() == written.tallest() and written.tallest() % 2 == 1
    expect failure is :runs_out(_, false) | :wrong_edges  // There's enough yarn in all.
    expect (failure == :wrong_edges) == (project.colors.size == 2 and is_one_odd_height)
  }
}

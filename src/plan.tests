import ./phrases { small_swatch }
import ./project_file

// A stitch weighs 0.01 g. Balls 0 and 2 are red, and ball 1 is blue.
fn small_project(blue_weight: Str = "1") -> Project {
  project_file.read("""
    {small_swatch}
    margin 50%
    tail 1 stitch
    stripes 2 to 3 rows
    ball 5 g red
    ball {blue_weight} g blue
    ball 1 g red
    piece back: flat, single
    6 rows of 10
    piece sleeve: round, pair
    match top to top of back
    3 rows of 4
    """)
}

fn stripes_of(pairs: [(Size, Height)]) -> List<Stripe> {
  pairs.map(((color, rows)) => Stripe { color, rows })
}

fn good_proposal() -> Proposal {
  Proposal {
    stripes: stripes_of([(0, 2), (1, 2), (0, 2)]),
    balls: [[[0, 0, 1, 1, 0, 0]], [[1, 0, 0], [1, 2, 2]]],
  }
}

test "a good proposal becomes a plan, with what's left of each ball" {
  plan = Plan.of(small_project(), good_proposal())
  expect plan.colors == [0, 0, 1, 1, 0, 0]
  expect plan.pieces[1][1].map(row => row.color) == [1, 0, 0]

  // The back takes 60 + 2 + 2 carried, and the first sleeve 12 + 2.
  expect plan.remainder(0) == Remainder { used: 0.78, left: 4.22 }
  expect plan.remainder(1) == Remainder { used: 0.42, left: 0.58 }
  expect plan.remainder(2) == Remainder { used: 0.14, left: 0.86 }
}

test "a ball may be used right down to its margin, and no further" {
  expect Plan.of(small_project("0.84"), good_proposal()).remainder(1).left == 0.42
  expect Plan.of(small_project("0.83"), good_proposal()) fails Fault.runs_out
}

test "stripes that are too short, too tall or the same as a neighbor are refused" {
  for stripes in [
    stripes_of([(0, 2), (1, 1), (0, 3)]),
    stripes_of([(0, 2), (1, 4)]),
    stripes_of([(0, 2), (0, 2), (1, 2)]),
  ] {
    expect Plan.of(small_project(), Proposal { ..good_proposal(), stripes }) fails Fault.bad_stripes
  }
}

test "a proposal that leaves out a stripe, a piece, a sleeve or a row is refused" {
  var proposal = good_proposal()
  match each(0..4) {
    0 => proposal.stripes.truncate(2)
    1 => proposal.balls.truncate(1)
    2 => proposal.balls[1].truncate(1)
    else => proposal.balls[1][1].truncate(2)
  }

  expect Plan.of(small_project(), proposal) fails Fault.missing_rows
}

test "a ball of another color, or one that doesn't exist, is refused" {
  var proposal = good_proposal()
  proposal.balls[1][1][2] = each(1, 3)
  expect Plan.of(small_project(), proposal) fails Fault.wrong_ball
}

test "a color that's waiting at the other edge is refused" {
  proposal = Proposal {
    stripes: stripes_of([(0, 2), (1, 3), (0, 1)]),
    balls: [[[0, 0, 1, 1, 1, 0]], [[1, 1, 0], [1, 1, 0]]],
  }

  expect Plan.of(small_project("5"), proposal) fails Fault.wrong_edge
}

// Knits these stripes from a ball of red (0) and one of blue (1). A sleeve hangs from the body's
// top.
fn plan_for(body: Str, sleeve: Str, pairs: [(Size, Height)]) -> Plan {
  project = project_file.read("""
    {small_swatch}
    stripes 2 to 3 rows
    ball 500 g red
    ball 500 g blue
    piece body: round, single
    {body}
    piece sleeve: round, pair, down
    match top to top of body
    {sleeve}
    """)
  stripes = stripes_of(pairs)
  colors = colors_by_level(stripes)
  hanging = colors.reversed()
  hanging_rows = copy hanging[..project.garment.pieces[1].piece.rows()]
  Plan.of(project, Proposal { stripes, balls: [[colors], [hanging_rows, hanging_rows]] })
}

test "a row that isn't in the color that was asked for is refused" {
  stripes: List<(Size, Height)> = [(0, 2), (1, 2)]
  expect plan_for("row 1 in red\nrows 1 1 1", "row 1 in blue\nrows 1 1", stripes).colors
    == [0, 0, 1, 1]
  expect plan_for("row 1 in blue\nrows 1 1 1", "row 1", stripes) fails Fault.wrong_color
  expect plan_for("4 rows of 1", "rows 1 1\nrow 1 in blue", stripes) fails Fault.wrong_color
  expect plan_for("rows 1 1\nrows 1 1 in blue", "row 1 in red", stripes) fails Fault.wrong_color
}

test "a stripe may have any height just if its color is asked for all the way up it" {
  ribbed = "4 rows of 1 in red\n4 rows of 1"
  expect plan_for(ribbed, "row 1", [(0, 4), (1, 2), (0, 2)]).stripes.size == 3
  expect plan_for(ribbed, "row 1", [(0, 5), (1, 3)]) fails Fault.bad_stripes
  expect plan_for(ribbed, "row 1", [(0, 4), (1, 4)]) fails Fault.bad_stripes
  expect plan_for(ribbed, "row 1", [(0, 4), (1, 1), (0, 3)]) fails Fault.bad_stripes
  expect plan_for(ribbed, "row 1", [(0, 2), (0, 2), (1, 2), (0, 2)]) fails Fault.bad_stripes

  // The sleeve asks for the fifth row, or for a trim there.
  expect plan_for(ribbed, "rows 1 1 1\nrow 1 in red", [(0, 5), (1, 3)]).stripes.size == 2
  expect plan_for(ribbed, "rows 1 1 1\nrow 1 in blue", [(0, 4), (1, 1), (0, 3)]).stripes.size == 3
}

test "a stripe that's asked for may be taller than any number in a project" {
  body = "10000 rows of 1 in red\nrow 1 in red\nrow 1"
  expect plan_for(body, "row 1", [(0, 10_001), (1, 1)]).colors.size == 10_002
}

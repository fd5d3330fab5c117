// Lemmas for plan.stet. Most add up a plan's yarn, either by ball or by piece.
part of plan

// What the rows take from the first `balls` balls.
spec fn yarn_from_first(pieces: [List<List<Row>>], balls: Int) -> Int {
  pieces.sum(copies => copies.sum(rows => rows.sum(row => if row.ball < balls {
    row.yarn
  } else {
    0
  })))
}

proof fn one_more_ball(pieces: [List<List<Row>>], ball: Int) {
  claim yarn_from_first(pieces, ball + 1)
    == yarn_from_first(pieces, ball) + yarn_taken(pieces, ball)
}

proof fn first_balls_suffice(plan: Plan, balls: Size) {
  require balls <= plan.project.balls.size
  claim yarn_from_first(plan.pieces, balls)
    <= plan.project.balls[..balls].sum(ball => plan.project.capacity(ball))

  if balls > 0 {
    first_balls_suffice(plan, balls - 1)
    one_more_ball(plan.pieces, balls - 1)
  }
}

proof fn copy_takes_its_stitches(project: Project, colors: [Size], placed: Placed, rows: [Row]) {
  require is_one_copy(project, colors, placed, rows)
  claim placed.piece.stitches.sum()
    <= rows.sum(row => if row.ball < project.balls.size { row.yarn } else { 0 })
}

proof fn rows_take_their_stitches(plan: Plan, pieces: Size) {
  require pieces <= plan.pieces.size
  claim stitches_in(plan.project.garment.pieces[..pieces])
    <= yarn_from_first(plan.pieces[..pieces], plan.project.balls.size)

  if pieces > 0 {
    rows_take_their_stitches(plan, pieces - 1)
    placed = plan.project.garment.pieces[pieces - 1]
    copy_takes_its_stitches(plan.project, plan.colors, placed, plan.pieces[pieces - 1][0])
    if placed.piece.is_pair {
      copy_takes_its_stitches(plan.project, plan.colors, placed, plan.pieces[pieces - 1][1])
    }
  }
}

// Some piece has a row at that level, and the row's ball has one of the project's colors.
proof fn level_has_a_known_color(plan: Plan, level: Size) {
  require level < plan.colors.size
  claim plan.colors[level] < plan.project.colors.size

  garment = plan.project.garment
  height = garment.bottom + level
  if garment.pieces.find_where(placed => placed.spans(height)) is some(at) {
    placed = garment.pieces[at]
    rise = height - placed.bottom
    row = if placed.piece.is_downward { placed.piece.rows() - 1 - rise } else { rise }
    prove plan.pieces[at][0][row].color == plan.colors[level]
  }
}

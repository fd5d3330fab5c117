// Lemmas for plan.stet. Most add up a plan's yarn, either by ball or by piece.
part of plan

// What the rows take from the first `balls` balls.
spec fn yarn_from_first(pieces: [List<List<Row>>], balls: Int) -> Int {
  pieces.sum(copies => copies.sum(rows => rows.sum(row => if row.ball < balls {
    row.yarn
  } else {
    0
  })))
}

proof fn one_more_ball(pieces: [List<List<Row>>], ball: Int) {
  claim yarn_from_first(pieces, ball + 1)
    == yarn_from_first(pieces, ball) + yarn_taken(pieces, ball)
}

proof fn first_balls_suffice(plan: Plan, balls: Size) {
  require balls <= plan.project.balls.size
  claim yarn_from_first(plan.pieces, balls)
    <= plan.project.balls[..balls].sum(ball => plan.project.capacity(ball))

  if balls > 0 {
    first_balls_suffice(plan, balls - 1)
    one_more_ball(plan.pieces, balls - 1)
  }
}

proof fn copy_takes_its_stitches(project: Project, colors: [Size], placed: Placed, rows: [Row]) {
  require is_one_copy(project, colors, placed, rows)
  claim placed.piece.stitches.sum()
    <= rows.sum(row => if row.ball < project.balls.size { row.yarn } else { 0 })
}

proof fn rows_take_their_stitches(plan: Plan, pieces: Size) {
  require pieces <= plan.pieces.size
  claim stitches_in(plan.project.garment.pieces[..pieces])
    <= yarn_from_first(plan.pieces[..pieces], plan.project.balls.size)

  if pieces > 0 {
    rows_take_their_stitches(plan, pieces - 1)
    placed = plan.project.garment.pieces[pieces - 1]
    copy_takes_its_stitches(plan.project, plan.colors, placed, plan.pieces[pieces - 1][0])
    if placed.piece.is_pair {
      copy_takes_its_stitches(plan.project, plan.colors, placed, plan.pieces[pieces - 1][1])
    }
  }
}

// Some piece has a row at that level, and the row's ball has one of the project's colors.
proof fn level_has_a_known_color(plan: Plan, level: Size) {
  require level < plan.colors.size
  claim plan.colors[level] < plan.project.colors.size

  garment = plan.project.garment
  height = garment.bottom + level
  if garment.pieces.find_where(placed => placed.spans(height)) is some(at) {
    placed = garment.pieces[at]
    rise = height - placed.bottom
    row = if placed.piece.is_downward { placed.piece.rows() - 1 - rise } else { rise }
    prove plan.pieces[at][0][row].color == plan.colors[level]
  }
}

// What the rows take from those of the first `balls` balls that have this color.
spec fn color_from_first(plan: Plan, pieces: [List<List<Row>>], color: Size, balls: Int) -> Int {
  pieces.sum(copies => copies.sum(rows => copy_from_first(plan.project, rows, color, balls)))
}

spec fn copy_from_first(project: Project, rows: [Row], color: Size, balls: Int) -> Int {
  rows.sum(row => if row.ball < balls and project.balls.get(row.ball)?.color == color {
    row.yarn
  } else {
    0
  })
}

proof fn one_more_ball_of_color(plan: Plan, pieces: [List<List<Row>>], color: Size, ball: Size) {
  require ball < plan.project.balls.size
  claim color_from_first(plan, pieces, color, ball + 1)
    == color_from_first(plan, pieces, color, ball)
      + if plan.project.balls[ball].color == color { yarn_taken(pieces, ball) } else { 0 }
}

proof fn first_balls_of_color_suffice(plan: Plan, color: Size, balls: Size) {
  require balls <= plan.project.balls.size
  claim color_from_first(plan, plan.pieces, color, balls)
    <= plan.project.balls[..balls].sum(ball => if ball.color == color {
      plan.project.capacity(ball)
    } else {
      0
    })

  if balls > 0 {
    first_balls_of_color_suffice(plan, color, balls - 1)
    one_more_ball_of_color(plan, plan.pieces, color, balls - 1)
  }
}

proof fn level_has_its_asked_color(plan: Plan, level: Size, color: Size) {
  require level < plan.colors.size and plan.project.asks_for(level, color)
  claim plan.colors[level] == color
}

proof fn copy_takes_what_is_due(plan: Plan, color: Size, placed: Placed, rows: [Row], done: Size) {
  spec project = plan.project

  require is_one_copy(project, plan.colors, placed, rows) and done <= rows.size

  spec due = due_in_rows(placed, done, project.garment.bottom, project.asked_colors(), color)
  spec taken = copy_from_first(project, rows[..done], color, project.balls.size)

  // The first row in the color has to join it.
  claim if rows[..done].any(row => row.color == color) {
    due + 2 * project.preferences.tail <= taken
  } else {
    due == 0 and taken >= 0
  }

  if done > 0 {
    copy_takes_what_is_due(plan, color, placed, rows, done - 1)
    level = project.garment.level(placed, done - 1)
    if project.asked_colors().get(level) is some(asked) and asked == color {
      level_has_its_asked_color(plan, level, color)
    }
  }
}

proof fn rows_take_what_is_due(plan: Plan, color: Size, pieces: Size) {
  spec garment = plan.project.garment

  require pieces <= plan.pieces.size

  claim due_in(
    garment.pieces[..pieces],
    garment.bottom,
    plan.project.asked_colors(),
    plan.project.preferences.tail,
    color,
  ) <= color_from_first(plan, plan.pieces[..pieces], color, plan.project.balls.size)

  if pieces > 0 {
    rows_take_what_is_due(plan, color, pieces - 1)
    placed = garment.pieces[pieces - 1]
    copy_takes_what_is_due(plan, color, placed, plan.pieces[pieces - 1][0], placed.piece.rows())
    if placed.piece.is_pair {
      copy_takes_what_is_due(plan, color, placed, plan.pieces[pieces - 1][1], placed.piece.rows())
    }
  }
}

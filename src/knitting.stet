// The rows of one piece as they're knitted: where each row's yarn comes from, and what it takes.
import ./project { Preferences }
import ./yarn { Count }

// A row either joins a cut end, or uses yarn that's still attached and was idle for some rows.
pub type Start = joined | attached(idle_rows: Size)

// `yarn` is all that the row takes from its ball, in stitches.
pub data Row { stitches: Count, color: Size, ball: Size, start: Start, yarn: Size }

pub type Edge = right | left

// A flat piece's first row runs from right to left, as seen from the right side of the fabric.
pub fn starting_edge(row: Int) -> Edge {
  if row % 2 == 0 { :right } else { :left }
}

pub fn ending_edge(row: Int) -> Edge {
  if row % 2 == 0 { :left } else { :right }
}

pub proof fn rows_go_back_and_forth(row: Size) {
  claim starting_edge(0) == :right
  claim ending_edge(row) != starting_edge(row) and starting_edge(row + 1) == ending_edge(row)
}

// Whether `earlier` is the last row before `later` to have its color.
pub spec fn is_last_use(rows: [Row], earlier: Int, later: Int) -> Bool {
  0 <= earlier < later < rows.size
    and rows[earlier].color == rows[later].color
    and every between in earlier + 1..later { rows[between].color != rows[later].color }
}

// Whether yarn that a row takes to be attached really was left there, by the same ball.
pub spec fn has_its_yarn(rows: [Row], at: Int, preferences: Preferences) -> Bool {
  if 0 <= at < rows.size and rows[at].start is :attached(idle_rows) {
    idle_rows <= preferences.carry
      and is_last_use(rows, at - 1 - idle_rows, at)
      and rows[at - 1 - idle_rows].ball == rows[at].ball
  } else {
    true
  }
}

// Casting on and binding off each count as one more row. A join pays for its own tail, and for the
// one that's left when that yarn is cut. Carrying takes a stitch's worth for each row that it
// passes.
pub spec fn yarn_needed(row: Row, at: Int, row_count: Int, preferences: Preferences) -> Int {
  cast_on = if at == 0 { row.stitches } else { 0 }
  bind_off = if at == row_count - 1 { row.stitches } else { 0 }
  row.stitches + cast_on + bind_off + match row.start {
    :joined => 2 * preferences.tail
    :attached(idle_rows) => idle_rows
  }
}

pub spec fn is_accounted(rows: [Row], preferences: Preferences) -> Bool {
  every at in 0..rows.size {
    has_its_yarn(rows, at, preferences)
      and rows[at].yarn == yarn_needed(rows[at], at, rows.size, preferences)
  }
}

// What has been chosen for a row.
pub data Choice { stitches: Count, color: Size, ball: Size }

pub fn knit(choices: [Choice], preferences: Preferences) -> List<Row> {
  claim result.size == choices.size
  claim every at, choice in choices {
    result[at].stitches == choice.stitches
      and result[at].color == choice.color
      and result[at].ball == choice.ball
  }

  claim is_accounted(result, preferences)

  List.filled_by(choices.size, at => knit_row(choices, at, preferences))
}

fn knit_row(choices: [Choice], at: Size, preferences: Preferences) -> Row {
  Choice { stitches, color, ball } = choices[at]
  var start = Start.joined, yarn = stitches + 2 * preferences.tail
  if choices[..at].find_last_where(choice => choice.color == color) is some(last)
      and choices[last].ball == ball
      and at - last - 1 <= preferences.carry {
    start = :attached(at - last - 1)
    yarn = stitches + (at - last - 1)
  }

  if at == 0 { yarn += stitches }
  if at == choices.size - 1 { yarn += stitches }
  Row { stitches, color, ball, start, yarn }
}

// Whether, if these rows are knitted flat, each color is next needed at the edge where it was left.
pub spec fn meets_waiting_yarn(rows: [Row]) -> Bool {
  every later in 0..rows.size {
    every earlier in 0..later {
      if is_last_use(rows, earlier, later) { ending_edge(earlier) == starting_edge(later) }
    }
  }
}

pub fn can_knit_flat(rows: [Row]) -> Bool {
  claim result == meets_waiting_yarn(rows)

  for later, row in rows {
    if rows[..later].find_last_where(other => other.color == row.color) is some(earlier)
        and ending_edge(earlier) != starting_edge(later) {
      return false
    }
  }

  true
}

// Writes a plan as text for the knitter.
import unicode
import ./garment { Piece }
import ./knitting { Edge, Row }
import ./plan { Plan }
import ./yarn { Yarn }

pub fn write(plan: Plan) -> Text {
  var sections: List<Text> = [stripes_section(plan)]
  if plan.project.has_yarn_lines() { sections.push(weights_section(plan)) }
  sections.push(yarn_section(plan))
  for at, copies in plan.pieces {
    piece = plan.project.garment.pieces[at].piece
    for nth, rows in copies {
      sections.push(piece_heading(piece, nth) + rows_table(plan, piece, rows))
    }
  }

  sections.join("\n")
}

fn stripes_section(plan: Plan) -> Text {
  var lines: List<List<Text>> = [["Stripe", "Rows", "Color"]]
  for at, stripe in plan.stripes {
    lines.push(["{at + 1}", "{stripe.rows}", plan.project.colors[stripe.color].name])
  }

  "Stripes, from the bottom up\n" + unicode.format_table(lines, [:right, :right])
}

fn weights_section(plan: Plan) -> Text {
  var lines: List<List<Text>> = [["Color", "Weight", "From"]]
  for at, own in plan.project.yarns {
    lines.push([plan.project.colors[at].name, "{own.stitch.weigh(1000)} g", source(own)])
  }

  "Weight of 1000 stitches\n" + unicode.format_table(lines, [:left, :right])
}

fn source(own: Yarn) -> Text {
  description = own.description else return "main swatch"
  measure = match description.measure {
    :swatch(_) => "own swatch"
    :band(_) => "band"
  }

  if description.is_double { "{measure}, held double" } else { measure }
}

fn yarn_section(plan: Plan) -> Text {
  var lines: List<List<Text>> = [["Ball", "Color", "Weight", "Used", "Left"]]
  for at, ball in plan.project.balls {
    remainder = plan.remainder(at)
    color = plan.project.colors[ball.color].name
    lines.push(["{at + 1}", color, "{ball.weight} g", "{remainder.used} g", "{remainder.left} g"])
  }

  "Yarn, with at least {plan.project.preferences.margin}% of each ball to spare\n"
    + unicode.format_table(lines, [:right, :left, :right, :right, :right])
}

fn piece_heading(piece: Piece, nth: Size) -> Text {
  which = if piece.is_pair { " {nth + 1} of 2" } else { "" }
  direction = if piece.is_downward { "top down" } else { "bottom up" }
  shape = if piece.is_flat {
    "flat, with odd rows starting at the right edge"
  } else {
    "in the round"
  }

  "Knit {piece.name}{which}: {direction}, {shape}\n"
}

fn rows_table(plan: Plan, piece: Piece, rows: [Row]) -> Text {
  waits = waits_after(rows)
  var lines: List<List<Text>> = [["Row", "Stitches", "Color", "Ball", "Before the row", "After it"]]
  for at, row in rows {
    join = if plan.project.yarns[row.color].is_double() { "join double" } else { "join" }
    before = match row.start {
      :joined => join + place(piece, knitting.starting_edge(at))
      :attached(0) => ""
      :attached(_) => "pick up" + place(piece, knitting.starting_edge(at))
    }

    after = match waits[at] {
      none => "cut"
      some(0) => ""
      some(idle_rows) =>
        "carry up to row {at + idle_rows + 2}" + place(piece, knitting.ending_edge(at))
    }

    color = plan.project.colors[row.color].name
    lines.push(["{at + 1}", "{row.stitches}", color, "{row.ball + 1}", before, after])
  }

  unicode.format_table(lines, [:right, :right, :left, :right])
}

fn place(piece: Piece, edge: Edge) -> Text {
  if piece.is_flat { " at {edge.name} edge" } else { "" }
}

// For each row, how many rows its yarn then lies idle, or none if it's cut.
fn waits_after(rows: [Row]) -> List<Size?> {
  claim result.size == rows.size

  // Yarn is only left attached for a row that picks it up.
  claim every at, wait in result {
    if wait is some(idle_rows) { rows.get(at + 1 + idle_rows)?.start == :attached(idle_rows) }
  }

  // Yarn that a row picks up is never cut.
  claim every at, row in rows {
    if row.start is :attached(idle_rows) { result.get(at - 1 - idle_rows) is some(some(_)) }
  }

  var waits: List<Size?> = List.filled(rows.size, none)
  for at, row in rows {
    if row.start is :attached(idle_rows) { waits[at - 1 - idle_rows] = idle_rows }
  }

  waits
}

// A plan that keeps every rule. Anything may propose one, and only `Plan.of` can make one.
part proofs/plan

import ./garment { Join, Placed }
import ./knitting { Choice, Row }
import ./project { Heights, Project, stitches_in }
import ./shortage { due_in, due_in_rows, stitches_due }
import ./yarn { Grams }

// Several lines of rows may ask for one color, so a stripe can be taller than any number in a
// project.
pub type Height = Size where it >= 1
pub data Stripe { color: Size, rows: Height }

// The stripes from the bottom up, and the ball for each row of each copy of each piece.
pub data Proposal { stripes: List<Stripe>, balls: List<List<List<Size>>> }

pub type Fault = bad_stripes | missing_rows | wrong_color | wrong_ball | wrong_edge | runs_out

pub type Plan {
  pub readonly project: Project,
  pub readonly stripes: List<Stripe>,
  pub readonly colors: List<Size>,             // One for each level.
  pub readonly pieces: List<List<List<Row>>>,  // The rows of each copy of each piece.
}
  claim are_good_stripes(@stripes, @project.preferences.heights, @project.asked_colors())
  claim @colors == colors_by_level(@stripes) and @colors.size == @project.garment.levels()
  claim @pieces.size == @project.garment.pieces.size
  claim every at, copies in @pieces {
    is_knitted(@project, @colors, @project.garment.pieces[at], copies)
  }
  claim every at, ball in @project.balls { yarn_taken(@pieces, at) <= @project.capacity(ball) }

// The top stripe may be short, so that any number of rows can be filled.
spec fn are_good_stripes(stripes: [Stripe], heights: Heights, asked: [Size?]) -> Bool {
  every at, stripe in stripes {
    is_top = at + 1 == stripes.size
    is_in_range = stripe.rows <= heights.tallest and (is_top or stripe.rows >= heights.shortest)
    (is_top or stripe.color != stripes[at + 1].color)
      and (is_in_range or is_all_asked_for(stripe, stripes[..at].sum(lower => lower.rows), asked))
  }
}

spec fn is_all_asked_for(stripe: Stripe, bottom: Int, asked: [Size?]) -> Bool {
  every level in bottom..bottom + stripe.rows {
    0 <= level < asked.size and asked[level] == stripe.color
  }
}

spec fn is_knitted(project: Project, colors: [Size], placed: Placed, copies: [List<Row>]) -> Bool {
  copies.size == placed.piece.copies()
    and every rows in copies { is_one_copy(project, colors, placed, rows) }
}

spec fn is_one_copy(project: Project, colors: [Size], placed: Placed, rows: [Row]) -> Bool {
  rows.size == placed.piece.rows()
    and knitting.is_accounted(rows, project.preferences)
    and (not placed.piece.is_flat or knitting.meets_waiting_yarn(rows))
    and every at, row in rows {
      row.stitches == placed.piece.stitches[at]
        and colors.get(project.garment.level(placed, at)) == row.color
        and (placed.piece.colors[at] is none or placed.piece.colors[at] == row.color)
        and row.ball < project.balls.size
        and project.balls[row.ball].color == row.color
    }
}

spec fn yarn_taken(pieces: [List<List<Row>>], ball: Int) -> Int {
  pieces.sum(copies => copies.sum(rows => rows.sum(row => if row.ball == ball {
    row.yarn
  } else {
    0
  })))
}

fn add_up_yarn(pieces: [List<List<Row>>], ball: Size) -> Size {
  claim result == yarn_taken(pieces, ball)

  pieces.sum(copies => copies.sum(rows => rows.sum(row => if row.ball == ball {
    row.yarn
  } else {
    0
  })))
}

// Each stripe colors as many levels as it has rows, starting just above the stripes before it.
fn colors_by_level(stripes: [Stripe]) -> List<Size> {
  claim result.size == stripes.sum(stripe => stripe.rows)
  claim every at, stripe in stripes {
    start = stripes[..at].sum(lower => lower.rows)
    every level in start..start + stripe.rows { result.get(level) == stripe.color }
  }

  stripes.flat_map(stripe => List.filled(stripe.rows, stripe.color))
}

pub fn Plan.of(take project: Project, proposal: Proposal) -> Plan {
  claim if succeeds { identical(result.project, old project) }

  check_stripes(proposal.stripes, project.preferences.heights, project.asked_colors())
  colors = colors_by_level(proposal.stripes)
  if colors.size != project.garment.levels() { fail Fault.missing_rows }
  if proposal.balls.size != project.garment.pieces.size { fail Fault.missing_rows }

  var pieces = List<List<List<Row>>>()
  for at, placed in project.garment.pieces {
    pieces.push(knit_copies(project, colors, placed, proposal.balls[at]))
  }

  for at, ball in project.balls {
    if add_up_yarn(pieces, at) > project.capacity(ball) { fail Fault.runs_out }
  }

  Plan { project, stripes: proposal.stripes, colors, pieces }
}

fn check_stripes(stripes: [Stripe], heights: Heights, asked: [Size?]) {
  claim succeeds == are_good_stripes(stripes, heights, asked)

  var bottom = 0
  for at, stripe in stripes {
    invariant bottom == stripes[..at].sum(lower => lower.rows)

    next = stripes.get(at + 1)
    if next?.color == stripe.color { fail Fault.bad_stripes }
    top = bottom + stripe.rows
    if stripe.rows > heights.tallest or (next is not none and stripe.rows < heights.shortest) {
      if top > asked.size or asked[bottom..top].any(color => color != stripe.color) {
        fail Fault.bad_stripes
      }
    }

    bottom = top
  }
}

fn knit_copies(
  project: Project,
  colors: [Size],
  placed: Placed,
  balls: [List<Size>],
) -> List<List<Row>> {
  claim if succeeds { is_knitted(project, colors, placed, result) }

  if balls.size != placed.piece.copies() { fail Fault.missing_rows }
  var copies = List<List<Row>>()
  for ball_by_row in balls { copies.push(knit_copy(project, colors, placed, ball_by_row)) }
  copies
}

fn knit_copy(project: Project, colors: [Size], placed: Placed, balls: [Size]) -> List<Row> {
  claim if succeeds { is_one_copy(project, colors, placed, result) }

  if balls.size != placed.piece.rows() { fail Fault.missing_rows }
  choices = List.filled_by(balls.size, at => Choice {
    stitches: placed.piece.stitches[at],
    color: colors[project.garment.level(placed, at)],
    ball: balls[at],
  })

  for at, asked in placed.piece.colors {
    if asked is some(color) and choices[at].color != color { fail Fault.wrong_color }
  }

  if choices.any(choice => project.balls.get(choice.ball)?.color != choice.color) {
    fail Fault.wrong_ball
  }

  rows = knitting.knit(choices, project.preferences)
  if placed.piece.is_flat and not knitting.can_knit_flat(rows) { fail Fault.wrong_edge }
  rows
}

pub data Remainder { used: Grams, left: Grams }

pub fn Plan.remainder(self, ball: Size) -> Remainder {
  require ball < @project.balls.size
  spec weight = @project.balls[ball].weight.units
  spec stitch = @project.yarns[@project.balls[ball].color].stitch
  spec taken = yarn_taken(@pieces, ball)

  // What's used is what the rows take of this color's yarn, rounded up to a hundredth of a gram.
  claim yarn.covers(stitch, result.used.units, taken)
  claim not yarn.covers(stitch, result.used.units - 1, taken)
  claim result.used.units + result.left.units == weight

  // No ball runs out, or even dips into its margin.
  claim result.left.units >= 0 and result.left.units * 100 >= weight * @project.preferences.margin

  used = @project.yarns[@project.balls[ball].color].stitch.weigh(add_up_yarn(@pieces, ball))
  Remainder { used, left: @project.balls[ball].weight - used }
}

// Both of a pair, such as the sleeves, are there and have the same colors.
pub proof fn pairs_match(plan: Plan, piece: Size, row: Size) {
  require piece < plan.pieces.size and plan.project.garment.pieces[piece].piece.is_pair
  require row < plan.project.garment.pieces[piece].piece.rows()
  claim plan.pieces[piece].size == 2
  claim plan.pieces[piece][0][row].color == plan.pieces[piece][1][row].color
}

// Rows at the same height have the same color, in whichever pieces they are. A Garment's own claim
// says that the heights follow the joins.
pub proof fn stripes_line_up(plan: Plan, a: Size, a_row: Size, b: Size, b_row: Size) {
  spec placed = plan.project.garment.pieces

  require a < placed.size and a_row < placed[a].piece.rows()
  require b < placed.size and b_row < placed[b].piece.rows()
  require placed[a].height(a_row) == placed[b].height(b_row)

  claim every a_rows in plan.pieces[a] {
    every b_rows in plan.pieces[b] { a_rows[a_row].color == b_rows[b_row].color }
  }
}

// The stripes begin at the garment's bottom edge, and each row has the color of the one it lies in.
pub proof fn rows_follow_the_stripes(plan: Plan, piece: Size, row: Size) {
  spec garment = plan.project.garment

  require piece < garment.pieces.size and row < garment.pieces[piece].piece.stitches.size

  claim plan.stripes.sum(stripe => stripe.rows) == garment.top - garment.bottom
  claim every rows in plan.pieces[piece] {
    rows[row].color == plan.colors[garment.pieces[piece].height(row) - garment.bottom]
  }
}

// Where a join says that two rows are level, they have the same color.
pub proof fn joined_rows_match(plan: Plan, piece: Size, join: Join) {
  spec placed = plan.project.garment.pieces

  require piece < placed.size and placed[piece].join == join and join.relation == :beside

  claim every rows in plan.pieces[piece] {
    every other_rows in plan.pieces[join.other] {
      rows[join.row].color == other_rows[join.other_row].color
    }
  }
}

// A row that asks for a color is knitted from a ball of that color, in both of a pair.
pub proof fn requests_are_kept(plan: Plan, piece: Size, row: Size, color: Size) {
  spec placed = plan.project.garment.pieces

  require piece < placed.size and row < placed[piece].piece.rows()
  require placed[piece].piece.colors[row] == color

  claim plan.pieces[piece].size == if placed[piece].piece.is_pair { 2 } else { 1 }
  claim every rows in plan.pieces[piece] {
    rows[row].color == color and plan.project.balls[rows[row].ball].color == color
  }
}

// No plan knits more stitches than the balls have yarn for.
pub proof fn yarn_covers_stitches(plan: Plan) {
  claim plan.project.stitches_needed() <= plan.project.stitches_available()

  rows_take_their_stitches(plan, plan.pieces.size)
  first_balls_suffice(plan, plan.project.balls.size)
}

// Nor do the rows that were asked for in a color take more than that color's balls can knit.
pub proof fn color_covers_what_is_due(plan: Plan, color: Size) {
  claim stitches_due(plan.project, color) <= plan.project.stitches_available_in(color)

  rows_take_what_is_due(plan, color, plan.pieces.size)
  first_balls_of_color_suffice(plan, color, plan.project.balls.size)
}

// With one color, a plan has just one stripe, which is only tall if all of it was asked for.
pub proof fn one_color_makes_one_stripe(plan: Plan) {
  require plan.project.colors.size == 1
  require plan.project.asked_colors().has(none)
  claim plan.project.garment.levels() <= plan.project.preferences.heights.tallest

  level_has_a_known_color(plan, 0)
  if plan.stripes.size > 1 { level_has_a_known_color(plan, plan.stripes[0].rows) }
}

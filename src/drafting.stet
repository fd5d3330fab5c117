// The first draft of the stripes, which the search then repairs and polishes.
//
// It has heights that are allowed, the colors that were asked for, and no color beside itself.
// It may still be short of yarn, or need a color at the wrong edge.
import ./plan { Stripe }
import ./project { Project, RowAt, Supply }
import ./requests { Requests }

// Backtracking stops after about this many visits to a color or a height, so that it's never slow.
const max_visits = 20_000_000

// A retreat also has work that doesn't grow with the colors or the heights, such as noting the dead
// end. Without this allowance for it, a project with few of either could make millions of retreats.
const retreat_overhead = 100

// Its stripes are about as tall as `wanted`.
pub fn draft(project: Project, requests: Requests, widths: [Int], wanted: Int) -> List<Stripe> {
  height = suitable_height(project, wanted)
  if requests.has_any() {
    draft_around_requests(project, requests, widths, height)
  } else {
    draft_evenly(project, widths, height)
  }
}

fn suitable_height(project: Project, wanted: Int) -> Int {
  heights = project.preferences.heights
  if project.colors.size == 1 { return heights.tallest }  // There can be only one stripe.

  // Stripes of an even height leave every color at the same edge.
  if project.garment.has_flat_piece() and wanted % 2 == 1 { heights.beside(wanted) } else { wanted }
}

// In both kinds of draft, a stripe goes to the color that would then have used the least share of
// its yarn. A scrap's supply can be 0, and the extra stitch avoids dividing by that.
fn share_used(stitches: F64, supply: Supply) -> F64 { stitches / (supply.rough + 1.0) }

// Fills the garment with stripes of one height. If a piece is flat, it prefers a color that isn't
// waiting at the far edge.
fn draft_evenly(project: Project, widths: [Int], height: Int) -> List<Stripe> {
  supplies = project.supplies()
  is_flat = project.garment.has_flat_piece()
  var stripes = List<Stripe>(), level = 0
  var used = List.filled(supplies.size, 0.0), left_at: List<Int?> = List.filled(supplies.size, none)
  while level < widths.size {
    rows = min(height, widths.size - level)
    stitches = F64(widths[level..level + rows].sum())
    color = List
        .filled_by(supplies.size, color => color)
        .min_by(
          color => (
            stripes.last()?.color == color,
            is_flat and left_at[color] is some(left) and (level - left) % 2 != 0,
            share_used(used[color] + stitches, supplies[color]),
          )
        )
      else panic("a project has a color")

    stripes.push(Stripe { color, rows })
    level += rows
    used[color] += stitches
    left_at[color] = level
  }

  stripes
}

// Keeps as near to `height` as the requests allow.
//
// Rows that are asked for can make a color change at the far edge of a flat piece, and that only
// works if another color was left there, perhaps long before. The search's small changes seldom
// arrange it, so this backtracks until it has. If there seems to be no way, some edges are wrong.
fn draft_around_requests(
  project: Project,
  requests: Requests,
  widths: [Int],
  height: Int,
) -> List<Stripe> {
  require requests.find_misfit() is none

  var drafter = Drafter(project, requests, widths)
  for wanted in [height, requests.heights.beside(height)] {
    var careful = copy drafter
    careful.mind_edges(project)
    if careful.fill(wanted) is some(stripes) { return stripes }
  }

  drafter.fill(height) else panic("each stripe that fits leaves a way on")
}

// A row of a flat piece that needs a color which is waiting at the other edge.
pub data Snag { color: Size, at: RowAt }

// Where stripes that keep their edges get furthest up the garment, and then can't go on. Returns
// none if they reach the top.
pub fn find_snag(project: Project, requests: Requests) -> Snag? {
  widths = project.widths()
  height = suitable_height(project, project.preferences.heights.tallest)
  var drafter = Drafter(project, requests, widths)
  drafter.mind_edges(project)
  if drafter.fill(height) is not none { return none }

  Gap { color, from, to } = drafter.highest_gap else panic("only an edge can stop stripes that fit")
  garment = project.garment
  for piece, placed in garment.pieces {
    if placed.piece.is_flat
        and garment.row_of(placed, from - 1) is some(below)
        and garment.row_of(placed, to) is some(above) {
      // If the piece is knitted downward, it's the lower stripe that comes later.
      return Snag { color, at: RowAt { piece, row: max(below, above) } }
    }
  }

  panic("a color only waits in a flat piece")
}

type Drafter {
  requests: read Requests,
  widths: [Int],
  supplies: List<Supply>,
  is_asked_for: List<Bool>,
  flat_from: List<Int?>,  // For each level, the lowest bottom of the flat pieces that it crosses.
  steps: List<Step> = [],
  level: Size = 0,
  used: List<F64>,
  left_at: List<Size?>,      // For each color, the level just above its last stripe.
  highest_gap: Gap? = none,  // What stopped the draft where it got furthest.
}

// A color that's needed at level `to`, and would be idle for the odd number of levels `from..to`.
data Gap { color: Size, from: Size, to: Size }

// A stripe, which of the choices it was, and what its color had before it.
data Step { stripe: Stripe, choice: Size, used: F64, left_at: Size? }

// Where a color is waiting, as seen from the start of the next row.
type Wait = nowhere | near_edge | far_edge

// What decides whether a draft can be finished. Colors that no row asks for can stand in for each
// other, so they're only counted.
data Situation { level: Size, asked_below: Size?, asked: List<Wait>, others: [Int; 3] }

fn Drafter.new(project: Project, requests: Requests, widths: [Int]) -> Drafter {
  colors = project.colors.size
  var used = List.filled(colors, 0.0), is_asked_for = List.filled(colors, false)
  for block in requests.blocks {
    used[block.color] += F64(widths[block.from..block.to].sum())
    is_asked_for[block.color] = true
  }

  Drafter {
    requests,
    widths,
    supplies: project.supplies(),
    is_asked_for,
    flat_from: List.filled(widths.size, none),
    used,
    left_at: List.filled(colors, none),
  }
}

fn Drafter.mind_edges(edit self, project: Project) {
  for placed in project.garment.pieces {
    if not placed.piece.is_flat { continue }
    bottom = project.garment.level(placed, placed.piece.bottom_row())
    for edit from in @flat_from[bottom..bottom + placed.piece.rows()] {
      from = min(from else bottom, bottom)
    }
  }
}

fn Drafter.fill(edit self, height: Int) -> List<Stripe>? {
  heights = @requests.heights
  visits = @supplies.size + heights.tallest - heights.shortest + retreat_overhead
  var retreats_left = max_visits / visits
  var dead_ends = Set<Situation>(), choice = 0
  while @level < @widths.size {
    situation = @situation()
    if not dead_ends.has(situation) and @choose(height, choice) is some(stripe) {
      @advance(stripe, choice)
      choice = 0
    } else {
      if @level > (@highest_gap?.to else 0) { @highest_gap = @find_gap(height) }
      if retreats_left == 0 { return none }
      retreats_left -= 1
      dead_ends.add(situation)
      choice = (try @retreat()).choice + 1
    }
  }

  @steps.map(step => step.stripe)
}

// The stripe that's this far down the list of those that could come next, from the best.
fn Drafter.choose(self, height: Int, choice: Size) -> Stripe? {
  stitches = F64(@widths[@level..min(@level + height, @widths.size)].sum())
  below = @steps.last()?.stripe.color
  colors = List
    .filled_by(@supplies.size, color => Size(color))
    .filter(color => color != below and @wait(color) != :far_edge)
    .sorted_by(color => share_used(@used[color] + stitches, @supplies[color]))

  var passed = 0
  for rows in @requests.heights_to_try(@level, height) {
    for color in colors {
      if not @requests.fits(@level, Stripe { color, rows }) { continue }
      if passed == choice { return Stripe { color, rows } }
      passed += 1
    }
  }

  none
}

// A color that could come next if it weren't at the far edge.
fn Drafter.find_gap(self, height: Int) -> Gap? {
  heights = @requests.heights_to_try(@level, height)
  for color, left_at in @left_at {
    if @wait(color) == :far_edge
        and heights.any(rows => @requests.fits(@level, Stripe { color, rows })) {
      return Gap { color, from: try left_at, to: @level }
    }
  }

  none
}

fn Drafter.advance(edit self, stripe: Stripe, choice: Size) {
  Stripe { color, rows } = stripe
  @steps.push(Step { stripe, choice, used: @used[color], left_at: @left_at[color] })
  for level in @level..@level + rows {
    // The rows that were asked for are counted from the start.
    if @requests.asked_rows(level) == 0 { @used[color] += F64(@widths[level]) }
  }

  @level += rows
  @left_at[color] = @level
}

fn Drafter.retreat(edit self) -> Step? {
  step = try @steps.pop()
  @level -= step.stripe.rows
  @used[step.stripe.color] = step.used
  @left_at[step.stripe.color] = step.left_at
  step
}

fn Drafter.wait(self, color: Size) -> Wait {
  (some(left), some(bottom)) = (@left_at[color], @flat_from[@level]) else return :nowhere
  if left <= bottom { :nowhere } else if (@level - left) % 2 == 0 { :near_edge } else { :far_edge }
}

fn Drafter.situation(self) -> Situation {
  var situation = Situation { level: @level, asked_below: none, asked: [], others: [0; 3] }
  for color, is_asked_for in @is_asked_for {
    if is_asked_for {
      situation.asked.push(@wait(color))
      if @left_at[color] == @level { situation.asked_below = color }
    } else {
      situation.others[Int(@wait(color))] += 1
    }
  }

  situation
}

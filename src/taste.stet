// Scores how good a set of stripes would look. These are wishes, and never decide whether a plan is
// allowed. A fault that costs about 1 is one that a knitter would notice.
import ./plan { Stripe }
import ./project { Project }
import ./requests { Block, blocks_of }

pub type Taste {
  wanted_stripes: F64,
  sums: List<Int>,  // The stitches below each level, and in all.
  scarcities: List<F64>,
  shades: List<Oklab?>,
  start_costs: List<F64>,  // Of starting a stripe at each level.
}

// A shade's coordinates in a space where distance follows what the eye sees.
type Oklab = (F64, F64, F64)

// Shades that are at least this far apart are easy to tell from each other. Wheat and tan are 0.12
// apart.
const clear_contrast = 0.2

// What a design gives one color.
data Share { rows: Int = 0, stitches: Int = 0, last_stripe: Int? = none }

pub fn Taste.new(project: Project) -> Taste {
  var sums: List<Int> = [0]
  for level, width in project.widths() { sums.push(sums[level] + width) }
  supplies = project.supplies()

  // Scarcity is 0 for a color that could knit an equal share of the garment, and 1 for no yarn.
  equal_share = F64(sums[sums.size - 1]) / F64(supplies.size)
  scarcities = supplies.map(supply => max(1.0 - supply.rough / equal_share, 0.0))
  shades = project.colors.map(color => color.shade()?.to_oklab())
  blocks = blocks_of(project.asked_colors())
  Taste {
    wanted_stripes: count_wanted_stripes(project, blocks),
    sums,
    scarcities,
    shades,
    start_costs: find_start_costs(project, blocks),
  }
}

// One for each block that was asked for, and the rest at the middle of the allowed heights.
fn count_wanted_stripes(project: Project, blocks: [Block]) -> F64 {
  heights = project.preferences.heights
  free_levels = project.garment.levels() - blocks.sum(block => block.to - block.from)
  F64(free_levels) * 2.0 / F64(heights.shortest + heights.tallest) + F64(blocks.size)
}

fn find_start_costs(project: Project, blocks: [Block]) -> List<F64> {
  // A color change near either end of a piece gives it less of a stripe than the shortest allowed.
  var costs = List.filled(project.garment.levels(), 0.0)
  for placed in project.garment.pieces {
    bottom = project.garment.level(placed, placed.piece.bottom_row())
    rows = placed.piece.rows()
    for rise in 1..rows {
      if min(rise, rows - rise) < project.preferences.heights.shortest {
        costs[bottom + rise] = 1.0
      }
    }
  }

  // Ribbing or a trim looks best if its color begins and ends with it, however thin that makes it.
  for block in blocks {
    costs[block.from] = -2.0
    if block.to < costs.size { costs[block.to] = -2.0 }
  }

  costs
}

// Lower is better.
pub fn Taste.cost(self, stripes: [Stripe]) -> F64 {
  var shares = List.filled(@scarcities.size, Share {}), level = 0, cost = 0.0
  for at, stripe in stripes {
    edit share = shares[stripe.color]
    if share.last_stripe is some(last) { cost += crowding(at - last) }
    if at > 0 { cost += @sameness(stripes[at - 1], stripe) }
    cost += @start_costs[level]
    share.rows += stripe.rows
    share.stitches += @sums[level + stripe.rows] - @sums[level]
    share.last_stripe = at
    level += stripe.rows
  }

  for color, share in shares { cost += @share_cost(color, share) }
  cost + @drift(stripes.size)
}

fn Taste.sameness(self, lower: Stripe, upper: Stripe) -> F64 {
  same_height = if lower.rows == upper.rows { 0.15 } else { 0.0 }
  (some(a), some(b)) = (@shades[lower.color], @shades[upper.color]) else return same_height
  distance = ((a.0 - b.0).powi(2) + (a.1 - b.1).powi(2) + (a.2 - b.2).powi(2)).sqrt()
  same_height + 4.0 * max(1.0 - distance / clear_contrast, 0.0)
}

// A color that comes back too soon makes a block of the sweater look like two colors.
fn crowding(stripes_apart: Int) -> F64 { 2.0 / F64(stripes_apart * stripes_apart) }

// Keeps the average stripe near the middle of the heights that were asked for.
fn Taste.drift(self, stripe_count: Size) -> F64 {
  3.0 * (F64(stripe_count) - @wanted_stripes).powi(2) / max(@wanted_stripes, 1.0)
}

fn Taste.share_cost(self, color: Size, share: Share) -> F64 {
  if share.rows == 0 { return 8.0 }  // The knitter would like to see every color.

  // Each further row of a color adds less than the last, so the colors even out as far as they can.
  presence = 2.0 * F64(share.rows).ln()

  // A scarce color belongs where rows are short, since it shows in more of them there.
  mean_width = F64(@sums[@sums.size - 1]) / F64(@sums.size - 1)
  relative_width = F64(share.stitches) / F64(share.rows) / mean_width
  4.0 * @scarcities[color] * min(relative_width, 2.0) - presence
}

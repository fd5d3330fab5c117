// A first draft of the stripes, for a project that asks for the color of some rows.
import ./plan { Stripe }
import ./requests { Requests }

// Keeps as near to `height` as the requests allow. Each stripe goes to the color that it leaves
// with the largest share of its yarn.
pub fn draft(requests: Requests, widths: [Int], supplies: [F64], height: Int) -> List<Stripe> {
  require requests.find_misfit() is none

  var stripes = List<Stripe>(), level = 0, used = List.filled(supplies.size, 0.0)
  for block in requests.blocks { used[block.color] += F64(widths[block.from..block.to].sum()) }
  while level < widths.size {
    stitches = F64(widths[level..min(level + height, widths.size)].sum())
    colors = List
      .filled_by(supplies.size, color => Size(color))
      .filter(color => stripes.last()?.color != color)
      .sorted_by(color => (used[color] + stitches) / (supplies[color] + 1.0))
    stripe =
      next_stripe(requests, level, height, colors) else panic("the last stripe left a way on")
    if requests.asked_rows(level) == 0 {
      used[stripe.color] += F64(widths[level..level + stripe.rows].sum())
    }

    stripes.push(stripe)
    level += stripe.rows
  }

  stripes
}

fn next_stripe(requests: Requests, level: Size, height: Int, colors: [Size]) -> Stripe? {
  for rows in requests.heights_to_try(level, height) {
    for color in colors {
      if requests.fits(level, Stripe { color, rows }) { return Stripe { color, rows } }
    }
  }

  none
}

// The small random changes that the search tries on a draft of the stripes.
//
// They keep to the heights that are allowed, keep the stripes' total equal to the garment's height,
// and never put a color beside itself. Whether there's enough yarn is left to the search.
import random { Rng }
import ./plan { Stripe }
import ./project { Heights }
import ./requests { Block, Requests }

type Change = recolor | trade_colors | trade_everywhere | move | resize | insert | remove

// Returns false if the change didn't work out, and the stripes should then be thrown away.
pub fn try_change(
  edit stripes: List<Stripe>,
  colors: Size,
  requests: Requests,
  edit rng: Rng,
) -> Bool {
  heights = requests.heights
  if not requests.has_any() {
    return alter(edit stripes, colors, heights, edit rng) and is_in_order(stripes, heights)
  }

  // Stripes can't slide past a block, so it takes another kind of change to split or join them.
  if rng.below(4) == 0 {
    levels = stripes.sum(stripe => stripe.rows)
    from = rng.below(levels)
    to = min(from + rng.between(1, heights.tallest), levels)
    stripes = painted(stripes, [Block { color: rng.below(colors), from, to }])
  } else if not alter(edit stripes, colors, heights, edit rng) {
    return false
  }

  stripes = painted(stripes, requests.blocks)
  requests.allow(stripes)
}

// Lays the blocks, which are in order, over the stripes. Neighbors of one color become one stripe.
fn painted(stripes: [Stripe], blocks: [Block]) -> List<Stripe> {
  var result = List<Stripe>(), level = 0, top = 0, next_block = 0
  for stripe in stripes {
    top += stripe.rows
    while level < top {
      var color = stripe.color, to = top
      if blocks.get(next_block) is some(block) {
        if block.from == level {
          color = block.color
          to = block.to
          next_block += 1
        } else {
          to = min(top, block.from)
        }
      }

      if edit result.last() is some(last) and last.color == color {
        last.rows += to - level
      } else {
        result.push(Stripe { color, rows: to - level })
      }

      level = to
    }
  }

  result
}

// Returns false if the stripes no longer fill the garment.
fn alter(edit stripes: List<Stripe>, colors: Size, heights: Heights, edit rng: Rng) -> Bool {
  levels = stripes.sum(stripe => stripe.rows)
  at = rng.below(stripes.size)
  other = rng.below(stripes.size)
  color = rng.below(colors)
  rows = rng.between(heights.shortest, min(heights.tallest, max(levels, heights.shortest)))
  match Change.all[rng.below(Change.all.size)] {
    :recolor => stripes[at].color = color
    :trade_colors => {
      traded = stripes[at].color
      stripes[at].color = stripes[other].color
      stripes[other].color = traded
    }
    :trade_everywhere => {
      traded = stripes[at].color
      for edit stripe in stripes {
        if stripe.color == traded {
          stripe.color = color
        } else if stripe.color == color {
          stripe.color = traded
        }
      }
    }
    :move => {
      moved = stripes.remove(at)
      stripes.insert(other, moved)
    }
    :resize => stripes[at].rows = rows
    :insert => stripes.insert(at + rng.below(2), Stripe { color, rows })
    :remove => _ = stripes.remove(at)
  }

  // Usually the nearest stripes make up the difference, so that the rest stay where they are. One
  // time in four, it's those around the stripe below `other`, which could be anywhere.
  center = if rng.below(4) == 0 { other - 1 } else { at }
  refit(edit stripes, levels, heights, center, is_upward: rng.below(2) == 0)
}

// Stretches or shrinks stripes in turn until they add up to `levels`. It begins next to `center`
// and goes round, so that a stripe that was just changed there is the last to be touched.
fn refit(
  edit stripes: [Stripe],
  levels: Int,
  heights: Heights,
  center: Int,
  is_upward: Bool,
) -> Bool {
  var missing = levels - stripes.sum(stripe => stripe.rows)
  for distance in 1..=stripes.size {
    if missing == 0 { break }
    at = (if is_upward { center + distance } else { center - distance }).floor_mod(stripes.size)
    shortest = if at == stripes.size - 1 { 1 } else { heights.shortest }
    rows = (stripes[at].rows + missing).clamp(shortest, heights.tallest)
    missing -= rows - stripes[at].rows
    stripes[at].rows = rows
  }

  missing == 0
}

fn is_in_order(stripes: [Stripe], heights: Heights) -> Bool {
  every at in 1..stripes.size {
    stripes[at - 1].color != stripes[at].color and stripes[at - 1].rows >= heights.shortest
  }
}

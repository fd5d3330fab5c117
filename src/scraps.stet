// Leaves scraps out of a project, so that they can't lead the search astray.
//
// What's left is just the project that the knitter would have written without those balls, so the
// search does with it all that it would have done then.
import ./allotting { Design }
import ./garment { Garment, Piece }
import ./plan { Stripe }
import ./project { Project }
import ./requests { Requests }
import ./yarn { Ball }

// `kept` has, for each of this project's colors, which it was in the whole bag.
pub type Bag { pub readonly project: Project, pub readonly requests: Requests, kept: List<Size> }

// The same design, with its colors numbered as in the whole bag.
pub fn Bag.restore(self, design: Design) -> Design {
  stripes = design.stripes.map(stripe => Stripe { ..stripe, color: @kept[stripe.color] })
  Design { ..design, stripes }
}

// Leaves out the colors that can't knit a stripe anywhere.
pub fn usable_bag(project: Project) -> Bag? { leave_out(project, least_stripe(project)) }

// No stripe takes fewer stitches' worth than this, unless some of its rows are asked for.
fn least_stripe(project: Project) -> F64 {
  garment = project.garment
  var taken = List.filled(garment.levels(), 0), tails = List.filled(garment.levels(), 0)
  for placed in garment.pieces {
    piece = placed.piece
    for row in 0..piece.rows() {
      level = garment.level(placed, row)
      taken[level] += piece.yarn_for(row) * piece.copies()
      tails[level] += 2 * project.preferences.tail * piece.copies()
    }
  }

  asked = project.asked_colors()
  var least = F64.infinity()
  for from in 0..taken.size {
    to = min(from + project.preferences.heights.shortest, taken.size)
    if asked[from..to].all(color => color is none) {
      least = min(least, F64(taken[from..to].sum() + tails[from]))
    }
  }

  least
}

// There's no telling how small a scrap is, so each bag leaves out colors up to four times as large
// as the one before. The first leaves out those that can't knit a sixteenth of the garment.
pub fn ever_smaller_bags(project: Project) -> List<Bag> {
  largest = project.supplies().map(supply => supply.rough).max() else panic("a project has a color")
  var bags = List<Bag>(), least = F64(project.widths().sum()) / 16.0
  while least <= 4.0 * largest {
    if leave_out(project, least) is some(bag) and bag.kept != bags.last()?.kept { bags.push(bag) }
    least *= 4.0
  }

  bags
}

// Leaves out each color that can't knit `least` stitches, unless it's asked for. Returns none if
// there's no such color, or if the rest clearly can't make the garment.
fn leave_out(project: Project, least: F64) -> Bag? {
  asked = Set.of(project.asked_colors())
  supplies = project.supplies()
  kept = List
    .filled_by(supplies.size, color => Size(color))
    .filter(color => supplies[color].rough >= least or asked.has(color))
  if kept.size == supplies.size { return none }
  if kept.sum(color => supplies[color].rough) < F64(project.widths().sum()) { return none }

  smaller = with_only(project, kept)
  requests = Requests(smaller)
  if requests.find_misfit() is not none { return none }
  Bag { project: smaller, requests, kept }
}

fn with_only(project: Project, kept: [Size]) -> Project {
  var numbers: List<Size?> = List.filled(project.colors.size, none)
  for number, color in kept { numbers[color] = number }

  pieces = project.garment.pieces
  var garment = Garment(renumbered(pieces[0].piece, numbers))
  for placed in pieces[1..] {
    join = placed.join else panic("each piece after the first has a join")
    garment.add(renumbered(placed.piece, numbers), join)
  }

  Project {
    ..project,
    colors: kept.map(color => project.colors[color]),
    yarns: kept.map(color => project.yarns[color]),
    balls: project.balls.filter_map(ball => numbers[ball.color].map(color => Ball {
      ..ball,
      color,
    })),
    garment,
  }
}

fn renumbered(piece: Piece, numbers: [Size?]) -> Piece {
  Piece { ..piece, colors: piece.colors.map(asked => numbers[try asked]) }
}

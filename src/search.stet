// Looks for stripes by simulated annealing: first any that can be knitted, and then better ones.
import random { Rng }
import ./allotting { Allotter, Design, Policy, Trouble }
import ./changes
import ./drafting
import ./plan { Plan, Stripe }
import ./project { Project }
import ./refusal { Refusal, Shortage }
import ./requests { Requests }
import ./scraps
import ./taste { Taste }

// How many changes one pass tries for each stripe.
const full_effort = 3000

// A pass makes fewer changes if it would otherwise visit more stripes and balls than this, so that
// an enormous project still gets an answer.
const visits_per_pass = 200_000_000

spec fn is_impossible(project: Project) -> Bool {
  every other: Plan { not identical(other.project, project) }
}

spec fn lack(project: Project, color: Size) -> Int {
  project.stitches_due(color) - project.stitches_available_in(color)
}

spec fn are_shortages_of(project: Project, shortages: [Shortage]) -> Bool {
  every short in shortages {
    short.stitches == lack(project, short.color) and short.stitches > 0
  }
    and every color in 0..project.colors.size {
      if lack(project, color) > 0 { shortages.any(short => short.color == color) }
    }
}

pub fn design(project: Project, seed: Int, effort: Size = full_effort) -> Plan {
  claim if succeeds { identical(result.project, project) }

  // "Not enough yarn" gives the exact shortage, and is only said if there can be no plan.
  claim if fails :too_little_yarn(short) {
    short == project.stitches_needed() - project.stitches_available()
  }

  claim if fails :too_little_yarn(_) { is_impossible(project) } by {
    prove every other: Plan {
      other.project.stitches_needed() <= other.project.stitches_available()
    } by {
      plan.yarn_covers_stitches(other)
    }
  }

  // So is a shortage of one color. Every color that's short is named, unless the whole bag is.
  claim if fails :too_little_of(shortages) { are_shortages_of(project, shortages) }
  claim every color in 0..project.colors.size {
    if lack(project, color) > 0 {
      fails :too_little_of(_) or fails :too_little_yarn(_) or fails :one_color
    }
  }

  claim if fails :too_little_of(_) { is_impossible(project) } by {
    prove every other: Plan {
      every color: Size { lack(other.project, color) <= 0 }
    } by {
      plan.color_covers_demand(other, color)
    }
  }

  // Nor can there be one after "stripes need at least two colors".
  claim if fails :one_color { project.colors.size == 1 and is_impossible(project) } by {
    prove every other: Plan {
      if other.project.colors.size == 1 and other.project.asked_colors().has(none) {
        other.project.garment.levels() <= other.project.preferences.heights.tallest
      }
    } by {
      plan.one_color_makes_one_stripe(other)
    }
  }

  if project.colors.size == 1
      and project.garment.levels() > project.preferences.heights.tallest
      and project.asked_colors().has(none) {
    fail Refusal.one_color
  }

  widths = project.widths()
  shortfall = i128(widths.sum()) - project.balls.sum(ball => i128(project.capacity(ball)))
  if shortfall > 0 { fail Refusal.too_little_yarn(Int(shortfall)) }

  shortages = find_shortages(project)
  if not shortages.is_empty() { fail Refusal.too_little_of(shortages) }
  if project.find_clash() is some(clash) { fail Refusal.clash(clash) }

  var search = Search(project, widths, seed, effort)
  if search.requests.find_misfit() is some(level) {
    fail Refusal.misfit(level, Requests(project.with_another_color()).find_misfit() is none)
  }

  workable = search.find_workable() catch closest {
    fail refusal_after_search(project, search.requests, closest)
  }

  best = search.design_without_useless_scraps() else search.refine(workable)
  Plan.of(project, search.allotter.propose(best)) catch fault {
    panic("the search proposed a plan that breaks a rule: {fault}")
  }
}

// `closest` is the trouble with the nearest that the search came to a design.
fn refusal_after_search(project: Project, requests: Requests, closest: Trouble) -> Refusal {
  if closest.wrong_edges == 0 { return :runs_out(closest.shortfall, requests.has_any()) }

  // If rows ask for colors, the knitter can mend an edge by changing them, so this says where.
  if requests.has_any() and drafting.find_snag(project, requests) is some(snag) {
    richer = project.with_another_color()
    return :snag(snag, drafting.find_snag(richer, Requests(richer)) is none)
  }

  :wrong_edges
}

fn find_shortages(project: Project) -> List<Shortage> {
  claim are_shortages_of(project, result)

  var shortages = List<Shortage>()
  for color, demand in project.demands() {
    invariant every short in shortages {
      short.stitches == lack(project, short.color) and short.stitches > 0
    }

    invariant every done in 0..color {
      if lack(project, done) > 0 { shortages.any(short => short.color == done) }
    }

    if demand == 0 { continue }
    supply =
      project.balls.sum(ball => if ball.color == color { i128(project.capacity(ball)) } else { 0 })
    if demand > supply {
      shortages.push(Shortage { color, stitches: Int(demand - supply) })
    }
  }

  shortages
}

type Search {
  project: read Project,
  widths: [Int],
  mean_width: F64,
  seed: Int,
  effort: Size,
  requests: Requests,
  allotter: Allotter,
  taste: Taste,
  rng: Rng,
}

data Assessed { design: Design, trouble: Trouble }

fn Search.new(project: Project, widths: [Int], seed: Int, effort: Size) -> Search {
  Search {
    project,
    widths,
    mean_width: F64(widths.sum()) / F64(widths.size),
    seed,
    effort,
    requests: Requests(project),
    allotter: Allotter(project),
    taste: Taste(project),
    rng: random.new(seed),
  }
}

// Starts afresh, so that scraps which can't knit any stripe have no say in the design. Returns none
// if there are no such scraps, or if this finds nothing.
fn Search.design_without_useless_scraps(self) -> Design? {
  bag = try scraps.usable_bag(@project)
  var search = Search(bag.project, @widths, @seed, @effort)
  workable = search.find_workable() catch _ { return none }
  bag.restore(search.refine(workable))
}

// A draft may lean on a scrap, as to change edges, in a way that no small change can undo. So this
// tries again without scraps.
fn Search.find_workable(edit self) -> Design {
  if @try_plain_draft() is some(found) { return found }

  // Repairs that fail take seconds, and with plenty of yarn they're seldom needed.
  bags = scraps.ever_smaller_bags(@project)
  for bag in bags {
    var search = Search(bag.project, @widths, @seed, @effort)
    if search.try_plain_draft() is some(found) { return bag.restore(found) }
  }

  @repair_drafts() catch closest {
    for bag in bags {
      var search = Search(bag.project, @widths, @seed, @effort)
      found = search.repair_drafts() catch _ { continue }
      return bag.restore(found)
    }

    fail closest
  }
}

fn Search.try_plain_draft(edit self) -> Design? {
  plain = @draft(@project.preferences.heights.middle(), :by_stripe)
  if @allotter.assess(plain).is_none() { plain } else { none }
}

// A way to repair a draft whose stripes are about this tall. The higher the `heat`, the more of a
// turn for the worse it takes. If it `keeps_edges`, it never trades a wrong edge for yarn.
data Attempt { height: Int, heat: F64, policy: Policy = :by_stripe, keeps_edges: Bool = false }

// Tall stripes need fewer tails and short ones suit small scraps, so these start from each in turn.
fn Search.attempts(self) -> List<Attempt> {
  heights = @project.preferences.heights
  usual: List<Attempt> = [
    Attempt { height: heights.middle(), heat: 0.3 },
    Attempt { height: heights.tallest, heat: 0.05 },
    Attempt { height: heights.shortest, heat: 1.0 },
    Attempt { height: heights.middle(), heat: 2.0 },
    Attempt { height: heights.middle(), heat: 0.3, policy: :by_row },
  ]

  // A wrong edge between two blocks that were asked for may never be put right. So if the usual
  // attempts fail, they're made again without trading edges for yarn.
  if @project.garment.has_flat_piece() and @requests.has_any() {
    usual + usual.map(attempt => Attempt { ..attempt, keeps_edges: true })
  } else {
    usual
  }
}

fn Search.repair_drafts(edit self) -> Design {
  var troubles = List<Trouble>()
  for attempt in @attempts() {
    best = @repair(attempt)
    if best.trouble.is_none() { return best.design }
    troubles.push(best.trouble)
  }

  closest = troubles.min_by(trouble => distance(trouble)) else panic("there was an attempt")
  fail closest
}

fn Search.draft(self, height: Int, policy: Policy) -> Design {
  Design { stripes: drafting.draft(@project, @requests, @widths, height), policy }
}

// Stripes that only lack yarn are closer than any with a wrong edge, so that the knitter is told
// about edges only if more yarn wouldn't help.
fn distance(trouble: Trouble) -> (Int, Int) { (trouble.wrong_edges, trouble.shortfall) }

// Returns the first design that has no trouble, or else the closest.
fn Search.repair(edit self, attempt: Attempt) -> Assessed {
  draft = @draft(attempt.height, attempt.policy)
  var current = Assessed { trouble: @allotter.assess(draft), design: draft }
  var best = current
  tries = @tries(current.design)
  for step in 0..tries {
    if best.trouble.is_none() { break }
    candidate = @changed(current.design) else continue
    trouble = @allotter.assess(candidate)
    if attempt.keeps_edges and trouble.wrong_edges > current.trouble.wrong_edges { continue }
    if distance(trouble) < distance(best.trouble) { best = Assessed { design: candidate, trouble } }
    allowed = @severity(current.trouble) + @tolerance(attempt.heat, F64(step) / F64(tries))
    if @severity(trouble) <= allowed { current = Assessed { design: candidate, trouble } }
  }

  best
}

// The first pass roams freely. With little yarn to spare it may never come back to a workable
// design, so the second stays close to those. Even that can settle on one that overdraws a scrap by
// a few stitches, and then all its later work is lost. If so, a third allows no trouble at all.
fn Search.refine(edit self, workable: Design) -> Design {
  roamed = @polish(workable, heat: 1.0, strictness: 1.5)
  close = @polish(roamed.best, heat: 0.5, strictness: 20.0)
  if @allotter.assess(close.last).is_none() { return close.best }
  @polish(close.best, heat: 1.0, strictness: F64.max_value()).best
}

// The best-looking workable design that a pass met, and the design that it ended on.
data Polished { best: Design, last: Design }

// It may pass through designs that have trouble, at a cost of `strictness` times their severity.
fn Search.polish(edit self, workable: Design, heat: F64, strictness: F64) -> Polished {
  var current = workable, current_cost = @taste.cost(workable.stripes)
  var best = current, best_cost = current_cost
  tries = @tries(workable)
  for step in 0..tries {
    candidate = @changed(current) else continue
    allowed = current_cost + @tolerance(heat, F64(step) / F64(tries))
    looks = @taste.cost(candidate.stripes)
    if looks > allowed { continue }

    trouble = @allotter.assess(candidate)
    cost = looks + strictness * @severity(trouble)
    if cost > allowed { continue }
    current = candidate
    current_cost = cost
    if trouble.is_none() and cost < best_cost {
      best = current
      best_cost = cost
    }
  }

  Polished { best, last: current }
}

fn Search.tries(self, design: Design) -> Int {
  Design { stripes, policy } = design
  copies = @project.garment.pieces.sum(placed => placed.piece.copies())
  balls_per_color = @project.balls.size / @project.colors.size
  draws = if policy == :by_row { @widths.size } else { stripes.size }
  visits = copies * (draws * balls_per_color + @project.colors.size) + @project.balls.size
  min(@effort * (stripes.size + 10), visits_per_pass / (visits + @requests.blocks.size))
}

fn Search.changed(edit self, design: Design) -> Design? {
  var result = design
  if changes.try_change(edit result.stripes, @project.colors.size, @requests, edit @rng) {
    result
  } else {
    none
  }
}

// Being short by one average level is as bad as one color at the wrong edge.
fn Search.severity(self, trouble: Trouble) -> F64 {
  F64(trouble.shortfall) / @mean_width + F64(trouble.wrong_edges)
}

// How much worse a change may make things and still be kept. It's random, and falls a hundredfold
// as `progress` goes from 0 to 1.
fn Search.tolerance(edit self, heat: F64, progress: F64) -> F64 {
  -(1.0 - @rng.float()).ln() * heat * F64(0.01).pow(progress)
}

// Designs stripes from one bag of yarn, by simulated annealing: it repairs a draft until it can be
// knitted, and then polishes it.
import random { Rng }
import ./allotting { Allotter, Design, Policy, Trouble }
import ./changes
import ./drafting
import ./plan { Proposal }
import ./project { Project }
import ./requests { Requests }
import ./taste { Taste }

// A pass makes fewer changes if it would otherwise visit more stripes and balls than this, so that
// an enormous project still gets an answer.
const visits_per_pass = 200_000_000

pub type Annealer {
  project: read Project,
  requests: read Requests,
  widths: List<Int>,
  mean_width: F64,
  effort: Size,  // How many changes one pass tries for each stripe.
  allotter: Allotter,
  taste: Taste,
  rng: Rng,
}

pub fn Annealer.new(project: Project, requests: Requests, seed: Int, effort: Size) -> Annealer {
  widths = project.widths()
  Annealer {
    project,
    requests,
    mean_width: F64(widths.sum()) / F64(widths.size),
    widths,
    effort,
    allotter: Allotter(project),
    taste: Taste(project),
    rng: random.new(seed),
  }
}

pub fn Annealer.propose(edit self, design: Design) -> Proposal { @allotter.propose(design) }

fn Annealer.draft(self, height: Int, policy: Policy) -> Design {
  Design { stripes: drafting.draft(@project, @requests, @widths, height), policy }
}

pub fn Annealer.try_plain_draft(edit self) -> Design? {
  plain = @draft(@project.preferences.heights.middle(), :by_stripe)
  if @allotter.assess(plain).is_none() { plain } else { none }
}

// A way to repair a draft whose stripes are about this tall. The higher the `heat`, the more of a
// turn for the worse it takes. If it `keeps_edges`, it never trades a wrong edge for yarn.
data Attempt { height: Int, heat: F64, policy: Policy = :by_stripe, keeps_edges: Bool = false }

// Tall stripes need fewer tails and short ones suit small scraps, so these start from each in turn.
fn Annealer.attempts(self) -> List<Attempt> {
  heights = @project.preferences.heights
  usual: List<Attempt> = [
    Attempt { height: heights.middle(), heat: 0.3 },
    Attempt { height: heights.tallest, heat: 0.05 },
    Attempt { height: heights.shortest, heat: 1.0 },
    Attempt { height: heights.middle(), heat: 2.0 },
    Attempt { height: heights.middle(), heat: 0.3, policy: :by_row },
  ]

  // A wrong edge between two blocks that were asked for may never be put right. So if the usual
  // attempts fail, they're made again without trading edges for yarn.
  if @project.garment.has_flat_piece() and @requests.has_any() {
    usual + usual.map(attempt => Attempt { ..attempt, keeps_edges: true })
  } else {
    usual
  }
}

// If no attempt works, it fails with the trouble of the one that came closest.
pub fn Annealer.repair_drafts(edit self) -> Design {
  var troubles = List<Trouble>()
  for attempt in @attempts() {
    best = @repair(attempt)
    if best.trouble.is_none() { return best.design }
    troubles.push(best.trouble)
  }

  closest = troubles.min_by(trouble => distance(trouble)) else panic("there was an attempt")
  fail closest
}

// Stripes that only lack yarn are closer than any with a wrong edge, so that the knitter is told
// about edges only if more yarn wouldn't help.
fn distance(trouble: Trouble) -> (Int, Int) { (trouble.wrong_edges, trouble.shortfall) }

data Assessed { design: Design, trouble: Trouble }

// Returns the first design that has no trouble, or else the closest.
fn Annealer.repair(edit self, attempt: Attempt) -> Assessed {
  draft = @draft(attempt.height, attempt.policy)
  var current = Assessed { trouble: @allotter.assess(draft), design: draft }
  var best = current
  tries = @tries(current.design)
  for step in 0..tries {
    if best.trouble.is_none() { break }
    candidate = @changed(current.design) else continue
    trouble = @allotter.assess(candidate)
    if attempt.keeps_edges and trouble.wrong_edges > current.trouble.wrong_edges { continue }
    if distance(trouble) < distance(best.trouble) { best = Assessed { design: candidate, trouble } }
    allowed = @severity(current.trouble) + @tolerance(attempt.heat, F64(step) / F64(tries))
    if @severity(trouble) <= allowed { current = Assessed { design: candidate, trouble } }
  }

  best
}

// The first pass roams freely. With little yarn to spare it may never come back to a workable
// design, so the second stays close to those. Even that can settle on one that overdraws a scrap by
// a few stitches, and then all its later work is lost. If so, a third allows no trouble at all.
pub fn Annealer.refine(edit self, workable: Design) -> Design {
  roamed = @polish(workable, heat: 1.0, strictness: 1.5)
  close = @polish(roamed.best, heat: 0.5, strictness: 20.0)
  if @allotter.assess(close.last).is_none() { return close.best }
  @polish(close.best, heat: 1.0, strictness: F64.max_value()).best
}

// The best-looking workable design that a pass met, and the design that it ended on.
data Polished { best: Design, last: Design }

// It may pass through designs that have trouble, at a cost of `strictness` times their severity.
fn Annealer.polish(edit self, workable: Design, heat: F64, strictness: F64) -> Polished {
  var current = workable, current_cost = @taste.cost(workable.stripes)
  var best = current, best_cost = current_cost
  tries = @tries(workable)
  for step in 0..tries {
    candidate = @changed(current) else continue
    allowed = current_cost + @tolerance(heat, F64(step) / F64(tries))
    looks = @taste.cost(candidate.stripes)
    if looks > allowed { continue }

    trouble = @allotter.assess(candidate)
    cost = looks + strictness * @severity(trouble)
    if cost > allowed { continue }
    current = candidate
    current_cost = cost
    if trouble.is_none() and cost < best_cost {
      best = current
      best_cost = cost
    }
  }

  Polished { best, last: current }
}

fn Annealer.tries(self, design: Design) -> Int {
  Design { stripes, policy } = design
  copies = @project.garment.pieces.sum(placed => placed.piece.copies())
  balls_per_color = @project.balls.size / @project.colors.size
  draws = if policy == :by_row { @widths.size } else { stripes.size }
  visits = copies * (draws * balls_per_color + @project.colors.size) + @project.balls.size
  min(@effort * (stripes.size + 10), visits_per_pass / (visits + @requests.blocks.size))
}

fn Annealer.changed(edit self, design: Design) -> Design? {
  var result = design
  if changes.try_change(edit result.stripes, @project.colors.size, @requests, edit @rng) {
    result
  } else {
    none
  }
}

// Being short by one average level is as bad as one color at the wrong edge.
fn Annealer.severity(self, trouble: Trouble) -> F64 {
  F64(trouble.shortfall) / @mean_width + F64(trouble.wrong_edges)
}

// How much worse a change may make things and still be kept. It's random, and falls a hundredfold
// as `progress` goes from 0 to 1.
fn Annealer.tolerance(edit self, heat: F64, progress: F64) -> F64 {
  -(1.0 - @rng.float()).ln() * heat * F64(0.01).pow(progress)
}

// Looks for a design, first with the whole bag of yarn and then without its scraps.
import ./allotting { Design }
import ./annealing { Annealer }
import ./plan { Proposal }
import ./project { Project }
import ./requests { Requests }
import ./scraps { Bag }

// The best-looking design that's found, with a ball for each row. If none is, it fails with the
// trouble of the closest that the whole bag came.
pub fn find(project: Project, requests: Requests, seed: Int, effort: Size) -> Proposal {
  var search = Search(project, requests, seed, effort)

  // The whole bag decides whether there's a plan, since a refusal speaks of it. Its design is only
  // the fallback if some scraps can't knit any stripe, because they shouldn't affect the look.
  workable = search.find_workable()
  best = search.design_without_useless_scraps() else search.annealer.refine(workable)
  search.annealer.propose(best)
}

type Search { project: read Project, seed: Int, effort: Size, annealer: Annealer }

fn Search.new(project: Project, requests: Requests, seed: Int, effort: Size) -> Search {
  Search { project, seed, effort, annealer: Annealer(project, requests, seed, effort) }
}

// A draft may lean on a scrap, as to change edges, in a way that no small change can undo. So this
// tries again without scraps.
fn Search.find_workable(edit self) -> Design {
  if @annealer.try_plain_draft() is some(found) { return found }

  // Repairs that fail take seconds, and with plenty of yarn they're seldom needed.
  bags = scraps.ever_smaller_bags(@project)
  if @retry(bags, fresh => fresh.annealer.try_plain_draft()) is some(found) { return found }

  @annealer.repair_drafts() catch closest {
    @retry(bags, fresh => fresh.annealer.repair_drafts() catch _ { none }) else fail closest
  }
}

// Returns none if there are no scraps too small for any stripe, or if nothing is found without
// them.
fn Search.design_without_useless_scraps(self) -> Design? {
  @retry([try scraps.usable_bag(@project)], fresh => {
    workable = fresh.find_workable() catch _ { return none }
    fresh.annealer.refine(workable)
  })
}

// Starts afresh on each bag in turn, with the same seed, and returns the first design that's found.
fn Search.retry(self, bags: [Bag], look: fn(edit Search) -> Design?) -> Design? {
  for bag in bags {
    var fresh = Search(bag.project, bag.requests, @seed, @effort)
    if look(edit fresh) is some(found) { return bag.restore(found) }
  }

  none
}

// Gives a project its plan, or decides why it gets none. Every refusal is chosen here.
import ./allotting { Trouble }
import ./drafting
import ./plan { Plan }
import ./project { Color, Project }
import ./refusal { Refusal }
import ./requests { Requests, find_clash }
import ./search
import ./shortage { are_shortages_of, find_shortages, lack }
import ./yarn { Yarn }

// How many changes each pass of the search tries for each stripe.
const full_effort = 3000

spec fn is_impossible(project: Project) -> Bool {
  every other: Plan { not identical(other.project, project) }
}

pub fn design(project: Project, seed: Int, effort: Size = full_effort) -> Plan {
  claim if succeeds { identical(result.project, project) }

  // "Not enough yarn" gives the exact shortage, and is only said if there can be no plan.
  claim if fails :too_little_yarn(short) {
    short == project.stitches_needed() - project.stitches_available()
  }

  claim if fails :too_little_yarn(_) { is_impossible(project) } by {
    prove every other: Plan {
      other.project.stitches_needed() <= other.project.stitches_available()
    } by {
      plan.yarn_covers_stitches(other)
    }
  }

  // So is a shortage of one color. Every color that's short is named, unless the whole bag is.
  claim if fails :too_little_of(shortages) { are_shortages_of(project, shortages) }
  claim every color in 0..project.colors.size {
    if lack(project, color) > 0 {
      fails :too_little_of(_) or fails :too_little_yarn(_) or fails :one_color
    }
  }

  claim if fails :too_little_of(_) { is_impossible(project) } by {
    prove every other: Plan {
      every color: Size { lack(other.project, color) <= 0 }
    } by {
      plan.color_covers_what_is_due(other, color)
    }
  }

  // Nor can there be one after "stripes need at least two colors".
  claim if fails :one_color { project.colors.size == 1 and is_impossible(project) } by {
    prove every other: Plan {
      if other.project.colors.size == 1 and other.project.asked_colors().has(none) {
        other.project.garment.levels() <= other.project.preferences.heights.tallest
      }
    } by {
      plan.one_color_makes_one_stripe(other)
    }
  }

  if project.colors.size == 1
      and project.garment.levels() > project.preferences.heights.tallest
      and project.asked_colors().has(none) {
    fail Refusal.one_color
  }

  widths = project.widths()
  shortfall = i128(widths.sum()) - project.balls.sum(ball => i128(project.capacity(ball)))
  if shortfall > 0 { fail Refusal.too_little_yarn(Int(shortfall)) }

  shortages = find_shortages(project)
  if not shortages.is_empty() { fail Refusal.too_little_of(shortages) }
  if find_clash(project) is some(clash) { fail Refusal.clash(clash) }

  requests = Requests(project)
  if requests.find_misfit() is some(level) {
    fail Refusal.misfit(level, Requests(with_another_color(project)).find_misfit() is none)
  }

  proposal = search.find(project, requests, seed, effort) catch closest {
    fail refusal_after_search(project, requests, closest)
  }

  Plan.of(project, proposal) catch fault {
    panic("the search proposed a plan that breaks a rule: {fault}")
  }
}

// `closest` is the trouble with the nearest that the search came to a design.
fn refusal_after_search(project: Project, requests: Requests, closest: Trouble) -> Refusal {
  if closest.wrong_edges == 0 { return :runs_out(closest.shortfall, requests.has_any()) }

  // If rows ask for colors, the knitter can mend an edge by changing them, so this says where.
  if requests.has_any() and drafting.find_snag(project, requests) is some(snag) {
    richer = with_another_color(project)
    return :snag(snag, drafting.find_snag(richer, Requests(richer)) is none)
  }

  :wrong_edges
}

// To see whether another color would help. It has no balls, so this is no use for weighing yarn.
fn with_another_color(project: Project) -> Project {
  Project {
    ..project,
    colors: project.colors + [Color { name: "another" }],
    yarns: project.yarns + [Yarn { stitch: project.swatch.stitch() }],
  }
}

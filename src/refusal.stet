// Why a project that was read without a mistake gets no plan, and how the knitter is told.
import ./drafting { Snag }
import ./project { Project, RowAt }
import ./requests { Clash }
import ./shortage { Shortage }

pub type Refusal =
  // These are certain.
  | one_color
  | too_little_yarn(stitches: Int)  // The rows alone take this much more than there is.
  | too_little_of(List<Shortage>)
  | clash(Clash)
  // No stripes of the allowed heights fit around the rows that were asked for.
  | misfit(level: Size, would_a_color_help: Bool)
  // The rest aren't certain, since the search doesn't try everything. In the first two, it found no
  // stripes that bring each color back at its edge, and a snag has a row to blame.
  | snag(at: Snag, would_a_color_help: Bool)
  | wrong_edges
  // The closest stripes that it found had their edges right, and were this many stitches short.
  | runs_out(stitches: Int, has_requests: Bool)

const edges_complaint = "found no stripes that leave each color at the edge where it's next needed"

pub fn Refusal.explain(self, project: Project) -> Text {
  match self {
    :one_color => "stripes need at least two colors"
    :too_little_yarn(stitches) => {
      "not enough yarn: at least {short_by(stitches, project)}, even before tails"
    }
    :too_little_of(shortages) => {
      "not enough yarn for the rows you asked for, and any that are level with them: "
        + shortages.map(short => color_short_by(short, project)).join(", and ")
    }
    :clash(clash) => {
      "{request(clash.first, project)} is level with {request(clash.second, project)}. "
        + "Rows at one height have one color, so that the stripes line up"
    }
    :misfit(level, would_a_color_help) => {
      heights = project.preferences.heights
      "found no stripes of {heights.shortest} to {heights.tallest} rows that fit around the colors you asked for, "
        + "near {row_name(project.row_at(level), project)}. "
        + "Ask for a color on more or fewer rows, {other_remedies(would_a_color_help)}"
    }
    :snag(snag, would_a_color_help) => {
      "{edges_complaint}: {row_name(snag.at, project)} needs \"{project.colors[snag.color].name}\" at the other edge. "
        + "Ask for one row more or fewer before it, {other_remedies(would_a_color_help)}"
    }
    :wrong_edges => {
      "{edges_complaint}. Allow stripes of an even height, or add a color"
    }
    :runs_out(stitches, has_requests) => {
      which = if has_requests { "a color you asked for, or " } else { "" }
      "found no stripes that the yarn covers: the closest were {short_by(stitches, project)}. "
        + "Add yarn in {which}a scarce or new color, allow more stripe heights, or try another --seed"
    }
  }
}

fn other_remedies(would_a_color_help: Bool) -> Str {
  if would_a_color_help {
    "allow more stripe heights, or add a color"
  } else {
    "or allow more stripe heights"
  }
}

fn row_name(at: RowAt, project: Project) -> Text {
  "row {at.row + 1} of \"{project.garment.pieces[at.piece].piece.name}\""
}

fn request(at: RowAt, project: Project) -> Text {
  color = project.asked_of(at) else panic("the row asks for a color")
  "{row_name(at, project)} in \"{project.colors[color].name}\""
}

fn short_by(stitches: Size, project: Project) -> Text {
  which = if project.has_yarn_lines() { " in the main swatch's yarn" } else { "" }
  "{project.swatch.stitch().weigh(stitches)} g short{which}"
}

fn color_short_by(short: Shortage, project: Project) -> Text {
  weight = project.yarns[short.color].stitch.weigh(short.stitches)
  "\"{project.colors[short.color].name}\" is at least {weight} g short"
}

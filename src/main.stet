// stripes [FILE] [--seed N]
//
// Reads a project, designs its stripes and prints the instructions.
import cli
import io
import system
import ./project { Project, RowAt }
import ./project_file
import ./report
import ./search

// Designs a sweater's stripes from leftover yarn, and prints how to knit them.
data Options {
  file: cli.File?,  // the project's yarn, swatch and pieces (default: standard input)
  seed: Int = 1,    // another number gives another design
}

Options is cli.Cli { file as "FILE" }

const no_design: u8 = 1
const bad_input: u8 = 2
const lost_output: u8 = 3

fn main() -> u8 {
  // The project is read from all of the input.
  claim before project_file.read(text) {
    any io.Reader.read_all(_, _) returned input { input == text.bytes }
  }

  // The design is for the project that was read, with the seed that was asked for.
  claim before search.design(designed, seed, _) {
    (any project_file.read(_) returned project { identical(project, designed) })
      and any cli.read<Options>(_, _, _, _, _) returned options { options.seed == seed }
  }

  // The instructions are for that design.
  claim before report.write(written) {
    any search.design(_, _, _) returned plan { identical(plan, written) }
  }

  // Success means that there's a design, and that its instructions were printed in full.
  claim if result == 0 { search.design returned _ }
  claim if result == 0 {
    after search.design(_, _, _) returned _ {
      any report.write(_) returned text { io.printed() == text.bytes }
    }
  }

  options = cli.read<Options>("stripes") catch e { return cli.report(e) }
  input = io.reader_or_stdin(options.file?.path()).read_all() catch e {
    return complain(bad_input, "{e}")
  }

  text = input.utf8() else return complain(bad_input, "the project isn't UTF-8 text")
  project = project_file.read(text) catch e {
    where_it_is = if e.line is some(line) { "line {line}: " } else { "" }
    return complain(bad_input, "{where_it_is}{e.message}")
  }

  plan = search.design(project, options.seed) catch failure {
    return complain(no_design, explain(failure, project))
  }

  instructions = report.write(plan)
  io.with_stdout(print => print(instructions)) catch e {
    return complain(lost_output, "the instructions are incomplete: {e}")
  }

  0
}

const wrong_edges = "found no stripes that leave each color at the edge where it's next needed"

fn explain(failure: search.Failure, project: Project) -> Text {
  has_requests = project.asked_colors().any(color => color is not none)
  match failure {
    :one_color => "stripes need at least two colors"
    :too_little_yarn(stitches) => {
      "not enough yarn: at least {shortage(stitches, project)}, even before tails"
    }
    :too_little_of(shortages) => {
      "not enough yarn for the rows you asked for, and any that are level with them: "
        + shortages.map(short => color_shortage(short, project)).join(", and ")
    }
    :clash(clash) => {
      "{request(clash.first, project)} is level with {request(clash.second, project)}. "
        + "Rows at one height have one color, so that the stripes line up"
    }
    :misfit(level, would_a_color_help) => {
      heights = project.preferences.heights
      "found no stripes of {heights.shortest} to {heights.tallest} rows that fit around the colors you asked for, "
        + "near {row_name(project.row_at(level), project)}. "
        + "Ask for a color on more or fewer rows, {other_remedies(would_a_color_help)}"
    }
    :snag(snag, would_a_color_help) => {
      "{wrong_edges}: {row_name(snag.at, project)} needs \"{project.colors[snag.color].name}\" at the other edge. "
        + "Ask for one row more or fewer before it, {other_remedies(would_a_color_help)}"
    }
    :not_found(closest) if closest.wrong_edges > 0 => {
      "{wrong_edges}. Allow stripes of an even height, or add a color"
    }
    :not_found(closest) => {
      which = if has_requests { "a color you asked for, or " } else { "" }
      "found no stripes that the yarn covers: the closest were {shortage(closest.shortfall, project)}. "
        + "Add yarn in {which}a scarce or new color, allow more stripe heights, or try another --seed"
    }
  }
}

fn other_remedies(would_a_color_help: Bool) -> Str {
  if would_a_color_help {
    "allow more stripe heights, or add a color"
  } else {
    "or allow more stripe heights"
  }
}

fn row_name(at: RowAt, project: Project) -> Text {
  "row {at.row + 1} of \"{project.garment.pieces[at.piece].piece.name}\""
}

fn request(at: RowAt, project: Project) -> Text {
  color = project.asked_of(at) else panic("the row asks for a color")
  "{row_name(at, project)} in \"{project.colors[color].name}\""
}

fn shortage(stitches: Size, project: Project) -> Text {
  which = if project.has_yarn_lines() { " in the main swatch's yarn" } else { "" }
  "{project.swatch.stitch().weigh(stitches)} g short{which}"
}

fn color_shortage(short: search.Shortage, project: Project) -> Text {
  weight = project.yarns[short.color].stitch.weigh(short.stitches)
  "\"{project.colors[short.color].name}\" is at least {weight} g short"
}

fn complain(exit_code: u8, message: Str) -> u8 {
  io.report(exit_code, "stripes: {system.unquoted_line(message)}")
}

// stripes [FILE] [--seed N]
//
// Reads a project, designs its stripes and prints the instructions.
import cli
import io
import system
import ./planner
import ./project_file
import ./report

// Designs a sweater's stripes from leftover yarn, and prints how to knit them.
data Options {
  file: cli.File?,  // the project's yarn, swatch and pieces (default: standard input)
  seed: Int = 1,    // another number gives another design
}

Options is cli.Cli { file as "FILE" }

const no_design: u8 = 1
const bad_input: u8 = 2
const lost_output: u8 = 3

fn main() -> u8 {
  // The project is read from all of the input.
  claim before project_file.read(text) {
    any io.Reader.read_all(_, _) returned input { input == text.bytes }
  }

  // The design is for the project that was read, with the seed that was asked for.
  claim before planner.design(designed, seed, _) {
    (any project_file.read(_) returned project { identical(project, designed) })
      and any cli.read<Options>(_, _, _, _, _) returned options { options.seed == seed }
  }

  // The instructions are for that design.
  claim before report.write(written) {
    any planner.design(_, _, _) returned plan { identical(plan, written) }
  }

  // Success means that there's a design, and that its instructions were printed in full.
  claim if result == 0 { planner.design returned _ }
  claim if result == 0 {
    after planner.design(_, _, _) returned _ {
      any report.write(_) returned text { io.printed() == text.bytes }
    }
  }

  options = cli.read<Options>("stripes") catch e { return cli.report(e) }
  input = io.reader_or_stdin(options.file?.path()).read_all() catch e {
    return complain(bad_input, "{e}")
  }

  text = input.utf8() else return complain(bad_input, "the project isn't UTF-8 text")
  project = project_file.read(text) catch e {
    where_it_is = if e.line is some(line) { "line {line}: " } else { "" }
    return complain(bad_input, "{where_it_is}{e.message}")
  }

  plan = planner.design(project, options.seed) catch refusal {
    return complain(no_design, refusal.explain(project))
  }

  instructions = report.write(plan)
  io.with_stdout(print => print(instructions)) catch e {
    return complain(lost_output, "the instructions are incomplete: {e}")
  }

  0
}

fn complain(exit_code: u8, message: Str) -> u8 {
  io.report(exit_code, "stripes: {system.unquoted_line(message)}")
}

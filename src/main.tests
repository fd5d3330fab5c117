// The command itself: its input, its seed and its exit codes. `with_tool` runs the real main on a
// simulated machine, for these tests and for those in other files.
import tasks
import server/scenarios { CommandResult, run_command, start_command }
import ./phrases { small_swatch }
import ./samples { mixed, yoke }

// A stitch weighs 0.01 g. Only one design fits: red, blue, red.
pub const tiny = """
  {small_swatch}
  tail 1 stitch
  stripes 2 to 2 rows
  ball 2 g red
  ball 0.5 g blue
  piece back: flat, single
  6 rows of 10
  piece sleeve: round, pair, down
  match top to top of back
  rows 5 4 3
  """

pub const tiny_instructions = """
  Stripes, from the bottom up
  Stripe  Rows  Color
       1     2  red
       2     2  blue
       3     2  red

  Yarn, with at least 10% of each ball to spare
  Ball  Color  Weight    Used    Left
     1  red    2.00 g  0.96 g  1.04 g
     2  blue   0.50 g  0.38 g  0.12 g

  Knit back: bottom up, flat, with odd rows starting at the right edge
  Row  Stitches  Color  Ball  Before the row         After it
    1        10  red       1  join at right edge
    2        10  red       1                         carry up to row 5 at right edge
    3        10  blue      2  join at right edge
    4        10  blue      2                         cut
    5        10  red       1  pick up at right edge
    6        10  red       1                         cut

  Knit sleeve 1 of 2: top down, in the round
  Row  Stitches  Color  Ball  Before the row  After it
    1         5  red       1  join
    2         4  red       1                  cut
    3         3  blue      2  join            cut

  Knit sleeve 2 of 2: top down, in the round
  Row  Stitches  Color  Ball  Before the row  After it
    1         5  red       1  join
    2         4  red       1                  cut
    3         3  blue      2  join            cut

  """

pub fn with_tool(scene: fn()) {
  scenarios.run(main, autostart: false, files: [("tiny", tiny)], scene)
}

pub fn exit_with(exit_code: Int, message: Str) -> CommandResult {
  CommandResult { exit_code, stderr: "stripes: {message}\n" }
}

test "the instructions are printed for a file or for standard input" with scenarios {
  with_tool(() => {
    expect run_command("tiny") == CommandResult { stdout: tiny_instructions }
    expect run_command("", input: tiny) == CommandResult { stdout: tiny_instructions }
  })
}

test "--seed chooses the design, and is 1 if it's left out" with scenarios {
  // It's tall enough to have many good designs.
  roomy = tiny.replace("2 to 2", "2 to 6").replace("6 rows", "40 rows")
    + "\nball 9 g red\nball 9 g blue\nball 9 g gold\nball 9 g ivory"
  with_tool(() => {
    designs = [1, 2, 3].map(seed => run_command("--seed {seed}", input: roomy))
    expect Set.of(designs.map(design => design.stdout)).size == 3
    for at, design in designs {
      plan = planner.design(project_file.read(roomy), at + 1)
      expect design == CommandResult { stdout: report.write(plan) }
    }

    expect run_command("", input: roomy) == designs[0]
  })
}

test "input that can't be used exits with 2" with scenarios {
  with_tool(() => {
    expect run_command("x") == exit_with(2, `"x": no such file or folder`)
    expect run_command("", input: [0xff]) == exit_with(2, "the project isn't UTF-8 text")
    expect run_command("", input: "") == exit_with(2, "there's no swatch")
    expect run_command("", input: "\nmargin 5")
      == exit_with(2, "line 2: expected a line like: margin 10%")
    expect run_command("tiny --seed x").exit_code == 2
  })
}

test "a damaged project is read or refused, without a hang or a panic" (
  position: u16,
  new_byte: u8?,
) {
  var input = copy each(yoke, mixed).bytes
  index = Int(position) % input.size
  if new_byte is some(byte) { input[index] = byte } else { input.truncate(index) }
  _ = tasks.isolated(
    limits: tasks.Limits { cpu: :total(1s), memory: 1 << 28 },
    () => project_file.read(input.utf8_lossy()).balls.size catch _ { 0 },
  )
}

test "a reader that goes away ends the tool with 141" with scenarios {
  with_tool(() => {
    process = start_command("tiny")
    process.close_output()
    expect process.wait_for_exit(1m) == 141
  })
}

// These tests run the real main on a simulated machine.
import tasks
import server/scenarios { CommandResult, run_command, start_command }
import ./phrases {
  banded_settings, exact_settings, hat_lines, navy_and_ivory, shade_advice, small_swatch,
  usual_swatch,
}
import ./samples { mixed, yoke }

// A stitch weighs 0.01 g. Only one design fits: red, blue, red.
pub const tiny = """
  {small_swatch}
  tail 1 stitch
  stripes 2 to 2 rows
  ball 2 g red
  ball 0.5 g blue
  piece back: flat, single
  6 rows of 10
  piece sleeve: round, pair, down
  match top to top of back
  rows 5 4 3
  """

pub const tiny_instructions = """
  Stripes, from the bottom up
  Stripe  Rows  Color
       1     2  red
       2     2  blue
       3     2  red

  Yarn, with at least 10% of each ball to spare
  Ball  Color  Weight    Used    Left
     1  red    2.00 g  0.96 g  1.04 g
     2  blue   0.50 g  0.38 g  0.12 g

  Knit back: bottom up, flat, with odd rows starting at the right edge
  Row  Stitches  Color  Ball  Before the row         After it
    1        10  red       1  join at right edge
    2        10  red       1                         carry up to row 5 at right edge
    3        10  blue      2  join at right edge
    4        10  blue      2                         cut
    5        10  red       1  pick up at right edge
    6        10  red       1                         cut

  Knit sleeve 1 of 2: top down, in the round
  Row  Stitches  Color  Ball  Before the row  After it
    1         5  red       1  join
    2         4  red       1                  cut
    3         3  blue      2  join            cut

  Knit sleeve 2 of 2: top down, in the round
  Row  Stitches  Color  Ball  Before the row  After it
    1         5  red       1  join
    2         4  red       1                  cut
    3         3  blue      2  join            cut

  """

pub fn with_tool(scene: fn()) {
  scenarios.run(main, autostart: false, files: [("tiny", tiny)], scene)
}

pub fn exit_with(exit_code: Int, message: Str) -> CommandResult {
  CommandResult { exit_code, stderr: "stripes: {message}\n" }
}

test "the instructions are printed for a file or for standard input" with scenarios {
  with_tool(() => {
    expect run_command("tiny") == CommandResult { stdout: tiny_instructions }
    expect run_command("", input: tiny) == CommandResult { stdout: tiny_instructions }
  })
}

test "--seed chooses the design, and is 1 if it's left out" with scenarios {
  // It's tall enough to have many good designs.
  roomy = tiny.replace("2 to 2", "2 to 6").replace("6 rows", "40 rows")
    + "\nball 9 g red\nball 9 g blue\nball 9 g gold\nball 9 g ivory"
  with_tool(() => {
    designs = [1, 2, 3].map(seed => run_command("--seed {seed}", input: roomy))
    expect Set.of(designs.map(design => design.stdout)).size == 3
    for at, design in designs {
      plan = planner.design(project_file.read(roomy), at + 1)
      expect design == CommandResult { stdout: report.write(plan) }
    }

    expect run_command("", input: roomy) == designs[0]
  })
}

test "input that can't be used exits with 2" with scenarios {
  with_tool(() => {
    expect run_command("x") == exit_with(2, `"x": no such file or folder`)
    expect run_command("", input: [0xff]) == exit_with(2, "the project isn't UTF-8 text")
    expect run_command("", input: "") == exit_with(2, "there's no swatch")
    expect run_command("", input: "\nmargin 5")
      == exit_with(2, "line 2: expected a line like: margin 10%")
    expect run_command("tiny --seed x").exit_code == 2
  })
}

test "a damaged project is read or refused, without a hang or a panic" (
  position: u16,
  new_byte: u8?,
) {
  var input = copy each(yoke, mixed).bytes
  index = Int(position) % input.size
  if new_byte is some(byte) { input[index] = byte } else { input.truncate(index) }
  _ = tasks.isolated(
    limits: tasks.Limits { cpu: :total(1s), memory: 1 << 28 },
    () => project_file.read(input.utf8_lossy()).balls.size catch _ { 0 },
  )
}

test "a reader that goes away ends the tool with 141" with scenarios {
  with_tool(() => {
    process = start_command("tiny")
    process.close_output()
    expect process.wait_for_exit(1m) == 141
  })
}

test "a piece that says neither pair nor single gets a question, and no plan" with scenarios {
  with_tool(() => {
    for (pieces, line, name) in [
      (
        "piece back: flat, single\nrows 10 10 20 20\n"
          + "piece front: flat\nmatch bottom to bottom of back\nrows 5 5 10 10\n",
        9,
        "front",
      ),
      (
        "piece cuff: round\n2 rows of 5\n"
          + "piece sleeve: round, pair\nmatch bottom to top of cuff\n3 rows of 10\n"
          + "piece yoke: round\nabove sleeve\n2 rows of 20\n",
        7,
        "cuff",
      ),
      ("piece cowl: round\nrows 20 20 10 10\n", 7, "cowl"),
    ] {
      expect run_command("", input: "{exact_settings}\nball 10 g red\nball 0.6 g blue\n{pieces}")
        == exit_with(2, "line {line}: say whether \"{name}\" is a pair or single")
    }
  })
}

test "a pair of fronts gets yarn and instructions for both" with scenarios {
  input = """
    {exact_settings}
    ball 10 g red
    ball 0.6 g blue
    piece back: flat, single
    rows 10 10 20 20
    piece front: flat, pair
    match bottom to bottom of back
    rows 5 5 10 10
    """
  stdout = """
    Stripes, from the bottom up
    Stripe  Rows  Color
         1     2  blue
         2     2  red

    Yarn, with at least 0% of each ball to spare
    Ball  Color   Weight    Used    Left
       1  red    10.00 g  1.20 g  8.80 g
       2  blue    0.60 g  0.60 g  0.00 g

    Knit back: bottom up, flat, with odd rows starting at the right edge
    Row  Stitches  Color  Ball  Before the row      After it
      1        10  blue      2  join at right edge
      2        10  blue      2                      cut
      3        20  red       1  join at right edge
      4        20  red       1                      cut

    Knit front 1 of 2: bottom up, flat, with odd rows starting at the right edge
    Row  Stitches  Color  Ball  Before the row      After it
      1         5  blue      2  join at right edge
      2         5  blue      2                      cut
      3        10  red       1  join at right edge
      4        10  red       1                      cut

    Knit front 2 of 2: bottom up, flat, with odd rows starting at the right edge
    Row  Stitches  Color  Ball  Before the row      After it
      1         5  blue      2  join at right edge
      2         5  blue      2                      cut
      3        10  red       1  join at right edge
      4        10  red       1                      cut

    """
  with_tool(() => { expect run_command("", input) == CommandResult { stdout } })
}

test "a maker's number after a # is refused, and isn't dropped from the name" with scenarios {
  hat = "piece hat: round, single\n4 rows of 10\n"
  sleeves = "piece sleeve: round, pair\n4 rows of 10\n"
  with_tool(() => {
    for (rest, line, word) in [
      ("ball 0.3 g red #815\nball 0.3 g red\nball 0.6 g blue\n{sleeves}", 5, "#815"),
      ("ball 10 g red\nball 10 g blue #8555\n{hat}", 6, "#8555"),
      ("ball 10 g red\nball 10 g blue #000080ff\n{hat}", 6, "#000080ff"),
    ] {
      expect run_command("", input: "{exact_settings}\n{rest}") == exit_with(
        2,
        "line {line}: can't take \"{word}\" as a shade: "
          + "expected a line like: ball 35.5 g moss green #8a9a5b. {shade_advice}",
      )
    }
  })
}

test "makers' numbers without a # make two colors, and are printed" with scenarios {
  input = """
    {exact_settings}
    ball 10 g red 815 #a01020
    ball 0.3 g red 816 #FF6070 # from a hat
    piece hat: round, single
    rows 20 20 10 10
    """
  stdout = """
    Stripes, from the bottom up
    Stripe  Rows  Color
         1     2  red 815
         2     2  red 816

    Yarn, with at least 0% of each ball to spare
    Ball  Color     Weight    Used    Left
       1  red 815  10.00 g  0.60 g  9.40 g
       2  red 816   0.30 g  0.30 g  0.00 g

    Knit hat: bottom up, in the round
    Row  Stitches  Color    Ball  Before the row  After it
      1        20  red 815     1  join
      2        20  red 815     1                  cut
      3        10  red 816     2  join
      4        10  red 816     2                  cut

    """
  with_tool(() => { expect run_command("", input) == CommandResult { stdout } })
}

test "a heavy yarn is weighed by its band, right down to its last stitch" with scenarios {
  input = """
    {small_swatch}, 200 m per 100 g
    margin 0%
    tail 0 stitches
    stripes 2 to 2 rows
    ball 10 g red
    ball 0.9 g blue
    yarn blue: 100 m per 150 g
    piece hat: round, single
    rows 20 20 10 10
    """
  stdout = """
    Stripes, from the bottom up
    Stripe  Rows  Color
         1     2  red
         2     2  blue

    Weight of 1000 stitches
    Color   Weight  From
    red    10.00 g  main swatch
    blue   30.00 g  band

    Yarn, with at least 0% of each ball to spare
    Ball  Color   Weight    Used    Left
       1  red    10.00 g  0.60 g  9.40 g
       2  blue    0.90 g  0.90 g  0.00 g

    Knit hat: bottom up, in the round
    Row  Stitches  Color  Ball  Before the row  After it
      1        20  red       1  join
      2        20  red       1                  cut
      3        10  blue      2  join
      4        10  blue      2                  cut

    """
  with_tool(() => { expect run_command("", input) == CommandResult { stdout } })
}

test "a fine yarn goes further than a ball that weighs more" with scenarios {
  input = """
    {small_swatch}, 200 m per 100 g
    margin 0%
    tail 0 stitches
    stripes 2 to 2 rows
    yarn Sky Blue: 250 yd per 50 g
    ball 0.3 g red
    ball 0.27 g sky blue #87ceeb
    piece hat: round, single
    rows 20 20 10 10
    """
  stdout = """
    Stripes, from the bottom up
    Stripe  Rows  Color
         1     2  sky blue
         2     2  red

    Weight of 1000 stitches
    Color      Weight  From
    red       10.00 g  main swatch
    sky blue   4.38 g  band

    Yarn, with at least 0% of each ball to spare
    Ball  Color     Weight    Used    Left
       1  red       0.30 g  0.30 g  0.00 g
       2  sky blue  0.27 g  0.27 g  0.00 g

    Knit hat: bottom up, in the round
    Row  Stitches  Color     Ball  Before the row  After it
      1        20  sky blue     2  join
      2        20  sky blue     2                  cut
      3        10  red          1  join
      4        10  red          1                  cut

    """
  with_tool(() => { expect run_command("", input) == CommandResult { stdout } })
}

test "a yarn that's held double is joined double, and picked up as usual" with scenarios {
  input = """
    {small_swatch}, 240 m per 100 g
    tail 3 stitches
    stripes 2 to 2 rows
    ball 4 g pink
    ball 0.9 g rust
    yarn pink: 210 m per 50 g, held double
    yarn rust: swatch 20 stitches, 15 rows, 4 g, held double
    piece sleeve: flat, pair
    rows 20 20 10 10 15 15
    """
  stdout = """
    Stripes, from the bottom up
    Stripe  Rows  Color
         1     2  pink
         2     2  rust
         3     2  pink

    Weight of 1000 stitches
    Color   Weight  From
    pink   11.43 g  band, held double
    rust   13.34 g  own swatch, held double

    Yarn, with at least 10% of each ball to spare
    Ball  Color  Weight    Used    Left
       1  pink   4.00 g  2.59 g  1.41 g
       2  rust   0.90 g  0.70 g  0.20 g

    Knit sleeve 1 of 2: bottom up, flat, with odd rows starting at the right edge
    Row  Stitches  Color  Ball  Before the row             After it
      1        20  pink      1  join double at right edge
      2        20  pink      1                             carry up to row 5 at right edge
      3        10  rust      2  join double at right edge
      4        10  rust      2                             cut
      5        15  pink      1  pick up at right edge
      6        15  pink      1                             cut

    Knit sleeve 2 of 2: bottom up, flat, with odd rows starting at the right edge
    Row  Stitches  Color  Ball  Before the row             After it
      1        20  pink      1  join double at right edge
      2        20  pink      1                             carry up to row 5 at right edge
      3        10  rust      2  join double at right edge
      4        10  rust      2                             cut
      5        15  pink      1  pick up at right edge
      6        15  pink      1                             cut

    """
  with_tool(() => { expect run_command("", input) == CommandResult { stdout } })
}

test "a band on the main swatch changes nothing by itself" with scenarios {
  input = tiny.replace("10 rows, 1 g", "10 rows, 1 g, 200 m per 100 g")
  with_tool(() => {
    expect run_command("", input) == CommandResult { stdout: tiny_instructions }
  })
}

test "a mistake in a yarn line exits with 2, and gives the line and the color" with scenarios {
  teal = "ball 10 g teal\nyarn teal: 180 m per 100 g"
  with_tool(() => {
    for (settings, lines, message) in [
      (
        "{banded_settings}",
        "ball 10 g gray\nyarn grey: 180 m per 100 g",
        `line 7: no ball has the color "grey"`,
      ),
      (
        "{banded_settings}",
        "{teal}\nyarn teal: swatch 10 stitches, 10 rows, 1.2 g",
        `line 8: there's already a yarn line for "teal"`,
      ),
      (
        "{exact_settings}",
        "{teal}",
        `line 7: check the yarn for "teal": a band can't be used until the main swatch's line ends with its own`,
      ),
      (
        "{banded_settings}",
        "ball 10 g navy\nyarn navy: 601 m per 100 g",
        `line 7: check the yarn for "navy": a stitch of it would weigh less than a third of the main swatch's`,
      ),
      (
        "{banded_settings}",
        "ball 10 g navy\nyarn navy: 0 m per 100 g",
        `line 7: in "yarn navy: 0 m per 100 g", "0" isn't a whole number from 1 to 10000`,
      ),
    ] {
      expect run_command("", input: "{settings}\nball 10 g red\n{lines}\n{hat_lines}")
        == exit_with(2, message)
    }
  })
}

test "a mistake after in exits with 2, and gives the line and any color" with scenarios {
  with_tool(() => {
    for (rows, message) in [
      ("4 rows of 40 in navy blue\n8 rows of 44", `line 5: no ball has the color "navy blue"`),
      ("8 rows of 44\nrows 40 40 in", "line 6: expected a line like: 12 rows of 48 in moss green"),
      (
        "4 rows of 40 in navy #000080",
        `line 5: can't take "#000080" as a shade: rows name their color without one, and these are in "navy #000080". `
          + shade_advice,
      ),
    ] {
      expect run_command("", input: "{navy_and_ivory}piece body: round, single\n{rows}\n")
        == exit_with(2, message)
    }
  })
}

test "ribbing is one stripe, deeper than the rest may be" with scenarios {
  input = """
    {small_swatch}
    stripes 2 to 2 rows
    ball 20 g navy
    ball 20 g ivory
    piece body: round, single
    5 rows of 40 in navy
    4 rows of 44
    """
  stdout = """
    Stripes, from the bottom up
    Stripe  Rows  Color
         1     5  navy
         2     2  ivory
         3     2  navy

    Yarn, with at least 10% of each ball to spare
    Ball  Color   Weight    Used     Left
       1  navy   20.00 g  3.98 g  16.02 g
       2  ivory  20.00 g  1.12 g  18.88 g

    Knit body: bottom up, in the round
    Row  Stitches  Color  Ball  Before the row  After it
      1        40  navy      1  join
      2        40  navy      1
      3        40  navy      1
      4        40  navy      1
      5        40  navy      1                  carry up to row 8
      6        44  ivory     2  join
      7        44  ivory     2                  cut
      8        44  navy      1  pick up
      9        44  navy      1                  cut

    """
  with_tool(() => { expect run_command("", input) == CommandResult { stdout } })
}

test "both cuffs of a pair that's knitted down get their color, whose ball comes later"
    with scenarios {
  input = """
    {small_swatch}
    stripes 2 to 2 rows
    piece sleeve: round, pair, down
    rows 30 28 26 24
    4 rows from 22 to 19 in Pale PINK # the cuff
    ball 20 g teal
    ball 20 g pale pink #f4c2c2
    """
  stdout = """
    Stripes, from the bottom up
    Stripe  Rows  Color
         1     4  pale pink
         2     2  teal
         3     2  pale pink

    Yarn, with at least 10% of each ball to spare
    Ball  Color       Weight    Used     Left
       1  teal       20.00 g  1.48 g  18.52 g
       2  pale pink  20.00 g  4.30 g  15.70 g

    Knit sleeve 1 of 2: top down, in the round
    Row  Stitches  Color      Ball  Before the row  After it
      1        30  pale pink     2  join
      2        28  pale pink     2                  carry up to row 5
      3        26  teal          1  join
      4        24  teal          1                  cut
      5        22  pale pink     2  pick up
      6        21  pale pink     2
      7        20  pale pink     2
      8        19  pale pink     2                  cut

    Knit sleeve 2 of 2: top down, in the round
    Row  Stitches  Color      Ball  Before the row  After it
      1        30  pale pink     2  join
      2        28  pale pink     2                  carry up to row 5
      3        26  teal          1  join
      4        24  teal          1                  cut
      5        22  pale pink     2  pick up
      6        21  pale pink     2
      7        20  pale pink     2
      8        19  pale pink     2                  cut

    """
  with_tool(() => { expect run_command("", input) == CommandResult { stdout } })
}

test "two lines ask for one stripe, in a color that has in in its name" with scenarios {
  input = """
    {small_swatch}, 240 m per 100 g
    stripes 2 to 2 rows
    ball 20 g rust
    ball 20 g lost in space
    yarn lost in space: 400 m per 100 g, held double
    piece back: flat, single
    rows 30 30 in lost in space
    rows 30 32 in lost in space
    4 rows of 34
    """
  stdout = """
    Stripes, from the bottom up
    Stripe  Rows  Color
         1     4  lost in space
         2     2  rust
         3     2  lost in space

    Weight of 1000 stitches
    Color           Weight  From
    rust           10.00 g  main swatch
    lost in space  12.00 g  band, held double

    Yarn, with at least 10% of each ball to spare
    Ball  Color           Weight    Used     Left
       1  rust           20.00 g  0.92 g  19.08 g
       2  lost in space  20.00 g  3.36 g  16.64 g

    Knit back: bottom up, flat, with odd rows starting at the right edge
    Row  Stitches  Color          Ball  Before the row             After it
      1        30  lost in space     2  join double at right edge
      2        30  lost in space     2
      3        30  lost in space     2
      4        32  lost in space     2                             carry up to row 7 at right edge
      5        34  rust              1  join at right edge
      6        34  rust              1                             cut
      7        34  lost in space     2  pick up at right edge
      8        34  lost in space     2                             cut

    """
  with_tool(() => { expect run_command("", input) == CommandResult { stdout } })
}

test "a trim may be one row" with scenarios {
  input = """
    {small_swatch}
    stripes 2 to 3 rows
    tail 0 stitches
    margin 0%
    ball 20 g navy
    ball 0.5 g gold
    piece body: round, single
    4 rows of 50 in navy
    piece yoke: round, single
    above body
    1 row of 20 in gold
    3 rows of 40
    """
  stdout = """
    Stripes, from the bottom up
    Stripe  Rows  Color
         1     4  navy
         2     1  gold
         3     3  navy

    Yarn, with at least 0% of each ball to spare
    Ball  Color   Weight    Used     Left
       1  navy   20.00 g  4.60 g  15.40 g
       2  gold    0.50 g  0.40 g   0.10 g

    Knit body: bottom up, in the round
    Row  Stitches  Color  Ball  Before the row  After it
      1        50  navy      1  join
      2        50  navy      1
      3        50  navy      1
      4        50  navy      1                  cut

    Knit yoke: bottom up, in the round
    Row  Stitches  Color  Ball  Before the row  After it
      1        20  gold      2  join            cut
      2        40  navy      1  join
      3        40  navy      1
      4        40  navy      1                  cut

    """
  with_tool(() => { expect run_command("", input) == CommandResult { stdout } })
}

test "a row between two that were asked for may join their stripe" with scenarios {
  input = """
    {small_swatch}
    stripes 3 to 3 rows
    ball 20 g navy
    ball 20 g ivory
    piece body: round, single
    1 row of 40 in navy
    1 row of 40
    1 row of 40 in navy
    3 rows of 44
    """
  stdout = """
    Stripes, from the bottom up
    Stripe  Rows  Color
         1     3  navy
         2     3  ivory

    Yarn, with at least 10% of each ball to spare
    Ball  Color   Weight    Used     Left
       1  navy   20.00 g  1.84 g  18.16 g
       2  ivory  20.00 g  2.00 g  18.00 g

    Knit body: bottom up, in the round
    Row  Stitches  Color  Ball  Before the row  After it
      1        40  navy      1  join
      2        40  navy      1
      3        40  navy      1                  cut
      4        44  ivory     2  join
      5        44  ivory     2
      6        44  ivory     2                  cut

    """
  with_tool(() => { expect run_command("", input) == CommandResult { stdout } })
}

test "a ball whose name says held double gets no plan, whatever its yarn line says" with scenarios {
  with_tool(() => {
    for (name, more) in [
      ("pink held double", ""),
      ("Pink (Held Double)", " #ffc0cb"),
      ("pink held double", "\nyarn pink held double: swatch 30 stitches, 40 rows, 19.2 g"),
      ("pink held double", "\nyarn pink held double: swatch 9 stitches, 9 rows, 1 g, held double"),
    ] {
      balls = "ball 300 g navy\nball 30 g {name}{more}"
      input = "{usual_swatch}\n{balls}\npiece body: round, single\n60 rows of 100\n"
      expect run_command("", input) == exit_with(
        2,
        "line 3: \"held double\" belongs on a yarn line, and not in the name \"{name}\". "
          + "Take it out, and write a line like: yarn moss green: 225 m per 100 g, held double",
      )
    }
  })
}

test "a color that was cut is joined again at the edge where it was left" with scenarios {
  input = """
    {small_swatch}
    margin 0%
    tail 1 stitch
    carry 4 rows
    stripes 3 to 3 rows
    ball 9 g navy
    ball 0.62 g ivory
    ball 0.32 g gold
    piece back: flat, single
    3 rows of 30
    3 rows of 20
    3 rows of 10
    3 rows of 30
    """
  stdout = """
    Stripes, from the bottom up
    Stripe  Rows  Color
         1     3  navy
         2     3  ivory
         3     3  gold
         4     3  navy

    Yarn, with at least 0% of each ball to spare
    Ball  Color  Weight    Used    Left
       1  navy   9.00 g  2.44 g  6.56 g
       2  ivory  0.62 g  0.62 g  0.00 g
       3  gold   0.32 g  0.32 g  0.00 g

    Knit back: bottom up, flat, with odd rows starting at the right edge
    Row  Stitches  Color  Ball  Before the row      After it
      1        30  navy      1  join at right edge
      2        30  navy      1
      3        30  navy      1                      cut
      4        20  ivory     2  join at left edge
      5        20  ivory     2
      6        20  ivory     2                      cut
      7        10  gold      3  join at right edge
      8        10  gold      3
      9        10  gold      3                      cut
     10        30  navy      1  join at left edge
     11        30  navy      1
     12        30  navy      1                      cut

    """
  with_tool(() => {
    expect run_command("--seed 7", input) == CommandResult { stdout }
  })
}

test "single sleeves that aren't level exit with 2" with scenarios {
  sleeves = "piece left sleeve: round, single\n6 rows of 20\n"
    + "piece right sleeve: round, single\nmatch top to top of left sleeve\n5 rows of 20"
  with_tool(() => {
    expect run_command("", input: "{navy_and_ivory}{sleeves}") == exit_with(
      2,
      `line 4: no other sleeve begins and ends level with "left sleeve", so they wouldn't match. `
        + "Write both sleeves as one pair",
    )
  })
}

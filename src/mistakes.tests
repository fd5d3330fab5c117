// What the whole tool says of a mistake in a project. statement.tests and project_file.tests try
// many more, without running it.
import server/scenarios { run_command }
import ./main { exit_with, with_tool }
import ./phrases {
  banded_settings, exact_settings, hat_lines, navy_and_ivory, shade_advice, usual_swatch,
}

test "a piece that says neither pair nor single gets a question, and no plan" with scenarios {
  with_tool(() => {
    for (pieces, line, name) in [
      (
        "piece back: flat, single\nrows 10 10 20 20\n"
          + "piece front: flat\nmatch bottom to bottom of back\nrows 5 5 10 10\n",
        9,
        "front",
      ),
      (
        "piece cuff: round\n2 rows of 5\n"
          + "piece sleeve: round, pair\nmatch bottom to top of cuff\n3 rows of 10\n"
          + "piece yoke: round\nabove sleeve\n2 rows of 20\n",
        7,
        "cuff",
      ),
      ("piece cowl: round\nrows 20 20 10 10\n", 7, "cowl"),
    ] {
      expect run_command("", input: "{exact_settings}\nball 10 g red\nball 0.6 g blue\n{pieces}")
        == exit_with(2, "line {line}: say whether \"{name}\" is a pair or single")
    }
  })
}

test "single sleeves that aren't level exit with 2" with scenarios {
  sleeves = "piece left sleeve: round, single\n6 rows of 20\n"
    + "piece right sleeve: round, single\nmatch top to top of left sleeve\n5 rows of 20"
  with_tool(() => {
    expect run_command("", input: "{navy_and_ivory}{sleeves}") == exit_with(
      2,
      `line 4: no other sleeve begins and ends level with "left sleeve", so they wouldn't match. `
        + "Write both sleeves as one pair",
    )
  })
}

test "a maker's number after a # is refused, and isn't dropped from the name" with scenarios {
  hat = "piece hat: round, single\n4 rows of 10\n"
  sleeves = "piece sleeve: round, pair\n4 rows of 10\n"
  with_tool(() => {
    for (rest, line, word) in [
      ("ball 0.3 g red #815\nball 0.3 g red\nball 0.6 g blue\n{sleeves}", 5, "#815"),
      ("ball 10 g red\nball 10 g blue #8555\n{hat}", 6, "#8555"),
      ("ball 10 g red\nball 10 g blue #000080ff\n{hat}", 6, "#000080ff"),
    ] {
      expect run_command("", input: "{exact_settings}\n{rest}") == exit_with(
        2,
        "line {line}: can't take \"{word}\" as a shade: "
          + "expected a line like: ball 35.5 g moss green #8a9a5b. {shade_advice}",
      )
    }
  })
}

test "a ball whose name says held double gets no plan, whatever its yarn line says" with scenarios {
  with_tool(() => {
    for (name, more) in [
      ("pink held double", ""),
      ("Pink (Held Double)", " #ffc0cb"),
      ("pink held double", "\nyarn pink held double: swatch 30 stitches, 40 rows, 19.2 g"),
      ("pink held double", "\nyarn pink held double: swatch 9 stitches, 9 rows, 1 g, held double"),
    ] {
      balls = "ball 300 g navy\nball 30 g {name}{more}"
      input = "{usual_swatch}\n{balls}\npiece body: round, single\n60 rows of 100\n"
      expect run_command("", input) == exit_with(
        2,
        "line 3: \"held double\" belongs on a yarn line, and not in the name \"{name}\". "
          + "Take it out, and write a line like: yarn moss green: 225 m per 100 g, held double",
      )
    }
  })
}

test "a mistake in a yarn line exits with 2, and gives the line and the color" with scenarios {
  teal = "ball 10 g teal\nyarn teal: 180 m per 100 g"
  with_tool(() => {
    for (settings, lines, message) in [
      (
        "{banded_settings}",
        "ball 10 g gray\nyarn grey: 180 m per 100 g",
        `line 7: no ball has the color "grey"`,
      ),
      (
        "{banded_settings}",
        "{teal}\nyarn teal: swatch 10 stitches, 10 rows, 1.2 g",
        `line 8: there's already a yarn line for "teal"`,
      ),
      (
        "{exact_settings}",
        "{teal}",
        `line 7: check the yarn for "teal": a band can't be used until the main swatch's line ends with its own`,
      ),
      (
        "{banded_settings}",
        "ball 10 g navy\nyarn navy: 601 m per 100 g",
        `line 7: check the yarn for "navy": a stitch of it would weigh less than a third of the main swatch's`,
      ),
      (
        "{banded_settings}",
        "ball 10 g navy\nyarn navy: 0 m per 100 g",
        `line 7: in "yarn navy: 0 m per 100 g", "0" isn't a whole number from 1 to 10000`,
      ),
    ] {
      expect run_command("", input: "{settings}\nball 10 g red\n{lines}\n{hat_lines}")
        == exit_with(2, message)
    }
  })
}

test "a mistake after in exits with 2, and gives the line and any color" with scenarios {
  with_tool(() => {
    for (rows, message) in [
      ("4 rows of 40 in navy blue\n8 rows of 44", `line 5: no ball has the color "navy blue"`),
      ("8 rows of 44\nrows 40 40 in", "line 6: expected a line like: 12 rows of 48 in moss green"),
      (
        "4 rows of 40 in navy #000080",
        `line 5: can't take "#000080" as a shade: rows name their color without one, and these are in "navy #000080". `
          + shade_advice,
      ),
    ] {
      expect run_command("", input: "{navy_and_ivory}piece body: round, single\n{rows}\n")
        == exit_with(2, message)
    }
  })
}

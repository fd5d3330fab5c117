import server/scenarios { CommandResult, run_command }
import ./main { tiny, tiny_instructions, with_tool }
import ./phrases { small_swatch }

const stitch = Swatch { stitches: 30, rows: 40, weight: 9.6 }.stitch()  // 125 stitches to the gram

expect stitch.weigh(0) == 0
expect stitch.weigh(125) == 1
expect stitch.weigh(126) == 1.01

expect Ball { color: 0, weight: 50 }.capacity(stitch, 0) == 6250
expect Ball { color: 0, weight: 50 }.capacity(stitch, 10) == 5625
expect Ball { color: 0, weight: 0.01 }.capacity(stitch, 10) == 0

test "knitting a ball to its capacity leaves the margin, and one more stitch doesn't" (
  ball: Ball,
  any_swatch: Swatch,
  margin: Percent,
) {
  any_stitch = any_swatch.stitch()
  capacity = ball.capacity(any_stitch, margin)
  expect any_stitch.weigh(capacity) <= ball.usable(margin)
  expect any_stitch.weigh(capacity + 1) > ball.usable(margin)
}

test "a stitch's weight stays exact where its numbers don't fit in an Int" {
  // It's a hair over 0.01 g for 50 stitches.
  fine = StitchWeight {
    hundredths: 200_000_000_000_000_000_000,
    stitches: 9_999_999_999_999_999_999_999,
  }

  expect fine.weigh(49) == 0.01 and fine.weigh(50) == 0.02
  expect Ball { color: 0, weight: 10_000 }.capacity(fine, 0) == 49_999_999
}

test "a heavy yarn is weighed by its band, right down to its last stitch" with scenarios {
  input = """
    {small_swatch}, 200 m per 100 g
    margin 0%
    tail 0 stitches
    stripes 2 to 2 rows
    ball 10 g red
    ball 0.9 g blue
    yarn blue: 100 m per 150 g
    piece hat: round, single
    rows 20 20 10 10
    """
  stdout = """
    Stripes, from the bottom up
    Stripe  Rows  Color
         1     2  red
         2     2  blue

    Weight of 1000 stitches
    Color   Weight  From
    red    10.00 g  main swatch
    blue   30.00 g  band

    Yarn, with at least 0% of each ball to spare
    Ball  Color   Weight    Used    Left
       1  red    10.00 g  0.60 g  9.40 g
       2  blue    0.90 g  0.90 g  0.00 g

    Knit hat: bottom up, in the round
    Row  Stitches  Color  Ball  Before the row  After it
      1        20  red       1  join
      2        20  red       1                  cut
      3        10  blue      2  join
      4        10  blue      2                  cut

    """
  with_tool(() => { expect run_command("", input) == CommandResult { stdout } })
}

test "a fine yarn goes further than a ball that weighs more" with scenarios {
  input = """
    {small_swatch}, 200 m per 100 g
    margin 0%
    tail 0 stitches
    stripes 2 to 2 rows
    yarn Sky Blue: 250 yd per 50 g
    ball 0.3 g red
    ball 0.27 g sky blue #87ceeb
    piece hat: round, single
    rows 20 20 10 10
    """
  stdout = """
    Stripes, from the bottom up
    Stripe  Rows  Color
         1     2  sky blue
         2     2  red

    Weight of 1000 stitches
    Color      Weight  From
    red       10.00 g  main swatch
    sky blue   4.38 g  band

    Yarn, with at least 0% of each ball to spare
    Ball  Color     Weight    Used    Left
       1  red       0.30 g  0.30 g  0.00 g
       2  sky blue  0.27 g  0.27 g  0.00 g

    Knit hat: bottom up, in the round
    Row  Stitches  Color     Ball  Before the row  After it
      1        20  sky blue     2  join
      2        20  sky blue     2                  cut
      3        10  red          1  join
      4        10  red          1                  cut

    """
  with_tool(() => { expect run_command("", input) == CommandResult { stdout } })
}

test "a yarn that's held double is joined double, and picked up as usual" with scenarios {
  input = """
    {small_swatch}, 240 m per 100 g
    tail 3 stitches
    stripes 2 to 2 rows
    ball 4 g pink
    ball 0.9 g rust
    yarn pink: 210 m per 50 g, held double
    yarn rust: swatch 20 stitches, 15 rows, 4 g, held double
    piece sleeve: flat, pair
    rows 20 20 10 10 15 15
    """
  stdout = """
    Stripes, from the bottom up
    Stripe  Rows  Color
         1     2  pink
         2     2  rust
         3     2  pink

    Weight of 1000 stitches
    Color   Weight  From
    pink   11.43 g  band, held double
    rust   13.34 g  own swatch, held double

    Yarn, with at least 10% of each ball to spare
    Ball  Color  Weight    Used    Left
       1  pink   4.00 g  2.59 g  1.41 g
       2  rust   0.90 g  0.70 g  0.20 g

    Knit sleeve 1 of 2: bottom up, flat, with odd rows starting at the right edge
    Row  Stitches  Color  Ball  Before the row             After it
      1        20  pink      1  join double at right edge
      2        20  pink      1                             carry up to row 5 at right edge
      3        10  rust      2  join double at right edge
      4        10  rust      2                             cut
      5        15  pink      1  pick up at right edge
      6        15  pink      1                             cut

    Knit sleeve 2 of 2: bottom up, flat, with odd rows starting at the right edge
    Row  Stitches  Color  Ball  Before the row             After it
      1        20  pink      1  join double at right edge
      2        20  pink      1                             carry up to row 5 at right edge
      3        10  rust      2  join double at right edge
      4        10  rust      2                             cut
      5        15  pink      1  pick up at right edge
      6        15  pink      1                             cut

    """
  with_tool(() => { expect run_command("", input) == CommandResult { stdout } })
}

test "a band on the main swatch changes nothing by itself" with scenarios {
  input = tiny.replace("10 rows, 1 g", "10 rows, 1 g, 200 m per 100 g")
  with_tool(() => {
    expect run_command("", input) == CommandResult { stdout: tiny_instructions }
  })
}

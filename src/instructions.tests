// All that the tool prints for some small projects that have just one design. Those with `yarn`
// lines are in yarn.tests, and those that ask for colors in requests.tests.
import server/scenarios { CommandResult, run_command }
import ./main { with_tool }
import ./phrases { exact_settings, small_swatch }

test "a pair of fronts gets yarn and instructions for both" with scenarios {
  input = """
    {exact_settings}
    ball 10 g red
    ball 0.6 g blue
    piece back: flat, single
    rows 10 10 20 20
    piece front: flat, pair
    match bottom to bottom of back
    rows 5 5 10 10
    """
  stdout = """
    Stripes, from the bottom up
    Stripe  Rows  Color
         1     2  blue
         2     2  red

    Yarn, with at least 0% of each ball to spare
    Ball  Color   Weight    Used    Left
       1  red    10.00 g  1.20 g  8.80 g
       2  blue    0.60 g  0.60 g  0.00 g

    Knit back: bottom up, flat, with odd rows starting at the right edge
    Row  Stitches  Color  Ball  Before the row      After it
      1        10  blue      2  join at right edge
      2        10  blue      2                      cut
      3        20  red       1  join at right edge
      4        20  red       1                      cut

    Knit front 1 of 2: bottom up, flat, with odd rows starting at the right edge
    Row  Stitches  Color  Ball  Before the row      After it
      1         5  blue      2  join at right edge
      2         5  blue      2                      cut
      3        10  red       1  join at right edge
      4        10  red       1                      cut

    Knit front 2 of 2: bottom up, flat, with odd rows starting at the right edge
    Row  Stitches  Color  Ball  Before the row      After it
      1         5  blue      2  join at right edge
      2         5  blue      2                      cut
      3        10  red       1  join at right edge
      4        10  red       1                      cut

    """
  with_tool(() => { expect run_command("", input) == CommandResult { stdout } })
}

test "makers' numbers without a # make two colors, and are printed" with scenarios {
  input = """
    {exact_settings}
    ball 10 g red 815 #a01020
    ball 0.3 g red 816 #FF6070 # from a hat
    piece hat: round, single
    rows 20 20 10 10
    """
  stdout = """
    Stripes, from the bottom up
    Stripe  Rows  Color
         1     2  red 815
         2     2  red 816

    Yarn, with at least 0% of each ball to spare
    Ball  Color     Weight    Used    Left
       1  red 815  10.00 g  0.60 g  9.40 g
       2  red 816   0.30 g  0.30 g  0.00 g

    Knit hat: bottom up, in the round
    Row  Stitches  Color    Ball  Before the row  After it
      1        20  red 815     1  join
      2        20  red 815     1                  cut
      3        10  red 816     2  join
      4        10  red 816     2                  cut

    """
  with_tool(() => { expect run_command("", input) == CommandResult { stdout } })
}

test "a color that was cut is joined again at the edge where it was left" with scenarios {
  input = """
    {small_swatch}
    margin 0%
    tail 1 stitch
    carry 4 rows
    stripes 3 to 3 rows
    ball 9 g navy
    ball 0.62 g ivory
    ball 0.32 g gold
    piece back: flat, single
    3 rows of 30
    3 rows of 20
    3 rows of 10
    3 rows of 30
    """
  stdout = """
    Stripes, from the bottom up
    Stripe  Rows  Color
         1     3  navy
         2     3  ivory
         3     3  gold
         4     3  navy

    Yarn, with at least 0% of each ball to spare
    Ball  Color  Weight    Used    Left
       1  navy   9.00 g  2.44 g  6.56 g
       2  ivory  0.62 g  0.62 g  0.00 g
       3  gold   0.32 g  0.32 g  0.00 g

    Knit back: bottom up, flat, with odd rows starting at the right edge
    Row  Stitches  Color  Ball  Before the row      After it
      1        30  navy      1  join at right edge
      2        30  navy      1
      3        30  navy      1                      cut
      4        20  ivory     2  join at left edge
      5        20  ivory     2
      6        20  ivory     2                      cut
      7        10  gold      3  join at right edge
      8        10  gold      3
      9        10  gold      3                      cut
     10        30  navy      1  join at left edge
     11        30  navy      1
     12        30  navy      1                      cut

    """
  with_tool(() => {
    expect run_command("--seed 7", input) == CommandResult { stdout }
  })
}

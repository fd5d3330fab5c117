import server/scenarios { CommandResult, run_command }
import ./main { with_tool }
import ./phrases { small_swatch }
import ./project_file

type Colors = Int where 1 <= it <= 5
type Shortest = Int where 1 <= it <= 4
type Spread = Int where 0 <= it <= 2
type Picks = List<u8> where 1 <= it.size <= 9

// A tube with a row for each of `asked`.
fn tube(colors: Size, heights: Heights, asked: [Size?]) -> Project {
  balls = List.filled_by(colors, color => "ball 9 g color {color}\n")
  rows = asked.map(color => if color is some(at) { "row 1 in color {at}\n" } else { "row 1\n" })
  project_file.read(
    "{small_swatch}\nstripes {heights.shortest} to {heights.tallest} rows\n"
      + "{balls.join("")}piece tube: round, single\n{rows.join("")}"
  )
}

// Tries every way to stripe these rows, above a stripe in the color `below`.
fn can_stripe(colors: Size, heights: Heights, asked: [Size?], below: Size?) -> Bool {
  if asked.is_empty() { return true }
  for color in 0..colors {
    for rows in 1..=asked.size {
      covered = asked[..rows]
      is_in_range = rows <= heights.tallest and (rows >= heights.shortest or rows == asked.size)
      if color != below
          and covered.all(own => own is none or own == color)
          and (is_in_range or covered.all(own => own == color))
          and can_stripe(colors, heights, asked[rows..], color) {
        return true
      }
    }
  }

  false
}

test "there's a misfit just if trying all stripes finds none that fit" (
  colors: Colors,
  shortest: Shortest,
  spread: Spread,
  picks: Picks,
) {
  heights = Heights { shortest, tallest: shortest + spread }
  asked: List<Size?> = picks.map(pick => if pick % 2 == 0 { none } else { Int(pick) / 2 % colors })
  requests = Requests(tube(colors, heights, asked))
  expect (requests.find_misfit() is none) == can_stripe(colors, heights, asked, none)
}

test "a misfit is at the row that's left between two blocks" {
  asked: List<Size?> = [none, none, 0, 0, 0, none, 1, 1, 1, none, none]
  requests = Requests(tube(3, Heights { shortest: 2, tallest: 3 }, asked))
  expect requests.blocks == [Block { color: 0, from: 2, to: 5 }, Block { color: 1, from: 6, to: 9 }]
  expect requests.find_misfit() == 5
  expect Requests(tube(3, Heights { shortest: 2, tallest: 4 }, asked)).find_misfit() is none
}

test "ribbing is one stripe, deeper than the rest may be" with scenarios {
  input = """
    {small_swatch}
    stripes 2 to 2 rows
    ball 20 g navy
    ball 20 g ivory
    piece body: round, single
    5 rows of 40 in navy
    4 rows of 44
    """
  stdout = """
    Stripes, from the bottom up
    Stripe  Rows  Color
         1     5  navy
         2     2  ivory
         3     2  navy

    Yarn, with at least 10% of each ball to spare
    Ball  Color   Weight    Used     Left
       1  navy   20.00 g  3.98 g  16.02 g
       2  ivory  20.00 g  1.12 g  18.88 g

    Knit body: bottom up, in the round
    Row  Stitches  Color  Ball  Before the row  After it
      1        40  navy      1  join
      2        40  navy      1
      3        40  navy      1
      4        40  navy      1
      5        40  navy      1                  carry up to row 8
      6        44  ivory     2  join
      7        44  ivory     2                  cut
      8        44  navy      1  pick up
      9        44  navy      1                  cut

    """
  with_tool(() => { expect run_command("", input) == CommandResult { stdout } })
}

test "both cuffs of a pair that's knitted down get their color, whose ball comes later"
    with scenarios {
  input = """
    {small_swatch}
    stripes 2 to 2 rows
    piece sleeve: round, pair, down
    rows 30 28 26 24
    4 rows from 22 to 19 in Pale PINK # the cuff
    ball 20 g teal
    ball 20 g pale pink #f4c2c2
    """
  stdout = """
    Stripes, from the bottom up
    Stripe  Rows  Color
         1     4  pale pink
         2     2  teal
         3     2  pale pink

    Yarn, with at least 10% of each ball to spare
    Ball  Color       Weight    Used     Left
       1  teal       20.00 g  1.48 g  18.52 g
       2  pale pink  20.00 g  4.30 g  15.70 g

    Knit sleeve 1 of 2: top down, in the round
    Row  Stitches  Color      Ball  Before the row  After it
      1        30  pale pink     2  join
      2        28  pale pink     2                  carry up to row 5
      3        26  teal          1  join
      4        24  teal          1                  cut
      5        22  pale pink     2  pick up
      6        21  pale pink     2
      7        20  pale pink     2
      8        19  pale pink     2                  cut

    Knit sleeve 2 of 2: top down, in the round
    Row  Stitches  Color      Ball  Before the row  After it
      1        30  pale pink     2  join
      2        28  pale pink     2                  carry up to row 5
      3        26  teal          1  join
      4        24  teal          1                  cut
      5        22  pale pink     2  pick up
      6        21  pale pink     2
      7        20  pale pink     2
      8        19  pale pink     2                  cut

    """
  with_tool(() => { expect run_command("", input) == CommandResult { stdout } })
}

test "two lines ask for one stripe, in a color that has in in its name" with scenarios {
  input = """
    {small_swatch}, 240 m per 100 g
    stripes 2 to 2 rows
    ball 20 g rust
    ball 20 g lost in space
    yarn lost in space: 400 m per 100 g, held double
    piece back: flat, single
    rows 30 30 in lost in space
    rows 30 32 in lost in space
    4 rows of 34
    """
  stdout = """
    Stripes, from the bottom up
    Stripe  Rows  Color
         1     4  lost in space
         2     2  rust
         3     2  lost in space

    Weight of 1000 stitches
    Color           Weight  From
    rust           10.00 g  main swatch
    lost in space  12.00 g  band, held double

    Yarn, with at least 10% of each ball to spare
    Ball  Color           Weight    Used     Left
       1  rust           20.00 g  0.92 g  19.08 g
       2  lost in space  20.00 g  3.36 g  16.64 g

    Knit back: bottom up, flat, with odd rows starting at the right edge
    Row  Stitches  Color          Ball  Before the row             After it
      1        30  lost in space     2  join double at right edge
      2        30  lost in space     2
      3        30  lost in space     2
      4        32  lost in space     2                             carry up to row 7 at right edge
      5        34  rust              1  join at right edge
      6        34  rust              1                             cut
      7        34  lost in space     2  pick up at right edge
      8        34  lost in space     2                             cut

    """
  with_tool(() => { expect run_command("", input) == CommandResult { stdout } })
}

test "a trim may be one row" with scenarios {
  input = """
    {small_swatch}
    stripes 2 to 3 rows
    tail 0 stitches
    margin 0%
    ball 20 g navy
    ball 0.5 g gold
    piece body: round, single
    4 rows of 50 in navy
    piece yoke: round, single
    above body
    1 row of 20 in gold
    3 rows of 40
    """
  stdout = """
    Stripes, from the bottom up
    Stripe  Rows  Color
         1     4  navy
         2     1  gold
         3     3  navy

    Yarn, with at least 0% of each ball to spare
    Ball  Color   Weight    Used     Left
       1  navy   20.00 g  4.60 g  15.40 g
       2  gold    0.50 g  0.40 g   0.10 g

    Knit body: bottom up, in the round
    Row  Stitches  Color  Ball  Before the row  After it
      1        50  navy      1  join
      2        50  navy      1
      3        50  navy      1
      4        50  navy      1                  cut

    Knit yoke: bottom up, in the round
    Row  Stitches  Color  Ball  Before the row  After it
      1        20  gold      2  join            cut
      2        40  navy      1  join
      3        40  navy      1
      4        40  navy      1                  cut

    """
  with_tool(() => { expect run_command("", input) == CommandResult { stdout } })
}

test "a row between two that were asked for may join their stripe" with scenarios {
  input = """
    {small_swatch}
    stripes 3 to 3 rows
    ball 20 g navy
    ball 20 g ivory
    piece body: round, single
    1 row of 40 in navy
    1 row of 40
    1 row of 40 in navy
    3 rows of 44
    """
  stdout = """
    Stripes, from the bottom up
    Stripe  Rows  Color
         1     3  navy
         2     3  ivory

    Yarn, with at least 10% of each ball to spare
    Ball  Color   Weight    Used     Left
       1  navy   20.00 g  1.84 g  18.16 g
       2  ivory  20.00 g  2.00 g  18.00 g

    Knit body: bottom up, in the round
    Row  Stitches  Color  Ball  Before the row  After it
      1        40  navy      1  join
      2        40  navy      1
      3        40  navy      1                  cut
      4        44  ivory     2  join
      5        44  ivory     2
      6        44  ivory     2                  cut

    """
  with_tool(() => { expect run_command("", input) == CommandResult { stdout } })
}

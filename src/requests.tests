import ./phrases { small_swatch }
import ./project_file

type Colors = Int where 1 <= it <= 5
type Shortest = Int where 1 <= it <= 4
type Spread = Int where 0 <= it <= 2
type Picks = List<u8> where 1 <= it.size <= 9

// A tube with a row for each of `asked`.
fn tube(colors: Size, heights: Heights, asked: [Size?]) -> Project {
  balls = List.filled_by(colors, color => "ball 9 g color {color}\n")
  rows = asked.map(color => if color is some(at) { "row 1 in color {at}\n" } else { "row 1\n" })
  project_file.read(
    "{small_swatch}\nstripes {heights.shortest} to {heights.tallest} rows\n"
      + "{balls.join("")}piece tube: round, single\n{rows.join("")}"
  )
}

// Tries every way to stripe these rows, above a stripe in the color `below`.
fn can_stripe(colors: Size, heights: Heights, asked: [Size?], below: Size?) -> Bool {
  if asked.is_empty() { return true }
  for color in 0..colors {
    for rows in 1..=asked.size {
      covered = asked[..rows]
      is_in_range = rows <= heights.tallest and (rows >= heights.shortest or rows == asked.size)
      if color != below
          and covered.all(own => own is none or own == color)
          and (is_in_range or covered.all(own => own == color))
          and can_stripe(colors, heights, asked[rows..], color) {
        return true
      }
    }
  }

  false
}

test "there's a misfit just if trying all stripes finds none that fit" (
  colors: Colors,
  shortest: Shortest,
  spread: Spread,
  picks: Picks,
) {
  heights = Heights { shortest, tallest: shortest + spread }
  asked: List<Size?> = picks.map(pick => if pick % 2 == 0 { none } else { Int(pick) / 2 % colors })
  requests = Requests(tube(colors, heights, asked))
  expect (requests.find_misfit() is none) == can_stripe(colors, heights, asked, none)
}

test "a misfit is at the row that's left between two blocks" {
  asked: List<Size?> = [none, none, 0, 0, 0, none, 1, 1, 1, none, none]
  requests = Requests(tube(3, Heights { shortest: 2, tallest: 3 }, asked))
  expect requests.blocks == [Block { color: 0, from: 2, to: 5 }, Block { color: 1, from: 6, to: 9 }]
  expect requests.find_misfit() == 5
  expect Requests(tube(3, Heights { shortest: 2, tallest: 4 }, asked)).find_misfit() is none
}

const stitch = Swatch { stitches: 30, rows: 40, weight: 9.6 }.stitch()  // 125 stitches to the gram

expect stitch.weigh(0) == 0
expect stitch.weigh(125) == 1
expect stitch.weigh(126) == 1.01

expect Ball { color: 0, weight: 50 }.capacity(stitch, 0) == 6250
expect Ball { color: 0, weight: 50 }.capacity(stitch, 10) == 5625
expect Ball { color: 0, weight: 0.01 }.capacity(stitch, 10) == 0

test "knitting a ball to its capacity leaves the margin, and one more stitch doesn't" (
  ball: Ball,
  any_swatch: Swatch,
  margin: Percent,
) {
  any_stitch = any_swatch.stitch()
  capacity = ball.capacity(any_stitch, margin)
  expect any_stitch.weigh(capacity) <= ball.usable(margin)
  expect any_stitch.weigh(capacity + 1) > ball.usable(margin)
}

test "a stitch's weight stays exact where its numbers don't fit in an Int" {
  // It's a hair over 0.01 g for 50 stitches.
  fine = StitchWeight {
    hundredths: 200_000_000_000_000_000_000,
    stitches: 9_999_999_999_999_999_999_999,
  }

  expect fine.weigh(49) == 0.01 and fine.weigh(50) == 0.02
  expect Ball { color: 0, weight: 10_000 }.capacity(fine, 0) == 49_999_999
}

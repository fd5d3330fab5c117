const swatch = Swatch { stitches: 30, rows: 40, weight: 9.6 }  // 125 stitches to the gram

expect swatch.weigh(0) == 0
expect swatch.weigh(125) == 1
expect swatch.weigh(126) == 1.01

expect Ball { color: 0, weight: 50 }.capacity(swatch, 0) == 6250
expect Ball { color: 0, weight: 50 }.capacity(swatch, 10) == 5625
expect Ball { color: 0, weight: 0.01 }.capacity(swatch, 10) == 0

test "knitting a ball to its capacity leaves the margin, and one more stitch doesn't" (
  ball: Ball,
  any_swatch: Swatch,
  margin: Percent,
) {
  capacity = ball.capacity(any_swatch, margin)
  expect any_swatch.weigh(capacity) <= ball.usable(margin)
  expect any_swatch.weigh(capacity + 1) > ball.usable(margin)
}

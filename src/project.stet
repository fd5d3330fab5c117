// All that a knitter tells us.
import ./garment { Garment }
import ./yarn { Ball, Count, CountOrZero, Percent, Swatch }

pub data Color { name: Text }

// The least and the most rows in a stripe.
pub data Heights { shortest: Count, tallest: Count } where shortest <= tallest

pub data Preferences {
  margin: Percent = 10,
  tail: CountOrZero = 12,  // The length of one tail, in stitches.
  carry: CountOrZero = 8,  // A color that's idle for more rows than this is cut.
  heights: Heights = Heights { shortest: 2, tallest: 8 },
}

pub data Project {
  swatch: Swatch,
  preferences: Preferences,
  colors: List<Color>,
  balls: List<Ball>,
  garment: Garment,
} where every ball in balls { ball.color < colors.size }

pub fn Project.capacity(self, ball: Ball) -> Int { ball.capacity(@swatch, @preferences.margin) }

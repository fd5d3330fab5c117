// The yarn that a knitter has, and how far it goes.
//
// The rest of the program measures yarn in stitches: 12 means as much yarn as knits 12 stitches.
// The swatch converts between that and grams.

// No number in a project is above this. It is far beyond any sweater, and rules out overflow.
pub const largest_number = 10_000

pub type Count = Int where 1 <= it <= largest_number
pub type CountOrZero = Int where 0 <= it <= largest_number
pub type Percent = Int where 0 <= it <= 99
pub type Grams = Decimal(2)
pub type Weight = Grams where 0 < it <= 10_000

pub data Swatch { stitches: Count, rows: Count, weight: Weight }

// `color` is a position in the project's list of colors.
pub data Ball { color: Size, weight: Weight }

// Whether this weight covers that many stitches, at the swatch's weight per stitch.
pub spec fn covers(swatch: Swatch, hundredths: Int, stitches: Int) -> Bool {
  stitches * swatch.weight.units <= hundredths * (swatch.stitches * swatch.rows)
}

// Rounds up, so that the knitter is never promised more than will be left.
pub fn Swatch.weigh(self, stitches: Size) -> Grams {
  claim covers(self, result.units, stitches) and not covers(self, result.units - 1, stitches)

  Grams.units((stitches * @weight.units).ceil_div(@stitches * @rows))
}

// The most that may be taken from the ball without cutting into the margin.
pub fn Ball.usable(self, margin: Percent) -> Grams {
  claim result.units >= 0
  claim every taken: Int {
    (taken <= result.units) == ((@weight.units - taken) * 100 >= @weight.units * margin)
  }

  Grams.units(@weight.units * (100 - margin) / 100)
}

// How many stitches the ball can knit without cutting into the margin.
pub fn Ball.capacity(self, swatch: Swatch, margin: Percent) -> Int {
  claim covers(swatch, @usable(margin).units, result)
  claim not covers(swatch, @usable(margin).units, result + 1)

  @usable(margin).units * (swatch.stitches * swatch.rows) / swatch.weight.units
}

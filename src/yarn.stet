// The yarn that a knitter has, and how far it goes.
//
// The rest of the program measures yarn in stitches: 12 means as much yarn as knits 12 stitches.
// Each color's stitch weight converts between that and grams.

// No number in a project is above this. It is far beyond any sweater, and rules out overflow.
pub const largest_number = 10_000

pub type Count = Int where 1 <= it <= largest_number
pub type CountOrZero = Int where 0 <= it <= largest_number
pub type Percent = Int where 0 <= it <= 99
pub type Grams = Decimal(2)
pub type Weight = Grams where 0 < it <= 10_000

pub data Swatch { stitches: Count, rows: Count, weight: Weight }

// `color` is a position in the project's list of colors.
pub data Ball { color: Size, weight: Weight }

// An exact fraction: this many stitches weigh this many hundredths of a gram. No stitch is lighter
// than a third of the lightest swatch's, so a ball's stitches fit in an Int.
pub data StitchWeight { hundredths: Numerator, stitches: Denominator }
  where stitches <= hundredths * 3 * largest_number * largest_number

// Each has room for a swatch's numbers times those of two ball bands.
type Numerator = i128 where 1 <= it <= 200_000_000_000_000_000_000
type Denominator = i128 where 1 <= it <= 10_000_000_000_000_000_000_000

// What all the balls of one color are made of.
pub data Yarn { stitch: StitchWeight }

pub fn Swatch.stitch(self) -> StitchWeight {
  StitchWeight { hundredths: @weight.units, stitches: @stitches * @rows }
}

// Whether this weight covers that many stitches.
pub spec fn covers(stitch: StitchWeight, hundredths: Int, stitches: Int) -> Bool {
  stitches * stitch.hundredths <= hundredths * stitch.stitches
}

// Rounds up, so that the knitter is never promised more than will be left.
pub fn StitchWeight.weigh(self, stitches: Size) -> Grams {
  claim covers(self, result.units, stitches) and not covers(self, result.units - 1, stitches)

  Grams.units(Int((stitches * @hundredths + @stitches - 1) / @stitches))
}

// The most that may be taken from the ball without cutting into the margin.
pub fn Ball.usable(self, margin: Percent) -> Grams {
  claim result.units >= 0
  claim every taken: Int {
    (taken <= result.units) == ((@weight.units - taken) * 100 >= @weight.units * margin)
  }

  Grams.units(@weight.units * (100 - margin) / 100)
}

// How many stitches the ball can knit without cutting into the margin.
pub fn Ball.capacity(self, stitch: StitchWeight, margin: Percent) -> Int {
  claim covers(stitch, @usable(margin).units, result)
  claim not covers(stitch, @usable(margin).units, result + 1)

  Int(@usable(margin).units * stitch.stitches / stitch.hundredths)
}

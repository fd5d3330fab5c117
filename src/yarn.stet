// The yarn that a knitter has, and how far it goes.
//
// The rest of the program measures yarn in stitches: 12 means as much yarn as knits 12 stitches.
// Each color's stitch weight converts between that and grams.
import ./meaning

// No number in a project is above this. It is far beyond any sweater, and rules out overflow.
pub const largest_number = 10_000

pub type Count = Int where 1 <= it <= largest_number
pub type CountOrZero = Int where 0 <= it <= largest_number
pub type Percent = Int where 0 <= it <= 99
pub type Grams = Decimal(2)
pub type Weight = Grams where 0 < it <= 10_000

pub table LengthUnit | tenths_of_mm: Count {
  m                  | 10_000
  yd                 | 9144
}

// A ball band says that this length of the yarn has this weight.
pub data Band { length: Count, unit: LengthUnit, weight: Weight }

fn Band.tenths_of_mm(self) -> Int { @length * @unit.tenths_of_mm }

// Only the main swatch can have a band.
pub data Swatch { stitches: Count, rows: Count, weight: Weight, band: Band? = none }

// `color` is a position in the project's list of colors.
pub data Ball { color: Size, weight: Weight }

// An exact fraction: this many stitches weigh this many hundredths of a gram. No stitch is lighter
// than a third of the lightest swatch's, so a ball's stitches fit in an Int.
pub data StitchWeight { hundredths: Numerator, stitches: Denominator }
  where stitches <= hundredths * 3 * largest_number * largest_number

// Each has room for a swatch's numbers times those of two ball bands, held double.
type Numerator = i128 where 1 <= it <= 200_000_000_000_000_000_000
type Denominator = i128 where 1 <= it <= 10_000_000_000_000_000_000_000

// What a `yarn` line says of its color.
pub data Description { measure: Measure, is_double: Bool = false }
pub type Measure = swatch(Swatch) | band(Band)

// What all the balls of one color are made of. With no description, it's the main swatch's yarn.
pub data Yarn { stitch: StitchWeight, description: Description? = none }

pub fn Yarn.is_double(self) -> Bool { @description is some(given) and given.is_double }

// Why a `yarn` line can't be used.
pub table BadYarn | reason: Str {
  no_main_band    | "a band can't be used until the main swatch's line ends with its own"
  too_heavy       | "a stitch of it would weigh more than three times the main swatch's"
  too_light       | "a stitch of it would weigh less than a third of the main swatch's"
}

pub fn Yarn.described(description: Description, main: Swatch) -> Yarn {
  claim if succeeds { meaning.is_described(result, description, main) }
  claim if succeeds { meaning.is_believable(result.stitch, main) }

  // Its stitch weighs `times / over` as much as the main swatch's.
  (times, over) = match description.measure {
    // A color that's held double was swatched that way.
    :swatch(own) =>
      (own.weight.units * main.stitches * main.rows, main.weight.units * own.stitches * own.rows)
    :band(own) => {
      // A stitch takes the same length of any yarn.
      band = main.band else fail BadYarn.no_main_band
      strands = if description.is_double { 2 } else { 1 }
      (strands * own.weight.units * band.tenths_of_mm(), band.weight.units * own.tenths_of_mm())
    }
  }

  if times > 3 * over { fail BadYarn.too_heavy }
  if 3 * times < over { fail BadYarn.too_light }
  stitch = StitchWeight {
    hundredths: i128(times) * main.weight.units,
    stitches: i128(over) * (main.stitches * main.rows),
  }

  Yarn { stitch, description }
}

pub fn Swatch.stitch(self) -> StitchWeight {
  StitchWeight { hundredths: @weight.units, stitches: @stitches * @rows }
}

// Whether this weight covers that many stitches.
pub spec fn covers(stitch: StitchWeight, hundredths: Int, stitches: Int) -> Bool {
  stitches * stitch.hundredths <= hundredths * stitch.stitches
}

// Rounds up, so that the knitter is never promised more than will be left.
pub fn StitchWeight.weigh(self, stitches: Size) -> Grams {
  claim covers(self, result.units, stitches) and not covers(self, result.units - 1, stitches)

  Grams.units(Int((stitches * @hundredths + @stitches - 1) / @stitches))
}

// The most that may be taken from the ball without cutting into the margin.
pub fn Ball.usable(self, margin: Percent) -> Grams {
  claim result.units >= 0
  claim every taken: Int {
    (taken <= result.units) == ((@weight.units - taken) * 100 >= @weight.units * margin)
  }

  Grams.units(@weight.units * (100 - margin) / 100)
}

// How many stitches the ball can knit without cutting into the margin.
pub fn Ball.capacity(self, stitch: StitchWeight, margin: Percent) -> Int {
  claim covers(stitch, @usable(margin).units, result)
  claim not covers(stitch, @usable(margin).units, result + 1)

  Int(@usable(margin).units * stitch.stitches / stitch.hundredths)
}

// What the tests of several modules write in their projects, or expect in a message.

pub const small_swatch = "swatch 10 stitches, 10 rows, 1 g"    // A stitch weighs 0.01 g.
pub const usual_swatch = "swatch 30 stitches, 40 rows, 9.6 g"  // A stitch weighs 0.008 g.

pub const shade_advice = "A shade has six digits, and a maker's number is written without the #"

// A stitch weighs 0.01 g, and no yarn goes to tails or a margin.
pub const exact_settings = """
  {small_swatch}
  margin 0%
  tail 0 stitches
  stripes 2 to 2 rows
  """

pub const banded_settings = exact_settings.replace("1 g", "1 g, 200 m per 100 g")

pub const hat_lines = "piece hat: round, single\nrows 20 20 10 10\n"

pub const navy_and_ivory = "{small_swatch}\nball 20 g navy\nball 20 g ivory\n"

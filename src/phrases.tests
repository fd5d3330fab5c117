// What the tests of several modules write in their projects, or expect in a message.

pub const small_swatch = "swatch 10 stitches, 10 rows, 1 g"    // A stitch weighs 0.01 g.
pub const usual_swatch = "swatch 30 stitches, 40 rows, 9.6 g"  // A stitch weighs 0.008 g.

pub const shade_advice = "A shade has six digits, and a maker's number is written without the #"

// What the statements of a project file mean, as README.md describes them. `project_file.read` is
// proved to give a project that's as written, and the plan's rules are proved of that project.
//
// Nothing here runs. Don't share code with project_file, or a slip would be in both.
import unicode
import ./garment { Piece, Placed }
import ./project { Color, Preferences, Project }
import ./spelling
import ./statement { Heading, Link, RowName, Statement, YarnLine }
import ./yarn { Ball, Band, Count, Description, StitchWeight, Swatch, Weight, Yarn }

pub spec fn is_as_written(project: Project, said: [Statement]) -> Bool {
  has_settings(project.swatch, project.preferences, said)
    and said.any(line => line is :swatch(_))
    and has_balls(project.balls, project.colors, said)
    and has_yarns(project.yarns, project.colors, project.swatch, yarns_in(said))
    and has_pieces(project.garment.pieces, project.colors, pieces_in(said))
}

// Every setting that's given is kept, and the rest have their defaults.
pub spec fn has_settings(swatch: Swatch?, preferences: Preferences, said: [Statement]) -> Bool {
  Preferences { margin, tail, carry, heights } = preferences
  said.all(line => match line {
    :swatch(given) => swatch == given
    :margin(given) => margin == given
    :tail(given) => tail == given
    :carry(given) => carry == given
    :stripes(given) => heights == given
    :ball(_, _) | :yarn(_) | :piece(_) | :rows(_, _) | :link(_) => true
  })
    and (margin == 10 or said.any(line => line is :margin(_)))
    and (tail == 12 or said.any(line => line is :tail(_)))
    and (carry == 8 or said.any(line => line is :carry(_)))
    and ((heights.shortest, heights.tallest) == (2, 8) or said.any(line => line is :stripes(_)))
}

pub spec fn are_alike(a: Str, b: Str) -> Bool { unicode.name_key(a) == unicode.name_key(b) }

pub spec fn says_held_double(name: Str) -> Bool { unicode.name_key(name).contains("held double") }

pub spec fn balls_in(said: [Statement]) -> [(Weight, Color)] {
  said.filter_map(line => if line is :ball(weight, color) { (weight, color) } else { none })
}

// The balls are in the order they're listed, and two have one color just if their names are alike.
pub spec fn has_balls(balls: [Ball], colors: [Color], said: [Statement]) -> Bool {
  written = balls_in(said)
  balls.size == written.size
    and every at, ball in balls {
      ball.weight == written[at].0
        and ball.color < colors.size
        and are_alike(colors[ball.color].name, written[at].1.name)
    }
    and are_distinct(colors)
}

pub spec fn are_distinct(colors: [Color]) -> Bool {
  every at, color in colors {
    every earlier in 0..at { not are_alike(colors[earlier].name, color.name) }
  }
}

pub spec fn yarns_in(said: [Statement]) -> [YarnLine] {
  said.filter_map(line => if line is :yarn(written) { written } else { none })
}

// Every yarn line has a color to itself, and a color that has no line goes by the main swatch.
pub spec fn has_yarns(yarns: [Yarn], colors: [Color], main: Swatch, written: [YarnLine]) -> Bool {
  yarns.size == colors.size
    and every at, line in written {
      colors.any(color => are_alike(color.name, line.color))
        and every earlier in 0..at { not are_alike(written[earlier].color, line.color) }
    }
    and every at, color in colors {
      every line in written {
        if are_alike(color.name, line.color) { is_described(yarns[at], line.description, main) }
      }
        and (written.any(line => are_alike(color.name, line.color))
          or (yarns[at].description is none and weighs_as(yarns[at].stitch, main)))
    }
}

pub spec fn is_described(own: Yarn, description: Description, main: Swatch) -> Bool {
  own.description == description and match description.measure {
    :swatch(swatch) => weighs_as(own.stitch, swatch)
    :band(band) =>
      takes_the_same_length(own.stitch, band, if description.is_double { 2 } else { 1 }, main)
  }
}

// A swatch weighs what all its stitches do.
pub spec fn weighs_as(stitch: StitchWeight, swatch: Swatch) -> Bool {
  stitch.hundredths * (swatch.stitches * swatch.rows) == swatch.weight.units * stitch.stitches
}

// Each strand of the stitch is as long as the yarn in one stitch of the main swatch. A length is a
// weight times its band's length per gram, and each side is multiplied by the other's divisors.
pub spec fn takes_the_same_length(
  stitch: StitchWeight,
  band: Band,
  strands: Int,
  main: Swatch,
) -> Bool {
  main.band is some(main_band)
    and stitch.hundredths * length_of(band) * (main.stitches * main.rows * main_band.weight.units)
      == main.weight.units * length_of(main_band) * (stitch.stitches * band.weight.units * strands)
}

// In ten-thousandths of a meter.
pub spec fn length_of(band: Band) -> Int {
  match band.unit {
    :m => band.length * 10_000
    :yd => band.length * 9144
  }
}

// A stitch weighs from a third to three times the main swatch's.
pub spec fn is_believable(stitch: StitchWeight, main: Swatch) -> Bool {
  own = stitch.hundredths * (main.stitches * main.rows)
  usual = main.weight.units * stitch.stitches
  own <= 3 * usual and usual <= 3 * own
}

pub spec data WrittenPiece {
  heading: Heading,
  stitches: List<Count>,
  colors: List<Text?>,
  links: List<Link>,
}

// Rows and joins belong to the nearest piece line above them.
pub spec fn pieces_in(said: [Statement]) -> [WrittenPiece] {
  // Each name came from a line, so it isn't too long to be compared with another.
  claim every piece in result {
    every named in piece.colors {
      if named is some(name) { name.size <= Size.max_items() }
    }
  }

  line = said.last() else return []
  pieces = pieces_in(said[..said.size - 1])
  if line is :piece(heading) {
    return pieces + [WrittenPiece { heading, stitches: [], colors: [], links: [] }]
  }

  piece = pieces.last() else return []
  earlier = pieces[..pieces.size - 1]
  match line {
    :rows(stitches, color) => earlier + [
      WrittenPiece {
        ..piece,
        stitches: piece.stitches + stitches,
        colors: piece.colors + stitches.map(_ => color),
      },
    ]
    :link(link) => earlier + [WrittenPiece { ..piece, links: piece.links + [link] }]
    else => pieces
  }
}

pub spec fn has_pieces(pieces: [Placed], colors: [Color], written: [WrittenPiece]) -> Bool {
  pieces.size == written.size and every at, placed in pieces {
    is_piece(placed.piece, written[at].heading, written[at].stitches)
      and are_as_named(placed.piece.colors, colors, written[at].colors)
      and written[at].links.size == (if at == 0 { 0 } else { 1 })
      and every link in written[at].links { has_link(pieces[..at], placed, link) }
  }
}

pub spec fn is_piece(piece: Piece, heading: Heading, stitches: [Count]) -> Bool {
  piece.name == heading.name
    and piece.is_flat == heading.is_flat
    and piece.is_pair == heading.is_pair
    and piece.is_downward == heading.is_downward
    and piece.stitches == stitches
}

// A row asks for a color just if its line names one, and then for the color with that name.
pub spec fn are_as_named(asked: [Size?], colors: [Color], names: [Text?]) -> Bool {
  asked.size == names.size and every row, named in names {
    if named is some(name) {
      asked[row] is some(color) and color < colors.size and are_alike(colors[color].name, name)
    } else {
      asked[row] is none
    }
  }
}

// A Garment's own claim says that each piece lies where its join says.
pub spec fn has_link(earlier: [Placed], placed: Placed, link: Link) -> Bool {
  placed.join is some(join)
    and join.other < earlier.size
    and are_alike(earlier[join.other].piece.name, link.other)
    and join.relation == link.relation
    and join.row == row_named(placed.piece, link.row)
    and join.other_row == row_named(earlier[join.other].piece, link.other_row)
}

// The knitter counts rows from 1, in the order they're knitted.
pub spec fn row_named(piece: Piece, name: RowName) -> Int {
  last = piece.stitches.size - 1
  match name {
    :top => if piece.is_downward { 0 } else { last }
    :bottom => if piece.is_downward { last } else { 0 }
    :numbered(number) => number - 1
  }
}

// Rows at one height have one color, so sleeves match if they begin and end at the same heights.
pub spec fn sleeves_are_level(pieces: [Placed]) -> Bool {
  every at, sleeve in pieces {
    every other_at, other in pieces {
      if other_at != at and is_one_sleeve(sleeve.piece) and is_one_sleeve(other.piece) {
        has_twin(pieces, at)
      }
    }
  }
}

pub spec fn has_twin(pieces: [Placed], at: Int) -> Bool {
  any twin in 0..pieces.size {
    twin != at
      and is_one_sleeve(pieces[twin].piece)
      and pieces[twin].bottom == pieces[at].bottom
      and pieces[twin].piece.stitches.size == pieces[at].piece.stitches.size
  }
}

pub spec fn is_one_sleeve(piece: Piece) -> Bool {
  not piece.is_pair and spelling.names_a_sleeve(piece.name)
}

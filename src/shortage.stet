// Works out which colors can't knit the rows that ask for them, and by how much.
//
// The spec functions say what's due from a color, for the proofs. Don't share code with them, or a
// slip would be in both.
import ./garment { Placed }
import ./project { Project }

// The rows that have to be in this color, with their tails, casting on and binding off, take this
// many more stitches' worth than its balls can knit.
pub data Shortage { color: Size, stitches: Int }

pub spec fn lack(project: Project, color: Size) -> Int {
  stitches_due(project, color) - project.stitches_available_in(color)
}

pub spec fn are_shortages_of(project: Project, shortages: [Shortage]) -> Bool {
  every short in shortages {
    short.stitches == lack(project, short.color) and short.stitches > 0
  }
    and every color in 0..project.colors.size {
      if lack(project, color) > 0 { shortages.any(short => short.color == color) }
    }
}

// The stitches' worth that has to come from a color.
pub spec fn stitches_due(project: Project, color: Size) -> Int {
  due_in(
    project.garment.pieces,
    project.garment.bottom,
    project.asked_colors(),
    project.preferences.tail,
    color,
  )
}

// Each piece that's knitted has two tails of the color, if it has any rows that are due in it.
pub spec fn due_in(pieces: [Placed], bottom: Int, asked: [Size?], tail: Int, color: Size) -> Int {
  pieces.sum(placed => {
    in_rows = due_in_rows(placed, placed.piece.rows(), bottom, asked, color)
    once = if in_rows > 0 { in_rows + 2 * tail } else { 0 }
    if placed.piece.is_pair { 2 * once } else { once }
  })
}

// In a piece's first rows. A row is due in the color that it asks for, or else in the one that's
// asked for at its level. So is the casting on of the first row, and the binding off of the last.
pub spec fn due_in_rows(
  placed: Placed,
  rows: Int,
  bottom: Int,
  asked: [Size?],
  color: Size,
) -> Int {
  if not (0 < rows <= placed.piece.rows()) { return 0 }
  row = rows - 1
  own = placed.piece.colors[row]
  is_due =
    own == color or (own is none and asked.get(placed.height(row) - bottom) == some(some(color)))
  stitches = placed.piece.stitches[row]
  cast_on = if row == 0 { stitches } else { 0 }
  bind_off = if rows == placed.piece.rows() { stitches } else { 0 }
  due_in_rows(placed, row, bottom, asked, color)
    + if is_due { cast_on + stitches + bind_off } else { 0 }
}

pub fn find_shortages(project: Project) -> List<Shortage> {
  claim are_shortages_of(project, result)

  supplies = project.supplies()
  var shortages = List<Shortage>()
  for color, due in count_due(project) {
    invariant every short in shortages {
      short.stitches == lack(project, short.color) and short.stitches > 0
    }

    invariant every done in 0..color {
      if lack(project, done) > 0 { shortages.any(short => short.color == done) }
    }

    supply = supplies[color].exact
    if due > supply {
      shortages.push(Shortage { color, stitches: Int(due - supply) })
    }
  }

  shortages
}

fn count_due(project: Project) -> List<Int> {
  claim result.size == project.colors.size
  claim every color, due in result { due == stitches_due(project, color) }

  asked = project.asked_colors()
  var dues = List.filled(project.colors.size, 0)
  for at, placed in project.garment.pieces {
    invariant every color, due in dues {
      due == due_in(
        project.garment.pieces[..at],
        project.garment.bottom,
        asked,
        project.preferences.tail,
        color,
      )
    }

    in_rows = count_due_in_rows(project, placed, asked)
    dues = List.filled_by(dues.size, color => {
      once = if in_rows[color] > 0 { in_rows[color] + 2 * project.preferences.tail } else { 0 }
      dues[color] + once * placed.piece.copies()
    })
  }

  dues
}

// What one copy of the piece takes of each color, apart from tails.
fn count_due_in_rows(project: Project, placed: Placed, asked: [Size?]) -> List<Int> {
  claim result.size == project.colors.size
  claim every color, due in result {
    due == due_in_rows(placed, placed.piece.rows(), project.garment.bottom, asked, color)
  }

  var dues = List.filled(project.colors.size, 0)
  for row, own in placed.piece.colors {
    if (own else asked[project.garment.level(placed, row)]) is some(color) {
      dues[color] += placed.piece.yarn_for(row)
    }
  }

  dues
}

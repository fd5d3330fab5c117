// Small generated projects, for the tests of several modules.
import ./project { Project }
import ./project_file

type Small = Int where 0 <= it <= 5
type Width = Int where 1 <= it <= 12
type Hundredths = Int where 1 <= it <= 400
type Hue = red | blue | gold
type Place = above | below | tops | bottoms

data Scrap { hue: Hue, weight: Hundredths }

data Part {
  is_flat: Bool,
  is_pair: Bool,
  is_downward: Bool,
  place: Place,
  first_row: Width,
  more_rows: List<Width>,
}

// A stitch weighs 0.01 g.
pub data Sample {
  margin: Small,
  tail: Small,
  carry: Small,
  shortest: Small,
  spread: Small,
  scraps: [Scrap; 5],
  body: Part,
  more_parts: List<Part>,
}

pub fn Sample.text(self, max_rows: Size = 8) -> Text {
  shortest = 1 + @shortest % 3
  var text = """
    swatch 10 stitches, 10 rows, 1 g
    margin {@margin * 5}%
    tail {@tail} stitches
    carry {@carry} rows
    stripes {shortest} to {shortest + @spread} rows

    """
  for scrap in @scraps {
    text.add("ball {scrap.weight / 100}.{(scrap.weight % 100).zero_pad(2)} g {scrap.hue.name}\n")
  }

  text.add(@body.text(0, max_rows))
  for at, part in @more_parts.first_items(2) { text.add(part.text(at + 1, max_rows)) }
  text
}

pub fn Sample.project(self, max_rows: Size = 8) -> Project { project_file.read(@text(max_rows)) }

fn Part.text(self, number: Size, max_rows: Size) -> Text {
  shape = if @is_flat { "flat" } else { "round" }
  copies = if @is_pair { "pair" } else { "single" }
  direction = if @is_downward { "down" } else { "up" }
  join = match @place {
    _ if number == 0 => ""
    :above => "above"
    :below => "below"
    :tops => "match top to top of"
    :bottoms => "match bottom to bottom of"
  }

  other = if number == 0 { "" } else { "p{number - 1}" }
  more = @more_rows.first_items(max_rows - 1).map(width => "{width}").join(" ")
  "piece p{number}: {shape} {copies} {direction}\n{join} {other}\nrows {@first_row} {more}\n"
}

// How many rows each piece's bottom edge is above the garment's, going by the joins alone.
pub fn Sample.bottoms(self, max_rows: Size = 8) -> List<Int> {
  var bottoms: List<Int> = [0], other_rows = min(@body.more_rows.size + 1, max_rows)
  for at, part in @more_parts.first_items(2) {
    rows = min(part.more_rows.size + 1, max_rows)
    bottoms.push(
      bottoms[at] + match part.place {
        :above => other_rows
        :below => -rows
        :tops => other_rows - rows
        :bottoms => 0
      }
    )
    other_rows = rows
  }

  lowest = bottoms.min() else panic("there's a body")
  bottoms.map(bottom => bottom - lowest)
}

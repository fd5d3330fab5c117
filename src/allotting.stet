// Chooses the ball for each row, given the stripes, and measures how far they are from workable.
//
// The search calls this for each design that it tries, so it works a stripe at a time. It keeps its
// own accounts, which `Plan.of` does again row by row.
import ./garment { Placed }
import ./plan { Proposal, Stripe }
import ./project { Preferences, Project }

// `by_stripe` makes few joins. `by_row` gives each row the smallest ball that can knit it, which
// makes more, but saves the large balls for the long rows.
pub type Policy = by_stripe | by_row

// Stripes that have enough yarn under one policy may not under the other, so the two go together.
pub data Design { stripes: List<Stripe>, policy: Policy }

pub type Allotter {
  preferences: Preferences,
  tracks: List<Track>,
  capacities: List<Int>,
  balls_by_color: List<List<Size>>,
  room: List<Int>,        // What each ball has to spare. It's negative if the ball is overdrawn.
  last_uses: List<Use?>,  // For each color, in the piece that's being knitted.
}

// A piece, and the yarn that it takes before each row and in all, not counting tails.
data Track { first_level: Int, is_flat: Bool, is_downward: Bool, copies: Size, sums: List<Int> }

data Use { ball: Size, next_row: Int }

// Rows `from..to` of a piece, all in one color.
data Run { color: Size, from: Int, to: Int }

// `shortfall` is in stitches, over all the balls.
pub data Trouble { shortfall: Int = 0, wrong_edges: Int = 0 }

pub fn Trouble.is_none(self) -> Bool { @shortfall == 0 and @wrong_edges == 0 }

pub fn Allotter.new(project: Project) -> Allotter {
  var balls_by_color = List.filled(project.colors.size, List<Size>())
  for at, ball in project.balls { balls_by_color[ball.color].push(at) }
  Allotter {
    preferences: project.preferences,
    tracks: project.garment.pieces.map(placed => track_of(project, placed)),
    capacities: project.balls.map(ball => project.capacity(ball)),
    balls_by_color,
    room: List.filled(project.balls.size, 0),
    last_uses: List.filled(project.colors.size, none),
  }
}

fn track_of(project: Project, placed: Placed) -> Track {
  piece = placed.piece
  var sums: List<Int> = [0]
  for row in 0..piece.rows() { sums.push(sums[row] + piece.yarn_for(row)) }

  Track {
    first_level: project.garment.level(placed, 0),
    is_flat: piece.is_flat,
    is_downward: piece.is_downward,
    copies: piece.copies(),
    sums,
  }
}

pub fn Allotter.assess(edit self, design: Design) -> Trouble {
  @allot(design, (_, _, _, _) => {})
}

pub fn Allotter.propose(edit self, design: Design) -> Proposal {
  var balls = @tracks.map(track => List.filled(track.copies, List<Size>()))
  _ = @allot(design, (piece, nth, rows, ball) => balls[piece][nth].grow_by(rows, ball))
  Proposal { stripes: design.stripes, balls }
}

// Tells `record` the piece, which copy of it, a number of rows and their ball, in knitting order.
fn Allotter.allot(edit self, design: Design, record: fn(Size, Size, Size, Size)) -> Trouble {
  Design { stripes, policy } = design
  for at, capacity in @capacities { @room[at] = capacity }
  var wrong_edges = 0
  for piece, track in @tracks {
    for nth in 0..track.copies {
      for edit last_use in @last_uses { last_use = none }
      track.each_run(stripes, run => {
        edit last_use = @last_uses[run.color]
        if track.is_flat and last_use is some(last) and (run.from - last.next_row) % 2 != 0 {
          wrong_edges += 1
        }

        var from = run.from
        while from < run.to {
          rest = Run { ..run, from, to: if policy == :by_row { from + 1 } else { run.to } }
          balls = @balls_by_color[run.color]
          used = draw(edit @room, balls, track.sums, rest, last_use, @preferences, policy)
          record(piece, nth, used.next_row - from, used.ball)
          from = used.next_row
          last_use = used
        }
      })
    }
  }

  Trouble { shortfall: @room.sum(room => max(-room, 0)), wrong_edges }
}

// Visits the parts of the stripes that cross this piece, in knitting order.
fn Track.each_run(self, stripes: [Stripe], visit: fn(Run)) {
  rows = @sums.size - 1
  var row = if @is_downward {
    @first_level + 1 - stripes.sum(stripe => stripe.rows)
  } else {
    -@first_level
  }

  for at in 0..stripes.size {
    stripe = stripes[if @is_downward { stripes.size - 1 - at } else { at }]
    next = row + stripe.rows
    if next > 0 {
      visit(Run { color: stripe.color, from: max(row, 0), to: min(next, rows) })
    }

    if next >= rows { return }
    row = next
  }
}

// Takes yarn from one ball for at least the first row of the run.
//
// A ball that can finish the run is best: the attached one if going by stripe, or else the
// smallest, so that scraps get used up. Failing that, the fullest ball knits the whole rows that it
// can. If it can't knit even one, it's overdrawn.
fn draw(
  edit room: [Int],
  balls: [Size],
  sums: [Int],
  run: Run,
  last_use: Use?,
  preferences: Preferences,
  policy: Policy,
) -> Use {
  needed = sums[run.to] - sums[run.from]
  var best = balls[0], best_spare = Int.min_value()
  for ball in balls {
    idle_rows = idle_rows_if_attached(ball, run.from, last_use, preferences)
    spare = room[ball] - (idle_rows else (2 * preferences.tail)) - needed
    is_kept_on = policy == :by_stripe and spare >= 0 and idle_rows is not none
    if is_kept_on or (if best_spare < 0 { spare > best_spare } else { 0 <= spare < best_spare }) {
      best = ball
      best_spare = spare
    }

    if is_kept_on { break }
  }

  var to = run.to
  if best_spare < 0 {
    limit = sums[run.to] + best_spare
    whole_rows = sums[run.from + 1..run.to].partition_point(sum => sum <= limit)
    if whole_rows > 0 { to = run.from + whole_rows }
  }

  room[best] = best_spare + (sums[run.to] - sums[to])
  Use { ball: best, next_row: to }
}

fn idle_rows_if_attached(ball: Size, row: Int, last_use: Use?, preferences: Preferences) -> Int? {
  last = try last_use
  if last.ball == ball and row - last.next_row <= preferences.carry {
    row - last.next_row
  } else {
    none
  }
}

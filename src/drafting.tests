import ./allotting { Allotter, Design }
import ./phrases { small_swatch }
import ./project_file

type Colors = Int where 2 <= it <= 4
type Shortest = Int where 1 <= it <= 3
type Spread = Int where 0 <= it <= 1

fn drafted(project: Project, height: Int) -> List<Stripe> {
  draft_around_requests(project, Requests(project), project.widths(), height)
}

fn is_workable(project: Project, stripes: [Stripe]) -> Bool {
  var allotter = Allotter(project)
  allotter.assess(Design { stripes, policy: :by_stripe }).is_none()
}

fn flat_project(colors: Int, heights: Str, rows: Str) -> Project {
  balls = List.filled_by(colors, color => "ball 900 g color {color}\n").join("")
  project_file.read(
    "{small_swatch}\nstripes {heights} rows\n{balls}piece back: flat, single\n{rows}"
  )
}

// Tries every way to go on from these colors, one for each row so far, with no wrong edge.
fn can_finish(project: Project, requests: Requests, done: [Size]) -> Bool {
  left = project.garment.levels() - done.size
  if left == 0 { return true }
  for color in 0..project.colors.size {
    if done.find_last_where(used => used == color) is some(last) {
      idle_rows = done.size - 1 - last
      if idle_rows == 0 or idle_rows % 2 == 1 { continue }
    }

    for rows in 1..=left {
      if requests.fits(done.size, Stripe { color, rows })
          and can_finish(project, requests, done + List.filled(rows, Size(color))) {
        return true
      }
    }
  }

  false
}

test "a flat piece's draft has no wrong edge, unless all stripes that fit have one" (
  colors: Colors,
  shortest: Shortest,
  spread: Spread,
  picks: [u8; 12],
) {
  rows = picks.map(pick => if pick % 3 == 1 {
    "row 1 in color {Int(pick) / 3 % colors}"
  } else {
    "row 1"
  })

  project = flat_project(colors, "{shortest} to {shortest + spread}", rows.join("\n"))
  requests = Requests(project)
  if requests.find_misfit() is not none { return }

  stripes = drafted(project, shortest)
  expect requests.allow(stripes) and stripes.sum(stripe => stripe.rows) == picks.size
  expect is_workable(project, stripes) == can_finish(project, requests, [])
}

test "a color is left at the far edge in good time for a trim of one row" {
  project = flat_project(
    each(3, 4, 9, 50),
    each("2 to 3", "2 to 6"),
    "12 rows of 1 in color 0\n{each(100, 101, 9000)} rows of 1\nrow 1 in color 1\n9 rows of 1 in color 0\n40 rows of 1",
  )
  stripes = drafted(project, 2)
  expect Requests(project).allow(stripes) and is_workable(project, stripes)
}

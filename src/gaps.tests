// Works out where one line is painted over another, and expects a reader to be able to follow both.
// It goes by each line's course and width, whatever its shape. Nothing here calls the program.
import ./viewer { Area, Element, Point, Spot, area_around }

// These are in pixels. Two lines seem to join if there's less paper than this between them.
const least_clearance = 3.0
const longest_gap = 16.0

// A line's ink, and how wide the pale edge under it is. That's 0 if it has none.
pub data Ribbon {
  from: Point,
  to: Point,
  area: Area,
  course: List<Spot>,
  width: F64,
  edge_width: F64,
}

pub fn Ribbon.new(line: Element, width: F64, edge_width: F64) -> Ribbon {
  points = line.path()
  (from, to) = (points[0], points[points.size - 1])
  Ribbon { from, to, area: area_around(points), course: line.course(), width, edge_width }
}

// The ribbons are in the order of their painting. A junction's branches are meant to run together,
// so they're left to inspection.tests, which expects them to touch no other change or line.
pub fn expect_followable(painted: [Ribbon], names: [Area]) {
  ribbons = painted.filter(ribbon => ribbon.from.x == ribbon.to.x or ribbon.edge_width > 0.0)
  for at, ribbon in ribbons {
    ribbon.expect_shows_under(ribbons[at + 1..].filter(other => ribbon.may_meet(other)))
    for name in names { ribbon.expect_clear_of(name) }
  }
}

fn Ribbon.is_near(self, area: Area) -> Bool {
  Area { left, top, right, bottom } = @area
  area.touches(Area { left: left - 16, top: top - 16, right: right + 16, bottom: bottom + 16 })
}

// Two pieces of one line don't count.
fn Ribbon.may_meet(self, other: Ribbon) -> Bool {
  @is_near(other.area) and @to != other.from and other.to != @from
}

// A line that passes another's name leaves room for that one to be seen coming out of it.
fn Ribbon.expect_clear_of(self, name: Area) {
  x = (name.left + name.right) / 2
  if not @is_near(name) or x == @from.x or x == @to.x { return }
  for y in [name.top, name.bottom] {
    expect not @reaches(Spot { x: F64(x), y: F64(y) }, @edge_width / 2.0 + least_clearance)
  }
}

// Wherever it comes near a later line, that one's edge parts them. Each such gap is short, the line
// comes out of it again, and two thirds of the line are left.
fn Ribbon.expect_shows_under(self, later: [Ribbon]) {
  if later.is_empty() { return }

  var length = 0.0, hidden = 0.0, gap = 0.0
  for (spot, step) in @steps() {
    is_hidden = later.any(other => other.reaches(spot, other.edge_width / 2.0))
    expect is_hidden or not later.any(other => other.reaches(spot, @room_from(other)))
    expect not (is_hidden and length == 0.0)

    length += step
    gap = if is_hidden { gap + step } else { 0.0 }
    if is_hidden { hidden += step }
    expect gap <= longest_gap
  }

  expect gap == 0.0 and hidden <= length / 3.0
}

// How far its course has to be from a later line's. An edge cuts away any of its ink that's nearer.
fn Ribbon.room_from(self, other: Ribbon) -> F64 {
  own = if other.edge_width > 0.0 { 0.0 } else { @width }
  (own + other.width) / 2.0 + least_clearance
}

// Spots along its course, each with the distance to the next, which is a pixel at most.
fn Ribbon.steps(self) -> List<(Spot, F64)> {
  var steps = List<(Spot, F64)>()
  for at in 1..@course.size {
    (start, end) = (@course[at - 1], @course[at])
    count = start.distance_to(end).ceil().to_int() else panic("it's on the page")
    for n in 0..count {
      steps.push((start.toward(end, F64(n) / F64(count)), start.distance_to(end) / F64(count)))
    }
  }

  steps
}

// Whether the spot is less than this far from its course.
fn Ribbon.reaches(self, spot: Spot, distance: F64) -> Bool {
  if spot.y < F64(@area.top) - distance or F64(@area.bottom) + distance < spot.y { return false }
  for at in 1..@course.size {
    if spot.distance_to(nearest(spot, @course[at - 1], @course[at])) < distance { return true }
  }

  false
}

fn nearest(spot: Spot, start: Spot, end: Spot) -> Spot {
  (across, down) = (end.x - start.x, end.y - start.y)
  if across == 0.0 and down == 0.0 { return start }
  share =
    ((spot.x - start.x) * across + (spot.y - start.y) * down) / (across.powi(2) + down.powi(2))
  start.toward(end, share.clamp(0.0, 1.0))
}

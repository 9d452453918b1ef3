import random
import time { Date }
import ./model
import ./paint
import ./plots
import ./samples { Change, EventCount, new_year }
import ./inspection
import ./viewer { Area, Band, Page }

fn expect_axis_in_order(band: Band, period: Period) {
  expect band.rows.map(row => row.date).is_sorted()
  expect band.rows.filter(row => row.is_compared).map(row => row.date)
    == [period.earlier, period.later]

  var above = band.top
  for row in band.rows {
    y = row.span.top
    expect above < y and row.span.bottom == y
    expect row.date_at.x < row.span.left
    expect row.tier > 0 or y < row.date_at.y < y + label_height / 2
    above = y + label_height
  }
}

// A change's remark begins with its date, and a compared name's ends with it.
fn expect_on_own_row(band: Band, at: viewer.Point, remark: Str, is_compared: Bool) {
  [row] = band.rows.filter(row => row.span.touches(viewer.area_around([at])))
    else panic("a node lies on one row")
  expect row.is_compared == is_compared
  expect if is_compared {
    remark.ends_with(" on {row.date}")
  } else {
    remark.starts_with("{row.date} ")
  }
}

// Rule 12. A date is written once for its foundings and once for its changes, in that order, and
// for nothing else unless it's compared.
fn expect_dates_once(band: Band) {
  var seen = List<(Int, Text)>()
  for drawing in band.drawings {
    for node in drawing.nodes {
      if not node.is_compared { seen.push((node.at.y, node.remark)) }
    }

    for one in drawing.arrows { seen.push((one.from.y, one.remark)) }
  }

  dated = band.rows.filter(row => row.tier == 0 and not row.is_compared)
  kinds = seen.map(((y, remark)) => {
    date = Date.parse(remark[..10]) else panic("a remark begins with its date")
    (y, (date, not remark[10..].starts_with(" found ")))
  })

  rows = Set.of(kinds.map(((_, kind)) => kind)).keys().sorted()
  expect dated.map(row => row.date) == rows.map(((date, _)) => date)
  for (y, kind) in kinds {
    expect dated.find_last_where(row => row.span.top <= y) == rows.find(kind)
  }
}

fn expect_apart(areas: [Area]) {
  for at, area in areas { expect not areas[..at].any(other => other.touches(area)) }
}

fn expect_laid_out(page: Page, period: Period) {
  expect page.heading.all(((at, _)) => at.y < page.bands[0].top)
  for number, band in page.bands {
    expect_axis_in_order(band, period)
    expect_dates_once(band)
    expect_apart(band.drawings.map(drawing => drawing.area()))

    bottom = page.bands.get(number + 1)?.top else page.height
    room = Area { left: band.rows[0].span.left, top: band.top, right: page.width, bottom }
    for drawing in band.drawings {
      expect room.encloses(drawing.area())
      expect_apart(drawing.nodes.map(node => node.area))
      expect_apart(drawing.brackets.map(one => one.area))
      for node in drawing.nodes {
        expect_on_own_row(band, node.at, node.remark, node.is_compared)
      }

      for one in drawing.arrows { expect_on_own_row(band, one.from, one.remark, false) }
    }
  }
}

// Draws a register, checks all that can be seen in the picture, and returns that.
fn checked_page(changes: [Change], period: Period, query: Query? = none) -> Page {
  figures = plots.during(samples.text(changes), period).map(plot => Figure(plot))
  source = picture("Canton", period, figures, query)
  paint.expect_visible(source)
  page = viewer.view(source)
  expect_laid_out(page, period)
  canton = model.replay(changes)
  trails = query.map(
    traced => canton.trails(traced.name, period.earlier, period.later, traced.direction is :back)
  )
  inspection.expect_shows(page, canton, period.earlier, period.later, trails else [])
  page
}

fn random_period(changes: [Change], edit rng: random.Rng) -> Period {
  (earlier, later) = samples.two_dates(changes, edit rng)
  Period { earlier, later }
}

// Traces a party to one of these changes, both forward and back.
fn random_query(changes: [Change], edit rng: random.Rng) -> Query {
  change = changes[rng.below(changes.size)]
  parties = change.from + change.to
  Query { name: parties[rng.below(parties.size)], direction: each(:forward, :back) }
}

// The changes on or between the dates, since a trace of most other names marks little. If there are
// none, any change will do.
fn busy(changes: [Change], period: Period) -> List<Change> {
  within = changes.filter(change => period.earlier <= change.date <= period.later)
  if within.is_empty() { changes } else { within }
}

test "the finished picture keeps the rules" (seed: u32, count: EventCount) {
  set_time_limit(120s)
  var rng = random.new(seed)
  changes = samples.untidy(seed, samples.changes(seed, count))
  _ = checked_page(changes, random_period(changes, edit rng))
}

test "a traced picture keeps the rules, and marks just what the model follows" (
  seed: u32,
  count: EventCount,
) {
  set_time_limit(120s)
  var rng = random.new(seed)
  changes = samples.untidy(seed, samples.changes(seed, count))
  period = random_period(changes, edit rng)
  _ = checked_page(changes, period, random_query(busy(changes, period), edit rng))
}

type VillageCount = Int where 2 <= it <= 10

// The dates decide where lines cross: after the divisions, below the brackets, or in both places.
test "each line can be followed through a tangle, marked or not" (
  seed: u32,
  villages: VillageCount,
) {
  set_time_limit(120s)
  var rng = random.new(seed)
  changes = samples.tangle(seed, villages)
  period = random_period(changes, edit rng)
  _ = checked_page(changes, period, random_query(busy(changes, period), edit rng))
}

// Each line is a year, a verb, and the names on either side of the arrow.
fn changes_of(lines: [(Int, Str, Str, Str)]) -> List<Change> {
  List.filled_by(lines.size, at => {
    (year, verb, from, to) = lines[at]
    Change {
      date: new_year(year),
      verb,
      from: from.words().map(name => copy name),
      to: to.words().map(name => copy name),
      note: "decree {at}",
    }
  })
}

test "twelve villages' halves can be followed to the two mergers that they go into" {
  (uppers, lowers) =
    (List.filled_by(12, n => "Oberdorf{n + 1}"), List.filled_by(12, n => "Unterdorf{n + 1}"))
  var lines = List<(Int, Text, Text, Text)>()
  for n in 0..12 {
    lines.push((1850, "found", "", "Dorf{n + 1}"))
    lines.push((1900, "divide", "Dorf{n + 1}", "{uppers[n]} {lowers[n]}"))
  }

  lines.push((2000, "merge", uppers.join(" "), "Oberland"))
  lines.push((2000, "merge", lowers.join(" "), "Unterland"))
  changes = changes_of(lines.map(((year, verb, from, to)) => (year, verb[..], from[..], to[..])))
  _ = checked_page(changes, Period { earlier: new_year(1850), later: new_year(each(1950, 2000)) })
}

test "lines with either mark cross each other and plain ones, and can still be followed" {
  changes = changes_of([
    (1850, "found", "", "A B C D"),
    (1860, "transfer", "A", "B"),
    (1900, "divide", "A", "A1 A2 A3"),
    (1900, "divide", "B", "B1 B2 B3"),
    (1900, "divide", "C", "C1 C2 C3"),
    (1900, "divide", "D", "D1 D2 D3"),
    (2000, "merge", "A1 B1 C1 D1", "X"),
    (2000, "merge", "A2 B2 C2 D2", "Y"),
    (2000, "merge", "A3 B3 C3 D3", "Z"),
  ])
  period = Period { earlier: new_year(1850), later: new_year(2000) }
  page = checked_page(changes, period, Query { name: "A", direction: :forward })
  crossings = page.bands[0].drawings[0].strokes.filter(stroke => stroke.kind is :crossing)
  expect viewer.Mark.all.all(mark => crossings.any(stroke => stroke.mark == mark))
}

test "a wide merger and a wide division beside it don't run together" {
  reform = [(1860, "merge", "A B C D E F G H", "X"), (1860, "divide", "M", "N O P Q R S T U")]
  first = each(0, 1)
  changes = changes_of([
    (1850, "found", "", "A B C D E F G H M"),
    reform[first],
    reform[1 - first],
    (1870, "merge", "X N O P Q R S T U", "Z"),
  ])
  _ = checked_page(changes, Period { earlier: new_year(1850), later: new_year(each(1860, 1870)) })
}

// The tier of each arrow, in the order of the lines, which come after these five are founded.
fn arrow_tiers(lines: [(Int, Str, Str, Str)], later: Int = 1870) -> List<Size> {
  changes = changes_of([(1850, "found", "", "A B C D E")] + lines)
  period = Period { earlier: new_year(1850), later: new_year(later) }
  band =
    checked_page(changes, period, Query { name: "A", direction: each(:forward, :back) }).bands[0]
  band.drawings[0].arrows
    .sorted_by(one => one.remark.cut(':').1 else panic("it has a note"))
    .map(
      one => band.rows.first_where(row => row.span.top == one.from.y)?.tier
        else panic("it's on a tier")
    )
}

test "a day's arrows are level unless one would hide another" {
  a_to_b = (1860, "transfer", "A", "B")
  b_to_a = (1860, "transfer", "B", "A")
  expect arrow_tiers([a_to_b, (1860, "transfer", "A", "C")]) == [0, 0]
  expect arrow_tiers([a_to_b, (1860, "transfer", "B", "C")]) == [0, 0]
  expect arrow_tiers([(1860, "transfer", "B", "C"), a_to_b]) == [0, 0]
  expect arrow_tiers([(1860, "transfer", "C", "B"), b_to_a]) == [0, 0]
  expect arrow_tiers([a_to_b, b_to_a, a_to_b]) == [0, 1, 2]
}

test "a trace follows an arrow that's drawn above an unrelated one written before it" {
  lines = [
    (1860, "transfer", "A", "B"),
    (1860, "rename", "C", "X"),
    (1860, "transfer", "A", "X"),
    (1860, "transfer", "B", "D"),
  ]
  expect arrow_tiers(lines) == [0, 1, 0]
}

// The earlier transfers keep B between A and C.
test "an arrow passes a dot, but goes below a name" {
  var lines =
    List.filled(2, (1855, "transfer", "A", "B")) + List.filled(2, (1856, "transfer", "B", "C"))
  lines.extend([(1860, "transfer", "A", "C"), (1860, "rename", "B", "X")])
  expect arrow_tiers(lines, later: 1860).last() == 0
  expect arrow_tiers(lines, later: 1870).last() == 1
}

test "a picture keeps the rules when all its changes fall on three days" (
  seed: u32,
  count: EventCount,
) {
  set_time_limit(120s)
  var rng = random.new(seed)
  verbs = ["merge", "divide", "rename", "found", "transfer", "transfer", "transfer", "transfer"]
  var changes = samples.changes(seed, count, verbs[..4 + rng.below(5)])
  for at in 1..changes.size {
    changes[at].date = samples.days_after(new_year(1860), 3 * at / changes.size)
  }

  period = random_period(changes, edit rng)
  _ = checked_page(changes, period, random_query(changes, edit rng))
}

// Each name is given, lost or given again among other changes of the same day.
test "marks begin and end between the right changes" {
  lines = [
    (1850, "found", "", "A B C D"),
    (1860, "transfer", "A", "B"),
    (1860, "merge", "B C", "X"),
    (1860, "transfer", "X", "D"),
    (1865, "transfer", "X", "A"),
    (1870, "divide", "X", "X Y"),
    (1870, "rename", "X", "B"),
    (1870, "rename", "A", "X"),
    (1880, "merge", "X D", "X"),
    (1880, "rename", "X", "A"),
    (1890, "found", "", "X"),
    (1890, "transfer", "Y", "X"),
    (1900, "merge", "X A", "Y2"),
  ]
  period = Period { earlier: new_year(each(1850, 1860, 1862)), later: new_year(each(1870, 1900)) }
  _ = checked_page(changes_of(lines), period, Query {
    name: each("A", "B", "X"),
    direction: each(:forward, :back),
  })
}

test "a lineage that's wider than a shelf widens the page, and the others go below it" {
  names = List.filled_by(60, n => "Village {n}")
  changes = [
    Change { date: new_year(1850), verb: "found", from: [], to: names, note: "census" },
    Change { date: new_year(9999), verb: "merge", from: names[..25], to: ["Town"], note: "vote" },
  ]
  page =
    checked_page(changes, Period { earlier: new_year(each(1850, 9999)), later: new_year(9999) })
  expect page.width > 25 * label_width("Village 0")
  expect page.bands.map(band => band.drawings.size) == [1, 17, 17, 1]
}

import ./plots
import ./samples { EventCount, Year }

fn drawn(plot: Plot) -> (Shapes, Timeline) {
  figure = Figure(plot)
  rows = Timeline(figure.slots_needed(), 0)
  (figure.shapes(rows), rows)
}

// The date of the row that a height is in.
fn date_at(rows: Timeline, y: Int) -> Date? {
  for slot, level in rows.levels {
    if level - slot.phase.above <= y < level + slot.phase.below { return slot.date }
  }

  none
}

fn is_on_a_line(shapes: Shapes, point: Point) -> Bool {
  shapes.stretches.any(stretch => stretch.x == point.x and stretch.top <= point.y <= stretch.bottom)
}

fn expect_line_spans_life(plot: Plot, shapes: Shapes, rows: Timeline, line: Line) {
  municipality = plot.lineage.municipalities[line]
  pieces = shapes.stretches.filter(stretch => stretch.line == line).sorted_by(piece => piece.top)
  last = pieces[pieces.size - 1]
  expect date_at(rows, pieces[0].top) == municipality.founded
  expect date_at(rows, last.bottom) == municipality.ended
  expect municipality.ended is not none or last.bottom == rows.bottom

  for at in 1..pieces.size {
    from = Point { x: pieces[at - 1].x, y: pieces[at - 1].bottom }
    to = Point { x: pieces[at].x, y: pieces[at].top }
    expect shapes.curves.has(Curve { from, to, is_crossing: true })
  }
}

fn expect_names_in_own_frames(plot: Plot, shapes: Shapes, date: Date, y: Int) {
  labels = shapes.labels.filter(label => label.at.y == y)
  expect labels.size == plot.lineage.municipalities.count(one => one.exists_on(date))
  for line, municipality in plot.lineage.municipalities {
    if not municipality.exists_on(date) { continue }
    label = labels.first_where(label => label.name == municipality.name_on(date))
      else panic("a name is missing")
    expect shapes.stretches.any(
      own => own.line == line and own.x == label.at.x and own.top < y < own.bottom
    )

    around = shapes.frames.filter(
      frame => frame.top_left.x < label.at.x < frame.bottom_right.x
        and frame.top_left.y < y < frame.bottom_right.y
    )
    expect around.size == 1 and plot.enclosures[line] == :bracket(around[0].bracket)
  }
}

fn expect_nothing_crosses(frame: Frame, from: Point, to: Point) {
  if to.y < frame.top_left.y or from.y > frame.bottom_right.y { return }
  expect (from.x < frame.top_left.x) == (to.x < frame.top_left.x)
  expect (from.x < frame.bottom_right.x) == (to.x < frame.bottom_right.x)
}

test "a figure keeps the rules" (seed: u32, count: EventCount, a: Year, b: Year) {
  set_time_limit(120s)
  for plot in plots.of(samples.register(seed, count), a, b) {
    (shapes, rows) = drawn(plot)
    for line in 0..plot.enclosures.size { expect_line_spans_life(plot, shapes, rows, line) }

    for slot, y in rows.levels {
      if slot.phase is :earlier_date | :later_date {
        expect_names_in_own_frames(plot, shapes, slot.date, y)
      }
    }

    for (from, to) in shapes.curves.map(curve => (curve.from, curve.to))
        + shapes.arrows.map(arrow => (arrow.from, arrow.to)) {
      expect is_on_a_line(shapes, from) and is_on_a_line(shapes, to)
      for frame in shapes.frames { expect_nothing_crosses(frame, from, to) }
    }

    // Every name is shown.
    for name in plot.lineage.municipalities.flat_map(municipality => municipality.names) {
      expect shapes.labels.any(label => label.name == name.text)
    }
  }
}

test "an arrow points from the giver to the taker" {
  (shapes, _) = drawn(plots.of("1850-01-01 found A + B\n1860-01-01 transfer B -> A", 1850, 1860)[0])
  [arrow] = shapes.arrows else panic("there's one transfer")
  expect shapes.labels.all(
    label => label.at.x == if label.name == "B" { arrow.from.x } else { arrow.to.x }
  )
}

test "only a bracket that gains land from no municipality is dashed" {
  text = "1850-01-01 found A\n1860-01-01 found B\n1880-01-01 merge A + B -> A"
  (shapes, _) = drawn(plots.of(text, 1850, 1870)[0])
  expect shapes.frames.sorted_by(frame => frame.bracket).map(frame => frame.has_newcomer)
    == [false, true]
}

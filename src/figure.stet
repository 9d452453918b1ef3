// Draws one lineage, as shapes whose meaning tests can still see. svg.stet gives them their looks.
import time { Date }
import unicode
import ./crossing { Move }
import ./lineages { Line }
import ./marks { Mark, Marks }
import ./measures { bend_end, bend_start, frame_above, frame_below }
import ./placement { Link, Placement, Track }
import ./register
import ./storyline { Plot, Stage }
import ./timeline { Slot, Timeline }
import ./traces { Query }
import ./untangle

// The room on each side of a line's widest name.
const label_clearance = 6

// This leaves room for a bracket's number, and for a line to step aside in a crossing.
const least_half_width = 32
expect 2 * least_half_width >= crossing.least_spacing

pub data Point { x: Int, y: Int }

pub data Stretch { line: Line, x: Int, top: Int, bottom: Int, mark: Mark }
pub data Curve { from: Point, to: Point, is_crossing: Bool, mark: Mark = :unmarked }
pub data Arrow { from: Point, to: Point, remark: Text, is_followed: Bool }
pub data Dot { at: Point, remark: Text }
pub data Label { at: Point, name: Text, is_compared: Bool, remark: Text }

pub data Frame { bracket: Size, top_left: Point, bottom_right: Point, has_newcomer: Bool }

pub data Shapes {
  stretches: List<Stretch> = [],
  curves: List<Curve> = [],
  arrows: List<Arrow> = [],
  dots: List<Dot> = [],
  labels: List<Label> = [],
  frames: List<Frame> = [],
}

// A line runs straight down between these heights.
data Run { line: Line, x: Int, top: Int, bottom: Int }

// A lineage that has been laid out from left to right, and is waiting for a timeline.
pub type Figure { plot: Plot, stages: List<Stage>, slots: List<Slot>, placement: Placement }

pub fn Figure.new(take plot: Plot) -> Figure {
  story = untangle.best_storyline(plot)
  half_widths = plot.lineage.municipalities.map(municipality => {
    widest =
      municipality.names.map(name => label_width(name.text)).max() else panic("it has a name")
    max(widest / 2 + label_clearance, least_half_width)
  })

  placed = placement.place(plot, story, half_widths)
  slots = timeline.slots_of(plot, story, placed.tier_counts)
  Figure { plot, stages: story.stages, slots, placement: placed }
}

pub fn Figure.width(self) -> Int { @placement.width }

pub fn Figure.stage_count(self) -> Int { @stages.size }

pub fn Figure.slots_needed(self) -> List<Slot> {
  var needed = @plot.lineage.municipalities
    .filter(municipality => municipality.is_original)
    .map(original => Slot { date: original.founded, phase: :founding })
  for number, first in @slots {
    for tier in 0..@placement.tier_counts[number] { needed.push(first.lower_by(tier)) }
  }

  needed
}

// The viewer chooses the font, so this is a generous guess for bold Helvetica of 12 pixels.
pub fn label_width(name: Str) -> Int {
  var tenths = 0
  for c in unicode.nfd(name).chars {
    tenths += match c {
      'f' | 'i' | 'j' | 'l' | 'r' | 't' | 'I' | ' ' | '-' | '.' | '\'' | '(' | ')' | '/' => 44
      'm' | 'w' | 'M' | 'W' => 113
      'A'..='Z' => 90
      'a'..='z' | '0'..='9' => 74
      else => 90 * unicode.char_width(c)
    }
  }

  tenths / 10 + 14
}

pub fn Figure.shapes(self, rows: Timeline, query: Query? = none) -> Shapes {
  marks = if query is some(traced) {
    Marks(@plot, rows, @event_levels(rows), traced)
  } else {
    Marks.empty()
  }

  var shapes = Shapes {}
  runs = @placement.tracks.filter_map(track => @run_along(rows, track))
  for run in runs { shapes.add_stretches(run, marks) }
  @add_bends(edit shapes, rows, marks)
  @add_foundings(edit shapes, rows, runs)
  @add_rows(edit shapes, rows, marks)
  @add_frames(edit shapes, rows)
  shapes
}

// For each event, the height at which its branches or its arrow meet a line that runs on through
// it.
fn Figure.event_levels(self, rows: Timeline) -> List<Int> {
  var levels = List.filled(@plot.lineage.events.size, 0)
  for number, stage in @stages {
    :event(at) = stage.kind else continue
    y = rows.levels[@slots[number]]
    levels[at] = match @plot.lineage.events[at].entry.kind {
      :merger => y - bend_end
      :division => y - bend_start
      :founding | :renaming | :transfer => y
    }
  }

  levels
}

// The level above which a line is only an empty place.
fn Figure.first_level(self, rows: Timeline, line: Line) -> Int? {
  municipality = @plot.lineage.municipalities[line]
  if not municipality.is_original { return none }
  rows.levels[Slot { date: municipality.founded, phase: :founding }]
}

fn Figure.level(self, rows: Timeline, stage: Size, tier: Int) -> Int {
  rows.levels[@slots[stage].lower_by(tier)]
}

// The part of a track that's drawn. A fence has none, and nor has a place that's empty throughout.
fn Figure.run_along(self, rows: Timeline, track: Track) -> Run? {
  line = try track.line
  founded = @first_level(rows, line)
  top = if track.top is some(start) {
    bent_in = @level(rows, start.stage, start.tier) - bend_end
    max(bent_in, founded else bent_in)
  } else {
    founded else panic("any other line begins with a bend")
  }

  bottom = track.bottom.map(end => @level(rows, end.stage, end.tier) - bend_start) else rows.bottom
  if bottom < top { none } else { Run { line, x: track.x, top, bottom } }
}

// Cuts a run wherever its mark changes.
fn Shapes.add_stretches(edit self, run: Run, marks: Marks) {
  var top = run.top
  for bottom in marks.cuts(run.line, run.top, run.bottom) + [run.bottom] {
    @stretches.push(Stretch {
      line: run.line,
      x: run.x,
      top,
      bottom,
      mark: marks.below(run.line, top),
    })

    top = bottom
  }
}

fn Figure.add_bends(self, edit shapes: Shapes, rows: Timeline, marks: Marks) {
  for bend in @placement.bends {
    match bend {
      :branch(link) => shapes.curves.push(@branch(rows, link, marks))
      :crossing(link, moves) => @add_crossing(edit shapes, rows, link, moves, marks)
    }
  }
}

fn Figure.branch(self, rows: Timeline, link: Link, marks: Marks) -> Curve {
  y = rows.levels[@slots[link.stage]]
  from = Point { x: @placement.tracks[link.from].x, y: y - bend_start }
  to = Point { x: @placement.tracks[link.to].x, y: y - bend_end }
  mark = marks.between(@placement.line_of(link.from), from.y, @placement.line_of(link.to), to.y)
  Curve { from, to, is_crossing: false, mark }
}

// A line that has stepped aside runs straight down until its next turn.
fn Figure.add_crossing(
  self,
  edit shapes: Shapes,
  rows: Timeline,
  link: Link,
  moves: [Move],
  marks: Marks,
) {
  line = @placement.line_of(link.from)
  var waiting_since: Int? = none
  for move in moves {
    y = @level(rows, link.stage, move.tier)
    (from, to) = (Point { x: move.from, y: y - bend_start }, Point { x: move.to, y: y - bend_end })
    if waiting_since is some(top) {
      shapes.add_stretches(Run { line, x: from.x, top, bottom: from.y }, marks)
    }

    mark = marks.between(line, from.y, line, to.y)
    shapes.curves.push(Curve { from, to, is_crossing: true, mark })
    waiting_since = to.y
  }
}

// Puts a name or a dot at the top of each line that begins with a `found`.
fn Figure.add_foundings(self, edit shapes: Shapes, rows: Timeline, runs: [Run]) {
  for run in runs {
    if @first_level(rows, run.line) != run.top { continue }

    original = @plot.lineage.municipalities[run.line]
    at = Point { x: run.x, y: run.top }
    name = original.names[0].text
    remark = register.with_note("{original.founded} found {name}", original.note)
    if @plot.is_shown_below(run.line, original.founded, name) {
      shapes.dots.push(Dot { at, remark })
    } else {
      shapes.labels.push(Label { at, name, is_compared: false, remark })
    }
  }
}

// Adds each event's dots, names or arrow, and the names on the compared dates.
fn Figure.add_rows(self, edit shapes: Shapes, rows: Timeline, marks: Marks) {
  // Where each line is, as the stages go by.
  var x_of = List.filled(@plot.enclosures.size, 0)
  var starting = List.filled(@stages.size, List<(Line, Int)>())
  for track in @placement.tracks {
    line = track.line else continue
    if track.top is some(top) {
      starting[top.stage].push((line, track.x))
    } else {
      x_of[line] = track.x
    }
  }

  for number, stage in @stages {
    for (line, x) in starting[number] { x_of[line] = x }
    y = rows.levels[@slots[number]]
    match stage.kind {
      :event(at) => @add_event(edit shapes, at, x_of, y, marks)
      :earlier_date | :later_date => @add_compared_names(edit shapes, stage.date, x_of, y)
      :crossing(_) => {}
    }
  }
}

fn Figure.add_event(self, edit shapes: Shapes, number: Size, x_of: [Int], y: Int, marks: Marks) {
  event = @plot.lineage.events[number]
  remark = event.entry.written()
  for at, line in event.to {
    to = Point { x: x_of[line], y }
    if event.entry.kind is :transfer {
      giver = event.from[0]
      is_followed = marks.is_followed(number)
      shapes.arrows.push(Arrow { from: Point { x: x_of[giver], y }, to, remark, is_followed })
    } else if @plot.has_label(event, at) {
      shapes.labels.push(Label { at: to, name: event.entry.to[at], is_compared: false, remark })
    } else {
      shapes.dots.push(Dot { at: to, remark })
    }
  }
}

fn Figure.add_compared_names(self, edit shapes: Shapes, date: Date, x_of: [Int], y: Int) {
  for line, municipality in @plot.lineage.municipalities {
    if not municipality.exists_on(date) { continue }
    name = municipality.name_on(date)
    at = Point { x: x_of[line], y }
    shapes.labels.push(Label { at, name, is_compared: true, remark: "{name} on {date}" })
  }
}

fn Figure.add_frames(self, edit shapes: Shapes, rows: Timeline) {
  top = rows.levels[Slot { date: @plot.period.earlier, phase: :earlier_date }] - frame_above
  bottom = rows.levels[Slot { date: @plot.period.later, phase: :later_date }] + frame_below

  var with_newcomer = Set<storyline.Enclosure>()
  for line, municipality in @plot.lineage.municipalities {
    if @plot.period.is_newcomer(municipality) { _ = with_newcomer.add(@plot.enclosures[line]) }
  }

  for bracket, (left, right) in @placement.bracket_edges(@plot) {
    shapes.frames.push(Frame {
      bracket,
      top_left: Point { x: left, y: top },
      bottom_right: Point { x: right, y: bottom },
      has_newcomer: with_newcomer.has(:bracket(bracket)),
    })
  }
}

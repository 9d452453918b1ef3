// Draws one lineage, as shapes whose meaning tests can still see. svg.stet gives them their looks.
import time { Date }
import unicode
import ./crossing
import ./lineages { Line }
import ./marks { Mark, Marks }
import ./placement { Bend, Placement, TrackId }
import ./register
import ./storyline { Plot, Stage }
import ./timeline { Phase, Slot, Timeline }
import ./traces { Query }
import ./untangle

pub const label_height = 18

// This leaves room for a bracket's number, and for a line to step aside in a crossing.
const least_half_width = 32
expect 2 * least_half_width >= crossing.least_spacing

// A bend lies between these two distances above its row's level, so that it ends at a label's top.
const bend_start = Phase.change.above
const bend_end = label_height / 2

pub data Point { x: Int, y: Int }

pub data Stretch { line: Line, x: Int, top: Int, bottom: Int, mark: Mark }
pub data Curve { from: Point, to: Point, is_crossing: Bool, mark: Mark = :unmarked }
pub data Arrow { from: Point, to: Point, remark: Text, is_followed: Bool }
pub data Dot { at: Point, remark: Text }
pub data Label { at: Point, name: Text, is_compared: Bool, remark: Text }

pub data Frame { bracket: Size, top_left: Point, bottom_right: Point, has_newcomer: Bool }

pub data Shapes {
  stretches: List<Stretch> = [],
  curves: List<Curve> = [],
  arrows: List<Arrow> = [],
  dots: List<Dot> = [],
  labels: List<Label> = [],
  frames: List<Frame> = [],
}

// A lineage that has been laid out from left to right, and is waiting for a timeline.
pub type Figure { plot: Plot, stages: List<Stage>, slots: List<Slot>, placement: Placement }

pub fn Figure.new(take plot: Plot) -> Figure {
  story = untangle.best_storyline(plot)
  half_widths = plot.lineage.municipalities.map(municipality => {
    widest =
      municipality.names.map(name => label_width(name.text)).max() else panic("it has a name")
    max(widest / 2 + 6, least_half_width)
  })

  placed = placement.place(plot, story, half_widths)
  slots = timeline.slots_of(plot, story, placed.tier_counts(story.stages.size))
  Figure { plot, stages: story.stages, slots, placement: placed }
}

pub fn Figure.width(self) -> Int { @placement.width }

pub fn Figure.stage_count(self) -> Int { @stages.size }

pub fn Figure.slots_needed(self) -> List<Slot> {
  originals = @plot.lineage.municipalities.filter(municipality => municipality.is_original)
  turns = @placement.bends.flat_map(
    bend => bend.moves.map(move => @slots[bend.stage].lower_by(move.tier))
  )
  @slots + turns + originals.map(original => Slot { date: original.founded, phase: :founding })
}

// The viewer chooses the font, so this is a generous guess for bold Helvetica of 12 pixels.
pub fn label_width(name: Str) -> Int {
  var tenths = 0
  for c in unicode.nfd(name).chars {
    tenths += match c {
      'f' | 'i' | 'j' | 'l' | 'r' | 't' | 'I' | ' ' | '-' | '.' | '\'' | '(' | ')' | '/' => 44
      'm' | 'w' | 'M' | 'W' => 113
      'A'..='Z' => 90
      'a'..='z' | '0'..='9' => 74
      else => 90 * unicode.char_width(c)
    }
  }

  tenths / 10 + 14
}

pub fn Figure.shapes(self, rows: Timeline, query: Query? = none) -> Shapes {
  marks = if query is some(traced) {
    Marks(@plot, rows, @event_levels(rows), traced)
  } else {
    Marks.empty()
  }

  var shapes = Shapes {}
  @add_lines(edit shapes, rows, marks)

  // Where each line is, as the stages go by.
  var x_of = List.filled(@plot.enclosures.size, 0)
  var starting = List.filled(@stages.size, List<(Line, Int)>())
  for track in @placement.tracks {
    line = track.line else continue
    if track.top is some(top) { starting[top].push((line, track.x)) } else { x_of[line] = track.x }
  }

  for number, stage in @stages {
    for (line, x) in starting[number] { x_of[line] = x }
    y = rows.levels[@slots[number]]
    match stage.kind {
      :event(at) => @add_event(edit shapes, at, x_of, y, marks)
      :earlier_date | :later_date => @add_compared_names(edit shapes, stage.date, x_of, y)
      :crossing(_) => {}
    }
  }

  @add_frames(edit shapes, rows)
  shapes
}

// For each event, the height at which its branches or its arrow meet a line that runs on through
// it.
fn Figure.event_levels(self, rows: Timeline) -> List<Int> {
  var levels = List.filled(@plot.lineage.events.size, 0)
  for number, stage in @stages {
    :event(at) = stage.kind else continue
    y = rows.levels[@slots[number]]
    levels[at] = match @plot.lineage.events[at].entry.kind {
      :merger => y - bend_end
      :division => y - bend_start
      :founding | :renaming | :transfer => y
    }
  }

  levels
}

// The level above which a line is only an empty place.
fn Figure.first_level(self, rows: Timeline, line: Line) -> Int? {
  municipality = @plot.lineage.municipalities[line]
  if not municipality.is_original { return none }
  rows.levels[Slot { date: municipality.founded, phase: :founding }]
}

fn Figure.level(self, rows: Timeline, stage: Size, tier: Int) -> Int {
  rows.levels[@slots[stage].lower_by(tier)]
}

fn Figure.add_lines(self, edit shapes: Shapes, rows: Timeline, marks: Marks) {
  // In a crossing, the tiers on which each line leaves its old track and reaches its new one.
  var leaves = Map<TrackId, Int>(), arrives = Map<TrackId, Int>()
  for bend in @placement.bends {
    if bend.moves.is_empty() or @stages[bend.stage].kind is not :crossing(_) { continue }
    leaves[bend.from] = bend.moves[0].tier
    arrives[bend.to] = bend.moves[bend.moves.size - 1].tier
  }

  for id, track in @placement.tracks {
    line = track.line else continue
    bottom = track.bottom.map(stage => @level(rows, stage, leaves.get(id) else 0) - bend_start)
      else rows.bottom
    bent_in = track.top.map(stage => @level(rows, stage, arrives.get(id) else 0) - bend_end)
    if @first_level(rows, line) is some(founded) and not (bent_in is some(top) and top > founded) {
      if bottom < founded { continue }
      shapes.add_stretches(line, track.x, founded, bottom, marks)

      newcomer = @plot.lineage.municipalities[line]
      at = Point { x: track.x, y: founded }
      name = newcomer.names[0].text
      remark = register.with_note("{newcomer.founded} found {name}", newcomer.note)
      if @plot.is_shown_below(line, newcomer.founded, name) {
        shapes.dots.push(Dot { at, remark })
      } else {
        shapes.labels.push(Label { at, name, is_compared: false, remark })
      }
    } else {
      top = bent_in else panic("any other track begins with a bend")
      shapes.add_stretches(line, track.x, top, bottom, marks)
    }
  }

  for bend in @placement.bends { @add_bend(edit shapes, rows, bend, marks) }
}

fn Figure.add_bend(self, edit shapes: Shapes, rows: Timeline, bend: Bend, marks: Marks) {
  (from, to) = (@placement.tracks[bend.from], @placement.tracks[bend.to])
  (some(giver), some(taker)) = (from.line, to.line) else panic("a fence never bends")
  for at, move in bend.moves {
    y = @level(rows, bend.stage, move.tier)
    if at > 0 {
      stepped_aside = @level(rows, bend.stage, bend.moves[at - 1].tier) - bend_end
      shapes.add_stretches(giver, move.from, stepped_aside, y - bend_start, marks)
    }

    shapes.curves.push(Curve {
      from: Point { x: move.from, y: y - bend_start },
      to: Point { x: move.to, y: y - bend_end },
      is_crossing: @stages[bend.stage].kind is :crossing(_),
      mark: marks.between(giver, y - bend_start, taker, y - bend_end),
    })
  }
}

// Cuts a straight run wherever its mark changes.
fn Shapes.add_stretches(edit self, line: Line, x: Int, start: Int, end: Int, marks: Marks) {
  var top = start
  for bottom in marks.cuts(line, start, end) + [end] {
    @stretches.push(Stretch { line, x, top, bottom, mark: marks.below(line, top) })
    top = bottom
  }
}

fn Figure.add_event(self, edit shapes: Shapes, number: Size, x_of: [Int], y: Int, marks: Marks) {
  event = @plot.lineage.events[number]
  remark = event.entry.written()
  for at, line in event.to {
    to = Point { x: x_of[line], y }
    if event.entry.kind is :transfer {
      giver = event.from[0]
      is_followed = marks.is_followed(number)
      shapes.arrows.push(Arrow { from: Point { x: x_of[giver], y }, to, remark, is_followed })
    } else if @plot.has_label(event, at) {
      shapes.labels.push(Label { at: to, name: event.entry.to[at], is_compared: false, remark })
    } else {
      shapes.dots.push(Dot { at: to, remark })
    }
  }
}

fn Figure.add_compared_names(self, edit shapes: Shapes, date: Date, x_of: [Int], y: Int) {
  for line, municipality in @plot.lineage.municipalities {
    if not municipality.exists_on(date) { continue }
    name = municipality.name_on(date)
    at = Point { x: x_of[line], y }
    shapes.labels.push(Label { at, name, is_compared: true, remark: "{name} on {date}" })
  }
}

fn Figure.add_frames(self, edit shapes: Shapes, rows: Timeline) {
  top = rows.levels[Slot { date: @plot.period.earlier, phase: :earlier_date }] - 30
  bottom = rows.levels[Slot { date: @plot.period.later, phase: :later_date }] + 18

  var with_newcomer = Set<storyline.Enclosure>()
  for line, municipality in @plot.lineage.municipalities {
    if @plot.period.is_newcomer(municipality) { _ = with_newcomer.add(@plot.enclosures[line]) }
  }

  for bracket, (left, right) in @placement.bracket_edges(@plot) {
    shapes.frames.push(Frame {
      bracket,
      top_left: Point { x: left, y: top },
      bottom_right: Point { x: right, y: bottom },
      has_newcomer: with_newcomer.has(:bracket(bracket)),
    })
  }
}

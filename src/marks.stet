// Works out between which heights each line of a figure may hold a traced village's land.
import time { Date }
import ./lineages { Line }
import ./storyline { Plot }
import ./timeline { Slot, Timeline }
import ./traces { Holders, Query }

// How the land may have got there. Each case is stronger than the one before.
pub type Mark = unmarked | through_transfers | direct

fn weaker(a: Mark, b: Mark) -> Mark {
  if Int(a) < Int(b) { a } else { b }
}

// A span may reach past its line's own ends.
data Span { top: Int, bottom: Int, mark: Mark }

// A line's spans may overlap. The walk only ever strengthens a mark, so the last span wins.
pub type Marks { spans: Map<Line, List<Span>> = Map(), followed: Set<Size> = Set() }

pub fn Marks.empty() -> Marks { Marks {} }

// What the walk meets on its way down or up the page: a paragraph's start, or a change.
type Cue = village(Line) | event(Size)

// All the paragraphs run to the same date, so one walk does for them all. `levels` has the height
// at which each of the lineage's events takes effect.
pub fn Marks.new(plot: Plot, rows: Timeline, levels: [Int], query: Query) -> Marks {
  days = Days(plot, rows, levels)
  is_forward = query.direction is :forward
  var cues = List<(Int, Cue)>()
  for at, event in plot.lineage.events {
    if plot.period.has(event.date()) { cues.push((levels[at], :event(at))) }
  }

  // Arrows that are level may share a party, so a tie has to be in the order of the walk.
  if not is_forward { cues.reverse() }

  for village in query.villages(plot.lineage.municipalities, plot.period) {
    y = if is_forward { days.start(village.id, village.day) } else { days.end(village.day) }
    cues.push((y, :village(village.id)))
  }

  // A paragraph doesn't follow the change that it sets out from, so in a tie the change stays
  // first.
  cues.sort_by(((y, _)) => if is_forward { y } else { -y })

  var holders = Holders {}, marks = Marks {}
  for (y, cue) in cues {
    lines: List<Line> = match cue {
      :village(line) => {
        holders.add_village(line)
        [line]
      }
      :event(at) => {
        event = plot.lineage.events[at]
        if not holders.follow(event, query.direction) { continue }
        _ = marks.followed.add(at)
        if is_forward { event.to } else { event.from }
      }
    }

    for line in lines {
      mark: Mark = if holders.direct.has(line) { :direct } else { :through_transfers }
      edit spans = marks.spans.get_or_insert(line, [])
      if spans.last()?.mark == mark { continue }
      spans.push(
        if is_forward {
          Span { top: y, bottom: days.end(plot.period.later), mark }
        } else {
          Span { top: days.start(line, plot.period.earlier), bottom: y, mark }
        }
      )
    }
  }

  marks
}

// Finds the heights at which a paragraph's days begin and end.
type Days {
  plot: read Plot,
  rows: read Timeline,
  levels: [Int],
  last_changes: Map<(Line, Date), Int>,
}

fn Days.new(plot: Plot, rows: Timeline, levels: [Int]) -> Days {
  var last_changes = Map<(Line, Date), Int>()
  for line, municipality in plot.lineage.municipalities {
    if not municipality.is_original { continue }
    date = municipality.founded
    last_changes[(line, date)] = rows.levels[Slot { date, phase: :founding }]
  }

  for at, event in plot.lineage.events {
    for line in event.from + event.to { last_changes[(line, event.date())] = levels[at] }
  }

  Days { plot, rows, levels, last_changes }
}

// A day is seen after its changes, so this is at the line's last one. A paragraph only begins
// without one on the earlier date.
fn Days.start(self, line: Line, day: Date) -> Int {
  @last_changes.get((line, day)) else @rows.levels[Slot { date: day, phase: :earlier_date }]
}

// A paragraph only ends before the later date on the eve of a change. The next day's changes
// needn't be drawn in the order in which they're written, so it ends at the highest.
fn Days.end(self, day: Date) -> Int {
  if day == @plot.period.later { return @rows.levels[Slot { date: day, phase: :later_date }] }
  next = @plot.lineage.events.partition_point(event => event.date() <= day)
  @levels[next..].min() else panic("a change follows")
}

// The line's mark between this height and the next.
pub fn Marks.below(self, line: Line, y: Int) -> Mark {
  spans = @spans.get(line) else return :unmarked
  spans.last_where(span => span.top <= y < span.bottom)?.mark else :unmarked
}

// The event is given by its position in the lineage.
pub fn Marks.is_followed(self, event: Size) -> Bool { @followed.has(event) }

// A branch only carries the land if the giver has it before, and the taker after.
pub fn Marks.between(self, giver: Line, top: Int, taker: Line, bottom: Int) -> Mark {
  weaker(@below(giver, top - 1), @below(taker, bottom))
}

// The heights between these two at which the line's mark changes, from the top.
pub fn Marks.cuts(self, line: Line, top: Int, bottom: Int) -> List<Int> {
  spans = @spans.get(line) else return []
  var cuts = spans
    .flat_map(span => [span.top, span.bottom].filter(y => top < y < bottom))
    .filter(y => @below(line, y - 1) != @below(line, y))
    .sorted()
  cuts.dedup()
  cuts
}

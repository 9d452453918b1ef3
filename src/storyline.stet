// Decides how a lineage's lines lie from left to right as the years go by.
//
// It works backward from the last day. Undoing a merger puts its partners where their successor
// was, so they're always side by side. Lines only have to cross when the parts of a division, or
// the members of a bracket, have drifted apart.
//
// A municipality that enters the register late keeps an empty place from the start.
import time { Date }
import ./brackets { Period }
import ./groups { Groups }
import ./lineages { Line, Lineage }

// The bracket that a line is in. One that's in none has to stay outside all of them.
pub type Enclosure = bracket(Size) | outside

// What happens, which is an event by its position in the lineage, or one of the compared dates.
pub type Turn = event(Size) | earlier_date | later_date

// One step down the page: from position `at`, the lines `above` give way to the lines `below`.
// A crossing has the same lines in another order, and comes straight after the turn that it names.
pub data Stage {
  turn: Turn,
  is_crossing: Bool = false,
  at: Size = 0,
  above: List<Line> = [],
  below: List<Line> = [],
}

pub data Storyline { start: List<Line>, stages: List<Stage> }

// All that the order of a lineage's lines depends on.
pub data Plot { lineage: Lineage, period: Period, enclosures: List<Enclosure>, turns: List<Turn> }

pub fn Plot.new(take lineage: Lineage, period: Period, found: Groups) -> Plot {
  enclosures =
    lineage.ids.map(id => found.group_of[id].map(n => Enclosure.bracket(n)) else Enclosure.outside)
  var turns = List.filled_by(lineage.events.size, at => Turn.event(at))
  turns.insert(lineage.events.count(event => event.date() <= period.later), :later_date)
  turns.insert(lineage.events.count(event => event.date() <= period.earlier), :earlier_date)
  Plot { lineage, period, enclosures, turns }
}

pub fn Plot.date_of(self, turn: Turn) -> Date {
  match turn {
    :event(at) => @lineage.events[at].date()
    :earlier_date => @period.earlier
    :later_date => @period.later
  }
}

// Where lines could lie in any order, they keep the one in `ranking`, which lists them all.
pub fn tell(plot: Plot, ranking: [Line]) -> Storyline {
  var rank = List.filled(ranking.size, 0)
  for at, line in ranking { rank[line] = at }

  var order = ranking.filter(line => plot.lineage.municipalities[line].ended is none)
  var stages = List<Stage>()
  for turn in reverse plot.turns {
    match turn {
      :earlier_date => stages.push(Stage { turn })
      :later_date => {
        undo_crossing(edit order, edit stages, turn, 0, by_bracket(order, plot.enclosures))
        stages.push(Stage { turn })
      }
      :event(number) => {
        event = plot.lineage.events[number]
        if event.entry.kind is :transfer {
          stages.push(Stage { turn })
          continue
        }

        at = bring_together(edit order, edit stages, turn, event.to)
        above = event.from.sorted_by(line => rank[line])
        stages.push(Stage { turn, at, above, below: order[at..at + event.to.size] })
        splice(edit order, at, event.to.size, above)
      }
    }
  }

  stages.reverse()
  Storyline { start: order, stages }
}

// Replaces `count` items from position `at`.
pub fn splice(edit order: List<Size>, at: Size, count: Size, items: [Size]) {
  rest = order.split_off(at + count)
  order.truncate(at)
  order.extend(items)
  order.append(rest)
}

// Puts the lines from position `at` in the order `above`, and records that they cross.
fn undo_crossing(
  edit order: List<Line>,
  edit stages: List<Stage>,
  turn: Turn,
  at: Size,
  above: [Line],
) {
  if order[at..at + above.size] == above { return }
  stages.push(Stage { turn, is_crossing: true, at, above, below: order[at..at + above.size] })
  splice(edit order, at, above.size, above)
}

// Moves `lines` beside the middle one of them, and returns the position of the first. Nothing moves
// outside the stretch that they cover, so a bracket that has them all stays in one piece.
fn bring_together(
  edit order: List<Line>,
  edit stages: List<Stage>,
  turn: Turn,
  lines: [Line],
) -> Size {
  places = lines.map(line => order.find(line) else panic("a line is there until its end")).sorted()
  (first, middle, last) = (places[0], places[places.size / 2], places[places.size - 1])
  if last - first + 1 == lines.size { return first }

  left = order[first..middle].filter(line => not lines.has(line))
  right = order[middle..last].filter(line => not lines.has(line))
  undo_crossing(edit order, edit stages, turn, first, left + places.map(at => order[at]) + right)
  first + left.size
}

// Puts each bracket's lines together, around their average position.
fn by_bracket(order: [Line], enclosures: [Enclosure]) -> List<Line> {
  var places = Map<Enclosure, List<Int>>()
  for at, line in order { places.get_or_insert(enclosures[line], []).push(at) }

  var bundles = List<List<Int>>()
  for enclosure, bundle in places {
    if enclosure is :outside {
      bundles.extend(bundle.map(at => List.filled(1, at)))
    } else {
      bundles.push(bundle)
    }
  }

  bundles.sort_by(bundle => F64(bundle.sum()) / F64(bundle.size))
  bundles.flat_map(bundle => bundle.map(at => order[at]))
}

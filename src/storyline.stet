// Decides how a lineage's lines lie from left to right as the years go by.
//
// It works backward from the last day. Undoing a merger puts its partners where their successor
// was, so they're always side by side. Lines only have to cross when the parts of a division, or
// the members of a bracket, have drifted apart.
//
// A municipality that enters the register late keeps an empty place from the start.
import time { Date }
import ./brackets { Period }
import ./groups { Groups }
import ./history { Event }
import ./lineages { Line, Lineage }

// The bracket that a line is in. One that's in none has to stay outside all of them.
pub type Enclosure = bracket(Size) | outside

// What happens, which is an event by its position in the lineage, or one of the compared dates.
pub type Turn = event(Size) | earlier_date | later_date

// Turns of one day that can be drawn side by side. Any transfers come last.
pub type Round = List<Turn>

// One step down the page: from position `at`, the lines `above` give way to the lines `below`.
// A crossing has the same lines in another order, and comes after the round that ends with its
// turn.
pub data Stage {
  turn: Turn,
  is_crossing: Bool = false,
  // Whether it's in the same round as the stage before it.
  continues_round: Bool = false,
  at: Size = 0,
  above: List<Line> = [],
  below: List<Line> = [],
}

pub data Storyline { start: List<Line>, stages: List<Stage> }

// All that the order of a lineage's lines depends on.
pub data Plot { lineage: Lineage, period: Period, enclosures: List<Enclosure>, rounds: List<Round> }

pub fn Plot.new(take lineage: Lineage, period: Period, found: Groups) -> Plot {
  enclosures =
    lineage.ids.map(id => found.group_of[id].map(n => Enclosure.bracket(n)) else Enclosure.outside)
  var plot = Plot { lineage, period, enclosures, rounds: rounds_of(lineage.events) }
  for turn in [Turn.earlier_date, Turn.later_date] {
    at = plot.rounds.count(round => plot.date_of(round[0]) <= plot.date_of(turn))
    plot.rounds.insert(at, [turn])
  }

  plot
}

// Puts each event in the first round of its day that's after the earlier changes to its parties.
// Otherwise a line could end before it began, or one change could hide another. But a transfer
// leaves the lines as they are, so another can share its round.
fn rounds_of(events: [Event]) -> List<Round> {
  var rounds = List<Round>(), first_of_day = 0, last_changes = Map<Line, (Int, Bool)>()
  for at, event in events {
    if at > 0 and events[at - 1].date() != event.date() { first_of_day = rounds.size }

    (parties, is_transfer) = (event.from + event.to, event.entry.kind is :transfer)
    var number = first_of_day
    for line in parties {
      (last, was_transfer) = last_changes.get(line) else continue
      number = max(number, if is_transfer and was_transfer { last } else { last + 1 })
    }

    for line in parties { last_changes[line] = (number, is_transfer) }
    if number == rounds.size { rounds.push([]) }
    rounds[number].push(:event(at))
  }

  for edit round in rounds {
    round.sort_by(turn => turn is :event(at) and events[at].entry.kind is :transfer)
  }

  rounds
}

pub fn Plot.date_of(self, turn: Turn) -> Date {
  match turn {
    :event(at) => @lineage.events[at].date()
    :earlier_date => @period.earlier
    :later_date => @period.later
  }
}

// A name that's given on a compared date is about to be shown in that date's row, so a dot will do.
pub fn Plot.is_shown_below(self, line: Line, date: Date, name: Str) -> Bool {
  municipality = @lineage.municipalities[line]
  is_compared = date == @period.earlier or date == @period.later
  is_compared and municipality.exists_on(date) and municipality.name_on(date) == name
}

// Whether this result of a merger, a division or a renaming is shown by its name, and not by a dot.
pub fn Plot.has_label(self, event: Event, result_at: Size) -> Bool {
  line = event.to[result_at]
  is_new_name = event.entry.kind is :renaming or not event.from.has(line)
  is_new_name and not @is_shown_below(line, event.date(), event.entry.to[result_at])
}

// Where lines could lie in any order, they keep the one in `ranking`, which lists them all.
pub fn tell(plot: Plot, ranking: [Line]) -> Storyline {
  var rank = List.filled(ranking.size, 0)
  for at, line in ranking { rank[line] = at }

  var order = ranking.filter(line => plot.lineage.municipalities[line].ended is none)
  var stages = List<Stage>()
  for round in reverse plot.rounds {
    // Lines only cross below a whole round, so that nothing comes between its changes.
    last = round[round.size - 1]
    for turn in reverse round {
      if turn is :later_date {
        undo_crossing(edit order, edit stages, last, 0, by_bracket(order, plot.enclosures))
      } else if turn is :event(number) and plot.lineage.events[number].entry.kind is :division {
        bring_together(edit order, edit stages, last, plot.lineage.events[number].to)
      }
    }

    for position, turn in reverse round {
      continues_round = position > 0
      if turn is :event(number) and plot.lineage.events[number].entry.kind is not :transfer {
        event = plot.lineage.events[number]
        at = leftmost(order, event.to)
        above = event.from.sorted_by(line => rank[line])
        below = copy order[at..at + event.to.size]
        splice(edit order, at, below.size, above)
        stages.push(Stage { turn, continues_round, at, above, below })
      } else {
        stages.push(Stage { turn, continues_round })
      }
    }
  }

  stages.reverse()
  Storyline { start: order, stages }
}

// Replaces `count` items from position `at`.
pub fn splice(edit order: List<Size>, at: Size, count: Size, items: [Size]) {
  if count == 0 and items.is_empty() { return }
  rest = order.split_off(at + count)
  order.truncate(at)
  order.extend(items)
  order.append(rest)
}

// Puts the lines from position `at` in the order `above`, and records that they cross.
fn undo_crossing(
  edit order: List<Line>,
  edit stages: List<Stage>,
  turn: Turn,
  at: Size,
  above: [Line],
) {
  if order[at..at + above.size] == above { return }
  stages.push(Stage { turn, is_crossing: true, at, above, below: order[at..at + above.size] })
  splice(edit order, at, above.size, above)
}

pub fn place_of(order: [Line], line: Line) -> Size {
  order.find(line) else panic("a line is there until its end")
}

// The position of the first of these lines, which lie together.
fn leftmost(order: [Line], lines: [Line]) -> Size {
  var at = place_of(order, lines[0])
  while at > 0 and lines.has(order[at - 1]) { at -= 1 }
  at
}

// Moves `lines` beside the middle one of them. Nothing moves outside the stretch that they cover,
// so a bracket that has them all stays in one piece. So do the parts of any other division.
fn bring_together(edit order: List<Line>, edit stages: List<Stage>, turn: Turn, lines: [Line]) {
  places = lines.map(line => place_of(order, line)).sorted()
  (first, middle, last) = (places[0], places[places.size / 2], places[places.size - 1])
  if last - first + 1 == lines.size { return }

  left = order[first..middle].filter(line => not lines.has(line))
  right = order[middle..last].filter(line => not lines.has(line))
  undo_crossing(edit order, edit stages, turn, first, left + places.map(at => order[at]) + right)
}

// Puts each bracket's lines together, around their average position.
fn by_bracket(order: [Line], enclosures: [Enclosure]) -> List<Line> {
  var places = Map<Enclosure, List<Int>>()
  for at, line in order { places.get_or_insert(enclosures[line], []).push(at) }

  var bundles = List<List<Int>>()
  for enclosure, bundle in places {
    if enclosure is :outside {
      bundles.extend(bundle.map(at => List.filled(1, at)))
    } else {
      bundles.push(bundle)
    }
  }

  bundles.sort_by(bundle => F64(bundle.sum()) / F64(bundle.size))
  bundles.flat_map(bundle => bundle.map(at => order[at]))
}

// Decides how a lineage's lines lie from left to right as the years go by.
//
// It works backward from the last day. Undoing a merger puts its partners where their successor
// was, so they're always side by side. Lines only have to cross when the parts of a division, or
// the members of a bracket, have drifted apart.
//
// A municipality that enters the register late keeps an empty place from the start.
import time { Date }
import ./brackets { Period }
import ./groups { Groups }
import ./history { Event }
import ./lineages { Line, Lineage }

// The bracket that a line is in. One that's in none has to stay outside all of them.
pub type Enclosure = bracket(Size) | outside

// What's drawn side by side: some events of one day, or the names on one of the compared dates.
// An event is given by its position in the lineage, and any transfers come last.
pub type Round = events(List<Size>) | earlier_date | later_date

// Lines cross once they no longer have to lie together, as a division's parts or as a bracket.
pub type Crossing = below_division | below_brackets

// A crossing has the same lines above and below, in another order. It's in no round.
pub type StageKind = event(Size) | earlier_date | later_date | crossing(Crossing)

// One step down the page: from position `at`, the lines `above` give way to the lines `below`.
pub data Stage {
  date: Date,
  kind: StageKind,
  // Whether it's in the same round as the stage before it.
  continues_round: Bool = false,
  at: Size = 0,
  above: List<Line> = [],
  below: List<Line> = [],
}

pub data Storyline { start: List<Line>, stages: List<Stage> }

// All that the order of a lineage's lines depends on.
pub data Plot { lineage: Lineage, period: Period, enclosures: List<Enclosure>, rounds: List<Round> }

pub fn Plot.new(take lineage: Lineage, period: Period, found: Groups) -> Plot {
  enclosures =
    lineage.ids.map(id => found.group_of[id].map(n => Enclosure.bracket(n)) else Enclosure.outside)
  var plot = Plot { lineage, period, enclosures, rounds: rounds_of(lineage.events) }
  for compared in [Round.earlier_date, Round.later_date] {
    at = plot.rounds.count(round => plot.date_of(round) <= plot.date_of(compared))
    plot.rounds.insert(at, compared)
  }

  plot
}

// Puts each event in the first round of its day that's after the earlier changes to its parties.
// Otherwise a line could end before it began, or one change could hide another. But a transfer
// leaves the lines as they are, so another can share its round.
fn rounds_of(events: [Event]) -> List<Round> {
  var rounds = List<List<Size>>(), first_of_day = 0, last_changes = Map<Line, (Int, Bool)>()
  for at, event in events {
    if at > 0 and events[at - 1].date() != event.date() { first_of_day = rounds.size }

    (parties, is_transfer) = (event.from + event.to, event.entry.kind is :transfer)
    var number = first_of_day
    for line in parties {
      (last, was_transfer) = last_changes.get(line) else continue
      number = max(number, if is_transfer and was_transfer { last } else { last + 1 })
    }

    for line in parties { last_changes[line] = (number, is_transfer) }
    if number == rounds.size { rounds.push([]) }
    rounds[number].push(at)
  }

  rounds.map(round => Round.events(round.sorted_by(at => events[at].entry.kind is :transfer)))
}

// Each event and each of the two dates has a stage, and any crossings add to that.
pub fn Plot.least_stage_count(self) -> Size { @lineage.events.size + 2 }

fn Plot.date_of(self, round: Round) -> Date {
  match round {
    :events(numbers) => @lineage.events[numbers[0]].date()
    :earlier_date => @period.earlier
    :later_date => @period.later
  }
}

// A name that's given on a compared date is about to be shown in that date's row, so a dot will do.
pub fn Plot.is_shown_below(self, line: Line, date: Date, name: Str) -> Bool {
  municipality = @lineage.municipalities[line]
  is_compared = date == @period.earlier or date == @period.later
  is_compared and municipality.exists_on(date) and municipality.name_on(date) == name
}

// Whether this result of a merger, a division or a renaming is shown by its name, and not by a dot.
pub fn Plot.has_label(self, event: Event, result_at: Size) -> Bool {
  line = event.to[result_at]
  is_new_name = event.entry.kind is :renaming or not event.from.has(line)
  is_new_name and not @is_shown_below(line, event.date(), event.entry.to[result_at])
}

// The state of the walk up the page: the lines that it has come to, and the stages below them, from
// the last.
type Rewind { order: List<Line>, stages: List<Stage> = [] }

// Where lines could lie in any order, they keep the one in `ranking`, which lists them all.
pub fn tell(plot: Plot, ranking: [Line]) -> Storyline {
  var rank = List.filled(ranking.size, 0)
  for at, line in ranking { rank[line] = at }

  living = ranking.filter(line => plot.lineage.municipalities[line].ended is none)
  var rewind = Rewind { order: living }
  rewind.stages.reserve(plot.least_stage_count())
  for round in reverse plot.rounds {
    date = plot.date_of(round)
    match round {
      :events(numbers) => rewind.undo_events(date, plot.lineage.events, numbers, rank)
      :earlier_date => rewind.stages.push(Stage { date, kind: :earlier_date })
      :later_date => {
        rewind.undo_crossing(date, :below_brackets, 0, by_bracket(rewind.order, plot.enclosures))
        rewind.stages.push(Stage { date, kind: :later_date })
      }
    }
  }

  rewind.stages.reverse()
  Storyline { start: take rewind.order, stages: take rewind.stages }
}

// `tell` runs once for each try of the search, and is measurably slower if this is a call.
inline fn Rewind.undo_events(edit self, date: Date, events: [Event], round: [Size], rank: [Int]) {
  // Lines only cross below a whole round, so that nothing comes between its changes.
  for number in reverse round {
    if events[number].entry.kind is :division { @bring_together(date, events[number].to) }
  }

  for position, number in reverse round {
    event = events[number]
    continues_round = position > 0
    if event.entry.kind is :transfer {
      @stages.push(Stage { date, kind: :event(number), continues_round })
    } else {
      at = leftmost(@order, event.to)
      above = event.from.sorted_by(line => rank[line])
      below = copy @order[at..at + event.to.size]
      splice(edit @order, at, below.size, above)
      @stages.push(Stage { date, kind: :event(number), continues_round, at, above, below })
    }
  }
}

// Replaces `count` items from position `at`.
pub fn splice(edit order: List<Size>, at: Size, count: Size, items: [Size]) {
  if count == 0 and items.is_empty() { return }
  rest = order.split_off(at + count)
  order.truncate(at)
  order.extend(items)
  order.append(rest)
}

// Puts the lines from position `at` in the order `above`, and records that they cross.
fn Rewind.undo_crossing(edit self, date: Date, crossing: Crossing, at: Size, above: [Line]) {
  below = @order[at..at + above.size]
  if below == above { return }
  @stages.push(Stage { date, kind: :crossing(crossing), at, above, below })
  splice(edit @order, at, above.size, above)
}

pub fn place_of(order: [Line], line: Line) -> Size {
  order.find(line) else panic("a line is there until its end")
}

// The position of the first of these lines, which lie together.
fn leftmost(order: [Line], lines: [Line]) -> Size {
  var at = place_of(order, lines[0])
  while at > 0 and lines.has(order[at - 1]) { at -= 1 }
  at
}

// Moves `lines` beside the middle one of them. Nothing moves outside the stretch that they cover,
// so a bracket that has them all stays in one piece. So do the parts of any other division.
fn Rewind.bring_together(edit self, date: Date, lines: [Line]) {
  places = lines.map(line => place_of(@order, line)).sorted()
  (first, middle, last) = (places[0], places[places.size / 2], places[places.size - 1])
  if last - first + 1 == lines.size { return }

  left = @order[first..middle].filter(line => not lines.has(line))
  right = @order[middle..last].filter(line => not lines.has(line))
  @undo_crossing(date, :below_division, first, left + places.map(at => @order[at]) + right)
}

// Puts each bracket's lines together, around their average position.
fn by_bracket(order: [Line], enclosures: [Enclosure]) -> List<Line> {
  var places = Map<Enclosure, List<Int>>()
  for at, line in order { places.get_or_insert(enclosures[line], []).push(at) }

  var bundles = List<List<Int>>()
  for enclosure, bundle in places {
    if enclosure is :outside {
      bundles.extend(bundle.map(at => List.filled(1, at)))
    } else {
      bundles.push(bundle)
    }
  }

  bundles.sort_by(bundle => F64(bundle.sum()) / F64(bundle.size))
  bundles.flat_map(bundle => bundle.map(at => order[at]))
}

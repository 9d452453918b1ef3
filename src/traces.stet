// Follows one village's land through the changes: what became of it, or where it came from.
import time { Date }
import ./brackets { Period }
import ./history { Event, History, Id, Municipality }
import ./spelling { name_key }

pub type Direction = forward | back

pub data Query { name: Text, direction: Direction }

pub fn Query.heading(self) -> Text {
  match @direction {
    :forward => "What became of {@name}"
    :back => "Where {@name} came from"
  }
}

// A municipality that's traced, and the day that its trace sets out from.
pub data Village { id: Id, day: Date }

// The same query, with the name as the register spells it on the village's day.
pub fn Query.as_spelled(self, history: History, village: Village) -> Query {
  Query { ..self, name: history.municipalities[village.id].name_on(village.day) }
}

// Those that have the name on some day of the period, in order of their days.
pub fn Query.villages(self, municipalities: [Municipality], period: Period) -> List<Village> {
  key = name_key(@name)
  var villages = List<Village>()
  for id, municipality in municipalities {
    days = days_called(municipality, key, period)
    day = (if @direction is :forward { days.min() } else { days.max() }) else continue
    villages.push(Village { id, day })
  }

  villages.sorted_by(village => village.day)
}

// Some of the days on which it has this name, from the earlier date to the later. They include the
// first and the last, since those are at an end of the period, or on a change's day or its eve.
fn days_called(municipality: Municipality, key: Str, period: Period) -> List<Date> {
  var changes = municipality.names.map(name => name.since)
  if municipality.ended is some(ended) { changes.push(ended) }
  eves = changes.filter_map(day => day.plus_days(-1))
  (changes + eves + [period.earlier, period.later]).filter(
    day => period.earlier <= day <= period.later
      and municipality.exists_on(day)
      and name_key(municipality.name_on(day)) == key
  )
}

// This counts a name that was lost again on the same day.
pub fn first_given(history: History, name: Str) -> Date? {
  key = name_key(name)
  history.municipalities
    .flat_map(municipality => municipality.names.filter(had => name_key(had.text) == key))
    .map(had => had.since)
    .min()
}

// Whether the change is between the dates, and is of a kind that's allowed to carry the land.
spec fn counts(event: Event, period: Period, by_transfers: Bool) -> Bool {
  period.earlier < event.entry.date <= period.later
    and (by_transfers or event.entry.kind is not :transfer)
}

// Whether a chain of such changes, taken in the order in which they happened, leads from `a` to
// `b`. Each has on the left of its arrow a municipality that the one before it had on the right.
spec fn leads(events: [Event], period: Period, by_transfers: Bool, a: Id, b: Id) -> Bool {
  last = events.last() else return a == b
  earlier = events[..events.size - 1]
  leads(earlier, period, by_transfers, a, b)
    or (counts(last, period, by_transfers)
      and last.to.has(b)
      and any giver in last.from { leads(earlier, period, by_transfers, a, giver) })
}

// The municipalities that the land may have reached so far, and those of them that it reached
// without any transfer. One that has ended can stay, since it takes part in nothing more.
pub data Holders { reached: Set<Id> = Set(), direct: Set<Id> = Set() }

pub fn Holders.add_village(edit self, id: Id) {
  _ = @reached.add(id)
  _ = @direct.add(id)
}

// Passes the land on, if one on the near side of the arrow may hold it, and returns whether it did.
// A founding has only one side, and is never followed.
pub fn Holders.follow(edit self, event: Event, direction: Direction) -> Bool {
  near = if direction is :forward { event.from[..] } else { event.to[..] }
  far = if direction is :forward { event.to[..] } else { event.from[..] }
  if far.is_empty() or not near.any(id => @reached.has(id)) { return false }

  if event.entry.kind is not :transfer and near.any(id => @direct.has(id)) { @direct.extend(far) }
  @reached.extend(far)
  true
}

// `followed` has positions in `History.events`, in order.
pub data Trace { period: Period, holders: Holders, followed: List<Size> }

// Follows the village from its own day to the period's later date, or back to its earlier one.
pub fn Village.follow(self, history: History, period: Period, direction: Direction) -> Trace {
  match direction {
    :forward => forward(history.events, @id, Period { ..period, earlier: @day })
    :back => back(history.events, @id, Period { ..period, later: @day })
  }
}

fn forward(events: [Event], village: Id, period: Period) -> Trace {
  // It reaches every municipality that the changes could have carried the land to, and no other.
  claim every id: Id {
    result.holders.reached.has(id) == leads(events, period, true, village, id)
      and result.holders.direct.has(id) == leads(events, period, false, village, id)
  }

  var holders = Holders {}, followed = List<Size>()
  holders.add_village(village)
  for at, event in events {
    invariant every id in holders.direct { holders.reached.has(id) }
    invariant every id: Id {
      holders.reached.has(id) == leads(events[..at], period, true, village, id)
        and holders.direct.has(id) == leads(events[..at], period, false, village, id)
    }

    if period.has(event.date()) and holders.follow(event, :forward) { followed.push(at) }
  }

  Trace { period, holders, followed }
}

fn back(events: [Event], village: Id, period: Period) -> Trace {
  // It reaches every municipality that the changes could have carried the land from, and no other.
  claim every id: Id {
    result.holders.reached.has(id) == leads(events, period, true, id, village)
      and result.holders.direct.has(id) == leads(events, period, false, id, village)
  }

  var holders = Holders {}, followed = List<Size>()
  holders.add_village(village)
  for at, event in reverse events {
    invariant every id in holders.direct { holders.reached.has(id) }
    invariant every id: Id {
      holders.reached.has(id) == leads(events[at..], period, true, id, village)
        and holders.direct.has(id) == leads(events[at..], period, false, id, village)
    }

    proof first_link(events[at..], period)
    if period.has(event.date()) and holders.follow(event, :back) { followed.push(at) }
  }

  Trace { period, holders, followed: followed.reversed() }
}

// A chain can be taken apart from its start as well as from its end.
proof fn first_link(events: [Event], period: Period) {
  require not events.is_empty()
  claim every by_transfers: Bool {
    every a: Id {
      every b: Id {
        leads(events, period, by_transfers, a, b)
          == (leads(events[1..], period, by_transfers, a, b)
            or (counts(events[0], period, by_transfers)
              and events[0].from.has(a)
              and any taker in events[0].to { leads(events[1..], period, by_transfers, taker, b) }))
      }
    }
  }

  if events.size > 1 { first_link(events[..events.size - 1], period) }
}

// Between the same two dates, A's trace reaches B exactly when B's trace back reaches A, and they
// agree on whether that takes a transfer.
pub proof fn traces_mirror(history: History, period: Period, a: Id, b: Id) {
  claim if Village { id: a, day: period.earlier }.follow(history, period, :forward) returns ahead {
    if Village { id: b, day: period.later }.follow(history, period, :back) returns behind {
      ahead.direct().has(b) == behind.direct().has(a)
        and ahead.through_transfers().has(b) == behind.through_transfers().has(a)
    }
  }
}

// Those reached without any transfer.
pub fn Trace.direct(self) -> List<Id> {
  claim every id: Id { result.has(id) == @holders.direct.has(id) }

  @holders.direct.keys()
}

pub fn Trace.through_transfers(self) -> List<Id> {
  claim every id: Id {
    result.has(id) == (@holders.reached.has(id) and not @holders.direct.has(id))
  }

  @holders.reached.keys().filter(id => not @holders.direct.has(id))
}

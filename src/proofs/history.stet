// The terms and lemmas that the replay's steps are proved with.
part of history

// The living municipality that `bearers` gives for this key.
spec fn History.holder(self, key: Str) -> Id? {
  id = @bearers.get(key) else return none
  municipality = @municipalities[id]
  if municipality.ended is none and name_key(municipality.last_name()) == key { id } else { none }
}

// Whether `bearers` agrees with the events. It doesn't partway through `apply`, so this can't be a
// claim of the type.
spec fn History.has_true_index(self) -> Bool {
  every key: Text { @holder(key) == bearer(@events, key) }
}

spec fn History.are_holders(self, names: [Text], ids: [Id]) -> Bool {
  ids.size == names.size and every at, name in names { @holder(name_key(name)) == ids[at] }
}

// Whether the name is free, or belongs to one of the parties.
spec fn History.may_take(self, name: Str, parties: [Id]) -> Bool {
  if @holder(name_key(name)) is some(id) { parties.has(id) } else { true }
}

// The same for several names, of which a free one can only be taken once.
spec fn History.may_take_all(self, names: [Text], parties: [Id]) -> Bool {
  every at, name in names {
    key = name_key(name)
    if @holder(key) is some(id) { parties.has(id) } else { not is_among(key, names[..at]) }
  }
}

// Whether the names of those that end in this event are free, and every other means what it did.
spec fn History.has_freed_names(self, before: History, event: Event) -> Bool {
  opaque
  every key: Text {
    @holder(key)
      == if before.holder(key) is some(id) and not ends(event, id) { some(id) } else { none }
  }
}

spec fn ends(event: Event, id: Id) -> Bool {
  event.entry.kind is not :transfer and event.from.has(id) and not event.to.has(id)
}

// Whether `ids` now have these names, each as a party that had it or as a new municipality, and
// every other name means what it did.
spec fn History.has_successors(
  self,
  before: History,
  names: [Text],
  parties: [Id],
  ids: [Id],
) -> Bool {
  ids.size == names.size
    and @municipalities.size >= before.municipalities.size
    and (every at, name in names { @holder(name_key(name)) == ids[at] })
    and (every at, name in names {
      if before.holder(name_key(name)) is some(party) {
        ids[at] == party and parties.has(party)
      } else {
        ids[at] >= before.municipalities.size and not ids[..at].has(ids[at])
      }
    })
    and every key: Text { is_among(key, names) or @holder(key) == before.holder(key) }
}

// An event first gives the names after its arrow, which leads to `named`, and then ends its other
// parties.
proof fn index_stays_true(before: History, named: History, event: Event, after: History) {
  spec entry = event.entry

  require before.has_true_index(), before.are_holders(entry.from, event.from)
  require named.are_holders(entry.to, event.to)
  require every key: Text {
    named.holder(key) == before.holder(key)
      or (entry.kind is not :transfer and is_among(key, entry.to))
      or (entry.kind is :renaming and is_among(key, entry.from) and named.holder(key) is none)
  }

  require after.events == before.events + [event], after.has_freed_names(named, event)

  claim after.has_true_index()

  prove after.are_holders(entry.to, event.to)
  prove every key: Text {
    if named.holder(key) is some(id) { event.to.has(id) == is_among(key, entry.to) }
  }

  prove every key: Text {
    if before.holder(key) is some(id) { event.from.has(id) == is_among(key, entry.from) }
  }

  prove after.events[..after.events.size - 1] == before.events
  prove every key: Text { after.holder(key) == bearer(after.events, key) } by {
    unfold bearer(after.events, key)
    cases entry.kind is :transfer, is_among(key, entry.to), is_among(key, entry.from)
  }
}

proof fn parties_stay_named(before: History, event: Event, after: History) {
  require before.has_named_parties(), has_named_parties(event, before.events)
  require after.events == before.events + [event]
  claim after.has_named_parties()
}

proof fn held_names_are_in_use(history: History) {
  require history.has_true_index(), history.has_named_parties()
  claim every key: Text {
    is_in_use(history.entries(), key) == (history.holder(key) is not none)
  } by {
    borne_name_is_in_use(history.events, key)
  }
}

proof fn borne_name_is_in_use(events: [Event], key: Str) {
  require every event in events { event.to.size == event.entry.to.size }
  claim is_in_use(events.map(event => event.entry), key) == (bearer(events, key) is not none)

  if not events.is_empty() {
    earlier = events[..events.size - 1]
    borne_name_is_in_use(earlier, key)
  }
}

// Whether all that has happened to the municipalities is dated `today`.
spec fn keeps_past(before: [Municipality], after: [Municipality], today: Date) -> Bool {
  opaque
  before.size <= after.size and every id, now in after {
    if id < before.size { now.continues(before[id], today) } else { now.founded == today }
  }
}

spec fn Municipality.continues(self, was: Municipality, today: Date) -> Bool {
  @founded == was.founded
    and (@ended == was.ended or (was.ended is none and @ended == today))
    and was.names.size <= @names.size
    and every at, name in @names {
      if at < was.names.size { name == was.names[at] } else { name.since == today }
    }
}

proof fn past_is_kept_twice(
  first: [Municipality],
  second: [Municipality],
  third: [Municipality],
  today: Date,
) {
  require first == second or keeps_past(first, second, today), keeps_past(second, third, today)
  claim keeps_past(first, third, today)
}

// An event changes nothing before its date, and from then on the index has the whole truth.
proof fn dates_stay_true(before: History, event: Event, after: History) {
  require every date: Date { before.is_true_on(date) }
  require after.has_true_index(), after.events == before.events + [event]
  require event.entry.date == after.latest
  require keeps_past(before.municipalities, after.municipalities, after.latest)
  claim every date: Date { after.is_true_on(date) } by {
    if date < after.latest {
      past_stays_true(before, event, after, date)
    } else {
      present_is_true(after, date)
    }
  }
}

proof fn present_is_true(history: History, date: Date) {
  require history.has_true_index(), history.latest <= date
  claim history.is_true_on(date)
}

proof fn past_stays_true(before: History, added: Event, after: History, date: Date) {
  require before.is_true_on(date), after.events == before.events + [added], date < added.entry.date
  require added.entry.date == after.latest
  require keeps_past(before.municipalities, after.municipalities, after.latest)
  claim after.is_true_on(date)

  so_far = before.events.filter(event => event.entry.date <= date)
  prove every key: Text {
    if bearer(so_far, key) is some(id) { id < before.municipalities.size }
  } by {
    bearer_is_below(so_far, key, before.municipalities.size)
  }

  prove every id, was in before.municipalities {
    every key: Text {
      after.municipalities[id].is_called(key, date) == was.is_called(key, date)
    }
  } by {
    // All that the event did to it is dated after `date`.
    keeps_its_past(was, after.municipalities[id], after.latest, date)
  }
}

proof fn bearer_is_below(events: [Event], key: Str, count: Int) {
  require every event in events {
    every id in event.to { id < count }
  }

  claim if bearer(events, key) is some(id) { id < count }

  if not events.is_empty() { bearer_is_below(events[..events.size - 1], key, count) }
}

proof fn keeps_its_past(was: Municipality, now: Municipality, today: Date, date: Date) {
  require now.continues(was, today), date < today
  require are_in_order(now.names, today), not was.names.is_empty()
  claim every key: Text { now.is_called(key, date) == was.is_called(key, date) }
}

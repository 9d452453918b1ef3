// The terms and lemmas that the replay's steps are proved with.
part of history

// The living municipality that `bearers` gives for this key.
spec fn History.holder(self, key: Str) -> Id? {
  id = @bearers.get(key) else return none
  municipality = @municipalities[id]
  if municipality.ended is none and name_key(municipality.last_name()) == key { id } else { none }
}

// Whether `bearers` agrees with the events. It doesn't partway through `apply`, so this can't be a
// claim of the type.
spec fn History.has_true_index(self) -> Bool {
  every key: Text { @holder(key) == bearer(@events, key) }
}

// Whether the name is free, or belongs to one of the parties.
spec fn History.may_take(self, name: Str, parties: [Id]) -> Bool {
  if @holder(name_key(name)) is some(id) { parties.has(id) } else { true }
}

// The same for several names, of which a free one can only be taken once.
spec fn History.may_take_all(self, names: [Text], parties: [Id]) -> Bool {
  every at, name in names {
    key = name_key(name)
    if @holder(key) is some(id) { parties.has(id) } else { not is_among(key, names[..at]) }
  }
}

spec fn ends(event: Event, id: Id) -> Bool {
  event.entry.kind is not :transfer and event.from.has(id) and not event.to.has(id)
}

// Whether `ids` now have these names, each as a party that had it or as a new municipality, and
// every other name means what it did.
spec fn History.has_successors(
  self,
  before: History,
  names: [Text],
  parties: [Id],
  ids: [Id],
) -> Bool {
  ids.size == names.size
    and @municipalities.size >= before.municipalities.size
    and (every at, name in names { @holder(name_key(name)) == ids[at] })
    and (every at, name in names {
      if before.holder(name_key(name)) is some(party) {
        ids[at] == party and parties.has(party)
      } else {
        ids[at] >= before.municipalities.size and not ids[..at].has(ids[at])
      }
    })
    and every key: Text { is_among(key, names) or @holder(key) == before.holder(key) }
}

// The index stays true if an event gives the names after its arrow, frees those that are only
// before it, and touches no others.
proof fn index_stays_true(before: History, event: Event, after: History) {
  spec entry = event.entry

  require before.has_true_index(), after.events == before.events + [event]
  require event.to.size == entry.to.size
  require every at, name in entry.to { after.holder(name_key(name)) == event.to[at] }
  require every name in entry.from {
    entry.kind is :transfer
      or is_among(name_key(name), entry.to)
      or after.holder(name_key(name)) is none
  }

  require every key: Text {
    if entry.kind is :transfer or not (is_among(key, entry.from) or is_among(key, entry.to)) {
      after.holder(key) == before.holder(key)
    }
  }

  claim after.has_true_index()

  prove after.events[..after.events.size - 1] == before.events
  prove every key: Text { after.holder(key) == bearer(after.events, key) } by {
    unfold bearer(after.events, key)
    cases entry.kind is :transfer, is_among(key, entry.to)
  }
}

proof fn held_names_are_in_use(history: History) {
  require history.has_true_index(), history.has_named_parties()
  claim every key: Text {
    is_in_use(history.entries(), key) == (history.holder(key) is not none)
  } by {
    borne_name_is_in_use(history.events, key)
  }
}

proof fn borne_name_is_in_use(events: [Event], key: Str) {
  require every event in events { event.to.size == event.entry.to.size }
  claim is_in_use(events.map(event => event.entry), key) == (bearer(events, key) is not none)

  if not events.is_empty() {
    earlier = events[..events.size - 1]
    prove events.map(event => event.entry)[..earlier.size] == earlier.map(event => event.entry)
    borne_name_is_in_use(earlier, key)
  }
}

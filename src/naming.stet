// Says which municipality a name means at each point of a history, for history.stet's claims. It
// works that out from the events alone, and so doesn't rely on the index that the replay keeps.
import ./history { Event, Id }
import ./register { Entry }
import ./spelling { name_key }

pub spec fn is_among(key: Str, names: [Text]) -> Bool {
  any name in names { name_key(name) == key }
}

// Whether any municipality's name has this key after these entries.
pub spec fn is_in_use(entries: [Entry], key: Str) -> Bool {
  last = entries.last() else return false
  if last.kind is not :transfer {
    if is_among(key, last.to) { return true }
    if is_among(key, last.from) { return false }
  }

  is_in_use(entries[..entries.size - 1], key)
}

// An entry is possible if its parties exist, and each name that it gives is a party's or is free.
pub spec fn is_possible(entry: Entry, earlier: [Entry]) -> Bool {
  (every name in entry.from { is_in_use(earlier, name_key(name)) }) and every at, name in entry.to {
    key = name_key(name)
    if entry.kind is :transfer {
      is_in_use(earlier, key)
    } else {
      is_among(key, entry.from) or not (is_in_use(earlier, key) or is_among(key, entry.to[..at]))
    }
  }
}

pub spec fn are_possible(entries: [Entry]) -> Bool {
  every at, entry in entries { is_possible(entry, entries[..at]) }
}

// The municipality, if any, whose name has this key after these events. A name after an event's
// arrow goes to the party in that position, and one that's only before the arrow is given up.
pub spec fn bearer(events: [Event], key: Str) -> Id? {
  last = events.last() else return none
  if last.entry.kind is not :transfer {
    if last.entry.to.find_where(name => name_key(name) == key) is some(at) {
      return last.to.get(at)
    }

    if is_among(key, last.entry.from) { return none }
  }

  bearer(events[..events.size - 1], key)
}

spec fn are_bearers(events: [Event], names: [Text], ids: [Id]) -> Bool {
  ids.size == names.size and every at, name in names { bearer(events, name_key(name)) == ids[at] }
}

// Whether the event's parties are those that its entry names, after the `earlier` events.
pub spec fn has_named_parties(event: Event, earlier: [Event]) -> Bool {
  are_bearers(earlier, event.entry.from, event.from) and match event.entry.kind {
    :transfer => are_bearers(earlier, event.entry.to, event.to)
    :renaming => event.to == event.from
    :founding | :merger | :division => has_named_results(event, earlier)
  }
}

// A result that has a party's name is that party, and any other is a new municipality.
spec fn has_named_results(event: Event, earlier: [Event]) -> Bool {
  event.to.size == event.entry.to.size and every at, name in event.entry.to {
    if bearer(earlier, name_key(name)) is some(party) {
      event.to[at] == party and event.from.has(party)
    } else {
      not event.to[..at].has(event.to[at])
        and every other in earlier { not other.to.has(event.to[at]) }
    }
  }
}

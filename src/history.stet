// Replays a register's entries in order of date, and refuses any that couldn't have happened.
part proofs/history

import time { Date }
import ./naming { are_possible, bearer, has_named_parties, is_among, is_in_use, is_possible }
import ./register { Entry }
import ./spelling { listing_key, name_key }

// A municipality's position in `History.municipalities`.
pub type Id = Size

pub data Name { since: Date, text: Text }

// A municipality stays the same one when it's renamed, absorbs another or gives up land.
pub data Municipality {
  founded: Date,
  ended: Date?,
  names: List<Name>,
  // Whether it entered the register by `found`, and so with land that no other had.
  is_original: Bool,
  // The note of the entry that founded it.
  note: Text,
}

// An entry whose names have been looked up. Land passes from each of `from` to each of `to`, and a
// municipality that carries on through a merger, a division or a renaming is in both.
pub data Event { entry: Entry, from: List<Id>, to: List<Id> }

pub type History {
  pub readonly municipalities: List<Municipality> = [],
  pub readonly events: List<Event> = [],
  // The date of the last event.
  pub readonly latest: Date,
  // For each name's key, the last municipality that had it, which may have ended or been renamed.
  bearers: Map<Text, Id> = Map(),
}
  // No event involves a municipality before its founding or after its end.
  claim every event in @events {
    are_within_span(@municipalities, event.from, event.entry.date)
      and are_within_span(@municipalities, event.to, event.entry.date)
  }
  claim every event in @events { event.entry.date <= @latest }
  claim every municipality in @municipalities { municipality.founded <= @latest }
  claim every municipality in @municipalities {
    if municipality.ended is some(ended) { ended <= @latest }
  }
  claim every municipality in @municipalities { are_in_order(municipality.names, @latest) }
  claim every _, id in @bearers { id < @municipalities.size }

  // Each living municipality can be found by its name, so no two have the same one.
  claim every id, municipality in @municipalities {
    if municipality.ended is none { @bearers.get(name_key(municipality.last_name())) == id }
  }

pub spec fn are_within_span(municipalities: [Municipality], ids: [Id], date: Date) -> Bool {
  every id in ids {
    id < municipalities.size
      and municipalities[id].founded <= date
      and (if municipalities[id].ended is some(ended) { date <= ended })
  }
}

spec fn are_in_order(names: [Name], latest: Date) -> Bool {
  not names.is_empty() and every at, name in names {
    name.since <= latest and every earlier in 0..at { names[earlier].since <= name.since }
  }
}

pub type Reason = unknown | not_yet(first_used: Entry) | ended(Date) | renamed(Text) | taken

pub data Refusal { line: Int, name: Text, reason: Reason }

pub fn Refusal.message(self) -> Text {
  match @reason {
    :unknown => "no municipality is called {@name}"
    :not_yet(entry) => "there's no {@name} until {entry.date}, on line {entry.line}"
    :ended(date) => "{@name} ended on {date}"
    :renamed(name) => "{@name} was renamed, and is {name} by then"
    :taken => "another municipality is already called {@name}"
  }
}

// A change takes effect at the start of its day.
pub fn Municipality.exists_on(self, date: Date) -> Bool {
  @founded <= date and not (@ended is some(ended) and ended <= date)
}

// Before its founding, a municipality goes by its first name.
pub fn Municipality.name_on(self, date: Date) -> Str {
  @names[max(@names.partition_point(name => name.since <= date) - 1, 0)].text
}

fn Municipality.last_name(self) -> Str { @names[@names.size - 1].text }

pub fn Event.date(self) -> Date { @entry.date }

// The municipalities that end in this event.
pub fn Event.ending(self) -> List<Id> {
  if @entry.kind is :transfer { [] } else { @from.filter(id => not @to.has(id)) }
}

pub spec fn History.entries(self) -> [Entry] { @events.map(event => event.entry) }

// The date of the first event.
pub fn History.earliest(self) -> Date { @events[0].date() }

// The names, in order, of those of `ids` that exist on this date.
pub fn History.names_on(self, ids: [Id], date: Date) -> List<Text> {
  var names = List<Text>()
  for id in ids {
    municipality = @municipalities[id]
    if municipality.exists_on(date) { names.push(municipality.name_on(date)) }
  }

  names.sort_by(name => listing_key(name))
  names
}

pub fn by_date(entries: [Entry]) -> List<Entry> {
  claim is_permutation(result, entries) and result.sorted((a, b) => a.date < b.date)

  // The entries of one day stay in the order in which they're written.
  claim keeps_ties(result, entries, (a, b) => a.date < b.date)

  entries.sorted_by(entry => entry.date)
}

pub fn replay(entries: [Entry]) -> History {
  require not entries.is_empty()

  // The register is accepted if each entry is possible after those before it, and is otherwise
  // refused.
  claim succeeds == are_possible(by_date(entries))

  // Each entry becomes exactly one event.
  claim if succeeds { result.entries() == by_date(entries) }

  // Each event's parties are the municipalities that had its entry's names at that moment.
  claim if succeeds { result.has_named_parties() }

  // On any date, a municipality exists if the events so far have left it a name, and has that name.
  claim if succeeds {
    every date: Date { result.is_true_on(date) }
  }

  in_order = by_date(entries)
  var history = History { latest: in_order[0].date }
  for at, entry in in_order {
    invariant history.entries() == in_order[..at] and are_possible(in_order[..at])
    invariant history.has_true_index() and history.has_named_parties()
    invariant every date: Date { history.is_true_on(date) }

    history.apply(entry) catch refusal { fail with_hindsight(refusal, in_order[at + 1..]) }
  }

  history
}

// A name that's unknown may only be too early, which is more useful to say.
fn with_hindsight(refusal: Refusal, later: [Entry]) -> Refusal {
  if refusal.reason is not :unknown { return refusal }
  key = name_key(refusal.name)
  first_used = later.first_where(entry => gives_name(entry, key)) else return refusal
  Refusal { ..refusal, reason: :not_yet(first_used) }
}

fn gives_name(entry: Entry, key: Str) -> Bool {
  entry.kind is not :transfer
    and entry.to.any(name => name_key(name) == key)
    and not entry.from.any(name => name_key(name) == key)
}

pub spec fn History.has_named_parties(self) -> Bool {
  opaque
  every at, event in @events { has_named_parties(event, @events[..at]) }
}

pub spec fn History.is_true_on(self, date: Date) -> Bool {
  opaque
  so_far = @events.filter(event => event.entry.date <= date)
  every id, municipality in @municipalities {
    every key: Text {
      municipality.is_called(key, date) == (bearer(so_far, key) == id)
    }
  }
}

spec fn Municipality.is_called(self, key: Str, date: Date) -> Bool {
  opaque
  @exists_on(date) and name_key(@name_on(date)) == key
}

// Returns the municipality that has this name now, or why there's none.
fn History.look_up(self, name: Str) -> Lookup {
  claim if result is :found(id) {
    id < @municipalities.size and @municipalities[id].ended is none
  }

  claim @holder(name_key(name)) == if result is :found(id) { some(id) } else { none }

  key = name_key(name)
  id = @bearers.get(key) else return :missing(:unknown)
  municipality = @municipalities[id]
  if municipality.ended is some(date) { return :missing(:ended(date)) }
  current = municipality.last_name()
  if name_key(current) == key { :found(id) } else { :missing(:renamed(current)) }
}

type Lookup = found(Id) | missing(Reason)

fn History.find_all(self, line: Int, names: [Text]) -> List<Id> {
  claim succeeds == every name in names { @holder(name_key(name)) is not none }
  claim if succeeds {
    result.size == names.size and are_living(@municipalities, result)
  }

  claim if succeeds {
    every at, name in names { @holder(name_key(name)) == result[at] }
  }

  var ids = List<Id>()
  for name in names {
    match @look_up(name) {
      :found(id) => ids.push(id)
      :missing(reason) => fail Refusal { line, name, reason }
    }
  }

  ids
}

spec fn are_living(municipalities: [Municipality], ids: [Id]) -> Bool {
  every id in ids {
    id < municipalities.size and municipalities[id].ended is none
  }
}

fn History.apply(edit self, entry: Entry) {
  require @latest <= entry.date
  proved require @has_true_index() and @has_named_parties()
  proved require every date: Date { @is_true_on(date) }
  claim if succeeds {
    every date: Date { @is_true_on(date) }
  }

  claim succeeds == is_possible(entry, (old self).entries())
  claim if succeeds { @entries() == (old self).entries() + [entry] }
  claim if succeeds { @has_true_index() and @has_named_parties() }

  proof held_names_are_in_use(self)
  from = @find_all(entry.line, entry.from)
  @latest = entry.date
  prove every key: Text { @holder(key) == (old self).holder(key) }
  prove every key: Text {
    is_among(key, entry.from) == (@holder(key) is some(id) and from.has(id))
  }

  to = match entry.kind {
    :transfer => @find_all(entry.line, entry.to)
    :renaming => @rename(entry, from[0])
    :founding | :merger | :division => @successors(entry, from)
  }

  spec named = self
  spec event = Event { entry, from, to }
  prove has_named_parties(event, old @events)
  @record(Event { entry, from, to })
  proof {
    index_stays_true(old self, named, event, self)

    // The new event has the right parties, and the earlier ones keep theirs.
    parties_stay_named(old self, event, self)

    // Neither giving the names nor ending the parties changed anything before today.
    past_is_kept_twice(old @municipalities, named.municipalities, @municipalities, @latest)
    dates_stay_true(old self, event, self)
  }
}

// Returns which of `parties` has this name, if any. Nobody else may have it.
fn History.party_called(self, line: Int, name: Str, parties: [Id]) -> Id? {
  claim succeeds == @may_take(name, parties)
  claim if succeeds and result is some(id) { parties.has(id) }
  claim if succeeds { result == @holder(name_key(name)) }

  :found(id) = @look_up(name) else return none
  if not parties.has(id) { fail Refusal { line, name, reason: :taken } }
  id
}

fn History.rename(edit self, entry: Entry, id: Id) -> List<Id> {
  proved require entry.date == @latest
  proved require entry.kind is :renaming and @holder(name_key(entry.from[0])) == id
  claim @latest == old @latest and @events == old @events
  claim succeeds == (old self).may_take(entry.to[0], [id])
  claim keeps_past(old @municipalities, @municipalities, @latest)
  claim if succeeds { result == [id] and are_living(@municipalities, result) }
  claim if succeeds {
    every key: Text {
      @holder(key)
        == if key == name_key(entry.to[0]) {
          some(id)
        } else if key == name_key(entry.from[0]) {
          none
        } else {
          (old self).holder(key)
        }
    }
  }

  name = entry.to[0]
  _ = @party_called(entry.line, name, [id])
  @municipalities[id].names.push(Name { since: entry.date, text: name })
  @bearers[name_key(name)] = id
  [id]
}

// A party that's named after the arrow too carries on, and any other name there is founded.
fn History.successors(edit self, entry: Entry, parties: [Id]) -> List<Id> {
  proved require are_living(@municipalities, parties)
  claim @latest == old @latest
  claim are_living(@municipalities, parties)
  claim if succeeds { are_living(@municipalities, result) }
  claim succeeds == (old self).may_take_all(entry.to, parties)
  claim keeps_past(old @municipalities, @municipalities, @latest)
  claim if succeeds { @has_successors(old self, entry.to, parties, result) }

  var ids = List<Id>()
  for at, name in entry.to {
    invariant are_living(@municipalities, parties) and are_living(@municipalities, ids)
    invariant @has_successors(old self, entry.to[..at], parties, ids)
    invariant keeps_past(old @municipalities, @municipalities, @latest)

    // Each name so far was free or a party's, or the entry would have been refused.
    invariant (old self).may_take_all(entry.to[..at], parties)

    ids.push(@party_called(entry.line, name, parties) else @found(name, entry))
  }

  ids
}

fn History.found(edit self, name: Str, entry: Entry) -> Id {
  proved require @holder(name_key(name)) is none
  claim every key: Text {
    @holder(key) == if key == name_key(name) { some(result) } else { (old self).holder(key) }
  }

  id = @municipalities.size
  names: List<Name> = [Name { since: @latest, text: name }]
  is_original = entry.kind is :founding
  @municipalities.push(Municipality {
    founded: @latest,
    ended: none,
    names,
    is_original,
    note: entry.note,
  })

  @bearers[name_key(name)] = id
  id
}

fn History.record(edit self, take event: Event) {
  // Even on the day of its end, a municipality that has ended takes part in nothing more.
  proved require are_living(@municipalities, event.from) and are_living(@municipalities, event.to)
  proved require event.entry.date == @latest
  claim @events == old @events + [event]
  claim keeps_past(old @municipalities, @municipalities, @latest)
  claim @has_freed_names(old self, event)

  ending = event.ending()
  @events.push(event)
  for at, id in ending {
    invariant every other, was in old @municipalities {
      @municipalities[other]
        == if ending[..at].has(other) { Municipality { ..was, ended: @latest } } else { was }
    }

    @municipalities[id].ended = @latest
  }
}

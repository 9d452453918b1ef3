import random
import ./model
import ./samples { Change, EventCount, Slip }

fn replayed(text: Str) -> History { replay(register.parse(text).entries) }

// Describes each municipality by its names and its years.
fn spans(text: Str) -> List<Text> {
  replayed(text).municipalities.map(municipality => {
    names = municipality.names.map(name => name.text).join("/")
    end = municipality.ended.map(date => "{date.year}") else ""
    "{names} {municipality.founded.year}-{end}"
  })
}

fn refusal_of(text: Str) -> Text {
  entries = register.parse(text).entries
  _ = replay(entries) catch refusal { return "{refusal.line}: {refusal.message()}" }
  "accepted"
}

fn day(text: Str) -> Date { Date.parse(text) else panic("that's a date") }

const start = "1850-01-01 found A + B + C\n"

test "a merger ends its partners, apart from one that keeps its name" {
  expect spans("{start}1900-01-01 merge A + B -> D")
    == ["A 1850-1900", "B 1850-1900", "C 1850-", "D 1900-"]
  expect spans("{start}1900-01-01 merge A + B -> b") == ["A 1850-1900", "B 1850-", "C 1850-"]
}

test "a division ends the whole, unless a part keeps its name" {
  expect spans("{start}1900-01-01 divide A -> D + E")
    == ["A 1850-1900", "B 1850-", "C 1850-", "D 1900-", "E 1900-"]
  expect spans("{start}1900-01-01 divide A -> D + A")
    == ["A 1850-", "B 1850-", "C 1850-", "D 1900-"]
}

test "renamings and transfers end nobody" {
  expect spans(
    "{start}1900-01-01 rename A -> D\n1910-01-01 transfer D -> B\n1920-01-01 rename D -> d"
  ) == ["A/D/d 1850-", "B 1850-", "C 1850-"]
}

test "a name that's free again can go to another municipality" {
  expect spans("{start}1900-01-01 merge A + B -> B\n1910-01-01 divide C -> A + C")
    == ["A 1850-1900", "B 1850-", "C 1850-", "A 1910-"]
}

test "entries are replayed by date, and within a day as they're written" {
  expect spans("1900-01-01 rename A -> D\n1900-01-01 rename B -> A\n{start}")
    == ["A/D 1850-", "B/A 1850-", "C 1850-"]
  expect refusal_of("1900-01-01 rename B -> A\n1900-01-01 rename A -> D\n{start}")
    == "1: another municipality is already called A"
}

test "an event after a municipality's end is refused, even on the same day" {
  date = each("1900-01-01", "9999-12-31")
  change = each(
    "merge A + C -> E",
    "divide A -> E + F",
    "rename A -> E",
    "transfer A -> C",
    "transfer C -> A",
  )
  expect refusal_of("{start}1900-01-01 merge A + B -> D\n{date} {change}")
    == "3: A ended on 1900-01-01"
}

test "an event before a municipality's founding is refused" {
  expect refusal_of("{start}1849-12-31 rename A -> D")
    == "2: there's no A until 1850-01-01, on line 1"
  expect refusal_of("{start}1900-01-01 transfer C -> D\n1900-01-01 merge A + B -> D")
    == "2: there's no D until 1900-01-01, on line 3"
}

test "a name that's unknown, given up or taken is refused" {
  expect refusal_of("{start}1900-01-01 transfer A -> X\n1901-01-01 transfer A -> X")
    == "2: no municipality is called X"
  expect refusal_of("{start}1900-01-01 rename A -> D\n1901-01-01 transfer A -> B")
    == "3: A was renamed, and is D by then"

  change = each("found C", "merge A + B -> C", "divide A -> A + C", "rename A -> C")
  expect refusal_of("{start}1900-01-01 {change}") == "2: another municipality is already called C"
}

test "a change takes effect at the start of its day" {
  a = replayed("{start}1880-01-01 rename A -> D\n1900-01-01 merge D + B -> B").municipalities[0]
  expect not a.exists_on(day("1849-12-31")) and a.exists_on(day("1850-01-01"))
  expect a.exists_on(day("1899-12-31")) and not a.exists_on(day("1900-01-01"))
  expect a.name_on(day("1879-12-31")) == "A" and a.name_on(day("1880-01-01")) == "D"
}

fn expect_as_modeled(changes: [Change]) {
  text = samples.text(changes)
  canton = model.replay(changes) catch impossible {
    entries = register.parse(text).entries
    _ = replay(entries) catch refusal {
      expect (refusal.line, refusal.name) == (impossible.line, impossible.name)
      return
    }

    panic("an impossible register was accepted")
  }

  past = replayed(text)
  expect past.events.map(event => (event.entry.line, event.from, event.to))
    == canton.steps.map(step => (step.line, step.from, step.to))
  expect past.municipalities == canton.places.map(place => Municipality {
    founded: place.origin.date,
    ended: place.ended,
    names: place.names.map(((since, name)) => Name { since, text: name }),
    is_original: place.origin.verb == "found",
    note: place.origin.note,
  })
}

test "replays or refuses a register as the model does" (seed: u32, count: EventCount) {
  changes = samples.untidy(seed, samples.changes(seed, count))
  expect refusal_of(samples.text(changes)) == "accepted"
  expect_as_modeled(changes)

  var rng = random.new(seed)
  for slip in Slip.all {
    expect_as_modeled(samples.with_slip(changes, slip, edit rng))
  }
}

test "the samples' slips meet every kind of refusal" {
  var outcomes = Set<Text>(), rng = random.new(1)
  for seed in 0..100 {
    changes = samples.changes(u32(seed), 12)
    for slip in Slip.all {
      _ = outcomes.add(refusal_of(samples.text(samples.with_slip(changes, slip, edit rng))))
    }
  }

  for words in ["accepted", "no municipality is", "until", "ended on", "was renamed", "already"] {
    expect outcomes.any(outcome => outcome.contains(words))
  }
}

// Ways to type a letter, with the small letter that it's made from and the accents on that.
table Letter       | typed: Str | plain: Str | accents: Str {
  hyphen           | "-"        | "-"        | ""
  a                | "a"        | "a"        | ""
  capital_a_umlaut | "Ä"        | "a"        | "\u{308}"
  c_cedilla        | "ç"        | "c"        | "\u{327}"
  capital_e        | "E"        | "e"        | ""
  e_acute          | "é"        | "e"        | "\u{301}"
  e_two_accents    | "ệ"        | "e"        | "\u{323}\u{302}"
  u                | "u"        | "u"        | ""
  u_umlaut         | "ü"        | "u"        | "\u{308}"
  u_then_umlaut    | "u\u{308}" | "u"        | "\u{308}"
  z                | "z"        | "z"        | ""
  alpha            | "α"        | "α"        | ""
  alpha_acute      | "ά"        | "α"        | "\u{301}"
}

test "names are in the order of their plain letters, and accents only break ties" (seed: u32) {
  var rng = random.new(seed), names = Map<(Text, Text), Text>()
  for _ in 0..100 {
    letters = List.filled_by(1 + rng.below(3), _ => Letter.all[rng.below(Letter.all.size)])
    plain = letters.map(letter => letter.plain).join("")
    accented = letters.map(letter => "{letter.plain}{letter.accents}").join("")
    names[(plain, accented)] = letters.map(letter => letter.typed).join("")
  }

  past = replayed("1850-01-01 found {names.values().join(" + ")}")
  expect past.names_on(List.filled_by(names.size, id => Id(id)), past.latest)
    == names.keys().sorted().map(key => names[key])
}

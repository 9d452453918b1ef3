// Makes up registers for the other tests. Nothing here calls the program.
import random { Rng }
import time { Date }

pub type EventCount = Int where 0 <= it <= 40

// A sample's changes are about within these years, and many of them share a New Year's Day.
pub type Year = Int where 1850 <= it <= 1880

// No two changes of a sample have the same note, so it tells them apart in the output.
pub data Change { date: Date, verb: Text, from: List<Text>, to: List<Text>, note: Text }

// These differ in length, so that lines need different amounts of room.
const stems = ["Au", "Wil", "Sankt Jost", "Oberdorf am Walensee"]

// Default_Ignorable_Code_Point, from Unicode's DerivedCoreProperties.txt, without U+200C, U+200D
// and the variation selectors: U+180B to U+180D, U+180F, U+FE00 to U+FE0F and U+E0100 to U+E01EF.
pub const invisible_ranges = [
  (0xad, 0xad),
  (0x34f, 0x34f),
  (0x61c, 0x61c),
  (0x115f, 0x1160),
  (0x17b4, 0x17b5),
  (0x180e, 0x180e),
  (0x200b, 0x200b),
  (0x200e, 0x200f),
  (0x202a, 0x202e),
  (0x2060, 0x206f),
  (0x3164, 0x3164),
  (0xfeff, 0xfeff),
  (0xffa0, 0xffa0),
  (0xfff0, 0xfff8),
  (0x1bca0, 0x1bca3),
  (0x1d173, 0x1d17a),
  (0xe0000, 0xe00ff),
  (0xe01f0, 0xe0fff),
]

// The first and the last character of each range.
pub fn invisibles() -> List<Text> {
  var codes = invisible_ranges.flat_map(((first, last)) => [first, last].map(code => code))
  codes.dedup()
  codes.map(code => "{Char.of(u32(code)) else panic("it's a character")}")
}

pub fn one_of(choices: [Str], edit rng: Rng) -> Text { choices[rng.below(choices.size)] }

pub fn new_year(year: Int) -> Date { Date.of(year, 1, 1) else panic("that's a year") }

pub fn days_after(date: Date, days: Int) -> Date {
  date.plus_days(days) else panic("that's a date")
}

pub fn Change.written(self) -> Text {
  arrow = if @from.is_empty() { "" } else { " -> " }
  "{@date} {@verb} {@from.join(" + ")}{arrow}{@to.join(" + ")}: {@note}"
}

pub fn text(changes: [Change]) -> Text { changes.map(change => "{change.written()}\n").join("") }

// A register that could have happened, but is untidy.
pub fn register(seed: u32, count: Int) -> Text { text(untidy(seed, changes(seed, count))) }

// Returns changes of these verbs that could have happened, in order of date. A name that has been
// given up is often used again, even on the same day.
pub fn changes(
  seed: u32,
  count: Int,
  verbs: [Str] = ["merge", "merge", "divide", "rename", "transfer", "transfer", "found"],
) -> List<Change> {
  var rng = random.new(seed), date = new_year(1850), given_up = List<Text>()
  var living = List.filled_by(2 + rng.below(2 * count + 1), n => "{stems[n % stems.size]} {n}")
  var made: List<Change> = [Change { date, verb: "found", from: [], to: living, note: "census" }]
  for step in 0..count {
    date = next_date(date, edit rng)
    rng.shuffle(edit living)
    verb = verbs[rng.below(verbs.size)]
    if living.size < 2 and (verb == "merge" or verb == "transfer") { continue }

    (from_count, to_count) = match verb {
      "found" => (0, 1 + rng.below(2))
      "merge" => (min(2 + rng.below(2), living.size), 1)
      "divide" => (1, 2 + rng.below(2))
      else => (1, 1)
    }

    from = copy living[..from_count]
    var to = List.filled_by(to_count, n => "{stems[rng.below(stems.size)]} {step}x{n}")
    if verb == "transfer" {
      to = [living[1]]
    } else {
      if rng.below(2) == 0 and given_up.pop() is some(name) { to[rng.below(to_count)] = name }
      if (verb == "merge" or verb == "divide") and rng.below(3) == 0 {
        to[rng.below(to_count)] = from[rng.below(from_count)]
      }

      given_up.extend(from.filter(name => not to.has(name)))
      living = living[from_count..] + to
    }

    made.push(Change { date, verb, from, to, note: "decree {step}" })
  }

  made
}

// Villages are divided in 1860 and 1870, and their parts are dealt out among a few mergers in 1880,
// so that many lines cross a long way. Some of the partners are only founded in 1875.
pub fn tangle(seed: u32, villages: Int) -> List<Change> {
  var rng = random.new(seed), made = List<Change>()
  var living = List.filled_by(villages, n => "{stems[rng.below(stems.size)]} {n}")
  made.push(Change { date: new_year(1850), verb: "found", from: [], to: living, note: "census" })
  for year in [1860, 1870] {
    for name in replace(edit living, []) {
      if rng.below(2) == 0 {
        living.push(name)
        continue
      }

      to = List.filled_by(2 + rng.below(2), n => "{stems[rng.below(stems.size)]} {made.size}x{n}")
      living.extend(to)
      note = "decree {made.size}"
      made.push(Change { date: new_year(year), verb: "divide", from: [name], to, note })
    }
  }

  late = List.filled_by(1 + rng.below(3), n => "Neudorf {n}")
  made.push(Change { date: new_year(1875), verb: "found", from: [], to: late, note: "charter" })
  living.extend(late)
  rng.shuffle(edit living)
  for number, from in living.chunks(2 + rng.below(living.size / 2)) {
    if from.size < 2 { continue }
    note = "vote {number}"
    made.push(Change { date: new_year(1880), verb: "merge", from, to: ["Land {number}"], note })
  }

  made
}

// Most tests compare two New Year's Days, so changes fall on, just before and just after those.
fn next_date(date: Date, edit rng: Rng) -> Date {
  match rng.below(12) {
    0..=5 => date
    6..=8 => new_year(date.year + 1)
    9 => days_after(new_year(date.year + 1), 1)
    10 => days_after(new_year(date.year + 2), -1)
    else => days_after(date, 1 + rng.below(60))
  }
}

// Two dates in order, each on or next to the day of a change, and neither before the first.
pub fn two_dates(made: [Change], edit rng: Rng) -> (Date, Date) {
  dates = List.filled_by(2, _ => {
    max(days_after(made[rng.below(made.size)].date, rng.below(3) - 1), new_year(1850))
  })

  (min(dates[0], dates[1]), max(dates[0], dates[1]))
}

// Tells the same history with the lines shuffled, though those of one day keep their order. Where a
// name only refers to a municipality, it may be in capitals.
pub fn untidy(seed: u32, tidy: [Change]) -> List<Change> {
  var rng = random.new(seed), left = copy tidy, dates = tidy.map(change => change.date)
  rng.shuffle(edit dates)
  dates.map(date => {
    next = left.find_where(change => change.date == date) else panic("each date has its change")
    respelled(left.remove(next), edit rng)
  })
}

fn respelled(take change: Change, edit rng: Rng) -> Change {
  for edit name in change.to {
    is_reference = change.verb == "transfer" or change.from.has(name)
    if is_reference and rng.below(4) == 0 { name = name.upper_ascii() }
  }

  for edit name in change.from {
    if rng.below(4) == 0 { name = name.upper_ascii() }
  }

  change
}

// The mistakes that a clerk could make in copying a line.
pub type Slip = left_out | repeated | moved | misdated | misnamed

// After the slip each line is still well formed, but the history may be impossible.
pub fn with_slip(take copied: List<Change>, slip: Slip, edit rng: Rng) -> List<Change> {
  at = rng.below(copied.size)
  other = copied[rng.below(copied.size)]
  match slip {
    :left_out => if copied.size > 1 { _ = copied.remove(at) }
    :repeated => copied.insert(at, Change { ..other, date: copied[at].date, note: "again" })
    :moved => {
      change = copied.remove(at)
      copied.insert(rng.below(copied.size + 1), change)
    }
    :misdated => copied[at].date = days_after(other.date, rng.below(3) - 1)
    :misnamed => copied[at].misname(other.to[rng.below(other.to.size)], edit rng)
  }

  copied
}

fn Change.misname(edit self, name: Str, edit rng: Rng) {
  if (@from + @to).any(party => party.equals_no_case_ascii(name)) { return }
  at = rng.below(@from.size + @to.size)
  if at < @from.size { @from[at] = name } else { @to[at - @from.size] = name }
}

// Makes up registers that could have happened, for the other tests. Nothing here calls the program.
import random
import time { Date }

pub type EventCount = Int where 0 <= it <= 40

// A sample's changes are all within these years, so that many of them share a day.
pub type Year = Int where 1850 <= it <= 1880

pub data Change { year: Int, verb: Text, from: List<Text>, to: List<Text> }

pub fn new_year(year: Int) -> Date { Date.of(year, 1, 1) else panic("that's a year") }

pub fn text(changes: [Change]) -> Text {
  changes
    .map(change => {
      arrow = if change.from.is_empty() { "" } else { " -> " }
      "{change.year}-01-01 {change.verb} {change.from.join(" + ")}{arrow}{change.to.join(" + ")}\n"
    })
    .join("")
}

// Returns changes of these verbs, in order of date. No name is ever used twice.
pub fn changes(
  seed: u32,
  count: Int,
  verbs: [Str] = ["merge", "merge", "divide", "rename", "transfer", "transfer", "found"],
) -> List<Change> {
  var rng = random.new(seed), year = 1850
  var living = List.filled_by(2 + rng.below(2 * count + 1), n => "Old{n}")
  var made: List<Change> = [Change { year, verb: "found", from: [], to: living }]
  for step in 0..count {
    year += rng.below(2)
    rng.shuffle(edit living)
    verb = verbs[rng.below(verbs.size)]
    if living.size < 2 and (verb == "merge" or verb == "transfer") { continue }

    (from_count, to_count) = match verb {
      "found" => (0, 1 + rng.below(2))
      "merge" => (min(2 + rng.below(2), living.size), 1)
      "divide" => (1, 2 + rng.below(2))
      else => (1, 1)
    }

    from = copy living[..from_count]
    var to = List.filled_by(to_count, n => "New{step}x{n}")
    if verb == "transfer" {
      to = [living[1]]
    } else {
      if (verb == "merge" or verb == "divide") and rng.below(3) == 0 { to[0] = from[0] }
      living = living[from_count..] + to
    }

    made.push(Change { year, verb, from, to })
  }

  made
}

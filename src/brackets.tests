import ./register
import ./samples { Change, EventCount, Year, new_year }

// Describes each bracket by its names on the two dates.
fn compared(text: Str, earlier: Int, later: Int) -> List<Text> {
  past = history.replay(register.parse(text).entries)
  period = Period { earlier: new_year(earlier), later: new_year(later) }
  find(past, period).members
    .map(ids => describe(past.names_on(ids, period.earlier), past.names_on(ids, period.later)))
    .sorted()
}

fn describe(earlier: [Text], later: [Text]) -> Text {
  "{earlier.sorted().join(" ")} = {later.sorted().join(" ")}"
}

const valley = """
  1850-01-01 found A + B + C + D
  1860-01-01 merge A + B -> E
  1870-01-01 divide E -> F + G
  1880-01-01 rename C -> H
  1890-01-01 transfer G -> H
  """

test "brackets grow with the period" {
  expect compared(valley, 1850, 1850) == ["A = A", "B = B", "C = C", "D = D"]
  expect compared(valley, 1850, 1860) == ["A B = E", "C = C", "D = D"]
  expect compared(valley, 1850, 1880) == ["A B = F G", "C = H", "D = D"]
  expect compared(valley, 1850, 9999) == ["A B C = F G H", "D = D"]
}

test "a change on or before the earlier date ties nothing together" {
  expect compared(valley, 1870, 1889) == ["C = H", "D = D", "F = F", "G = G"]
  expect compared(valley, 1890, 1900) == ["D = D", "F = F", "G = G", "H = H"]
}

test "land that goes back where it came from has still crossed" {
  there_and_back = "1850-01-01 found A + B\n1860-01-01 transfer A -> B\n1860-01-01 transfer B -> A"
  expect compared(there_and_back, 1850, 1860) == ["A B = A B"]
}

// The model follows the land forward. For each living name, it keeps the names on the earlier date
// that some of its land may have had. Land that's founded on later is named after its founder.
fn origins(changes: [Change], earlier: Int, later: Int) -> Map<Text, Set<Text>> {
  var held = Map<Text, Set<Text>>()
  for change in changes.filter(change => change.date <= new_year(later)) {
    var land = Set<Text>()
    for name in change.from {
      land.add_all(held.get(name) else panic("a sample only names the living"))
      if change.verb != "transfer" { _ = held.swap_remove(name) }
    }

    for name in change.to {
      if change.date <= new_year(earlier) {
        held[name] = Set.of([name])
      } else if change.verb == "found" {
        held[name] = Set.of(["land of {name}, by {change.note}"])
      } else {
        held.get_or_insert(name, Set()).add_all(land)
      }
    }
  }

  held
}

fn modeled(changes: [Change], earlier: Int, later: Int) -> List<Text> {
  var territories = List<(Set<Text>, List<Text>)>()
  for name, origin in origins(changes, earlier, later) {
    var land = copy origin, names: List<Text> = [name]
    for (other_land, other_names) in territories {
      if other_land.has_any(origin) {
        land.add_all(other_land)
        names.extend(other_names)
      }
    }

    territories.retain(((other_land, _)) => not other_land.has_any(origin))
    territories.push((land, names))
  }

  territories
    .map(
      ((land, names)) => describe(
        land.keys().filter(name => not name.starts_with("land of")),
        names,
      )
    )
    .sorted()
}

test "agrees with a model that follows the land" (seed: u32, count: EventCount, a: Year, b: Year) {
  changes = samples.changes(seed, count)
  expect compared(samples.text(samples.untidy(seed, changes)), min(a, b), max(a, b))
    == modeled(changes, min(a, b), max(a, b))
}

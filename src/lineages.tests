import ./register
import ./samples { EventCount }

fn separated(text: Str) -> List<Lineage> { separate(history.replay(register.parse(text).entries)) }

test "only land relates municipalities, and not a shared founding or name" {
  found = separated("""
    1850-01-01 found A + B + C + D + E
    1860-01-01 merge A + C -> F
    1870-01-01 transfer F -> E
    1880-01-01 rename B -> A
    """)
  expect found.map(lineage => lineage.municipalities.map(one => one.names[0].text).join(" "))
    == ["A C E F", "B", "D"]
  expect found.map(lineage => lineage.events.size) == [2, 1, 0]
  expect found.map(lineage => lineage.has_name("a")) == [true, true, false]
}

test "each municipality and each change is in one lineage" (seed: u32, count: EventCount) {
  past = history.replay(register.parse(samples.register(seed, count)).entries)
  found = separate(past)
  expect found.flat_map(lineage => lineage.ids).sorted()
    == List.filled_by(past.municipalities.size, id => Id(id))

  var events = List<Event>()
  for lineage in found {
    for event in lineage.events {
      from = event.from.map(line => lineage.ids[line])
      events.push(Event { entry: event.entry, from, to: event.to.map(line => lineage.ids[line]) })
    }
  }

  expect events.sorted_by(event => (event.date(), event.entry.line))
    == past.events.filter(event => event.entry.kind is not :founding)
}

// Separates a history into lineages, which have never exchanged land with each other.
import time { Date }
import ./groups { keeps_land }
import ./history { Event, History, Id, Municipality }
import ./spelling { name_key }

// A municipality's position in its own lineage's lists.
pub type Line = Size

pub data Lineage {
  ids: List<Id>,
  municipalities: List<Municipality>,
  // These name their parties by Line. Foundings are left out, since one may span many lineages.
  events: List<Event> = [],
}

// The lineages are in the order in which they begin.
pub fn separate(history: History) -> List<Lineage> {
  // Every municipality is in exactly one lineage.
  claim every id in 0..history.municipalities.size {
    any n in 0..result.size {
      result[n].ids.count_of(id) == 1
        and every other in 0..result.size { other == n or not result[other].ids.has(id) }
    }
  }

  // Land never passes from one lineage to another.
  claim every event in history.events {
    every giver in event.from {
      every taker in event.to {
        every lineage in result { lineage.ids.has(giver) == lineage.ids.has(taker) }
      }
    }
  }

  // No lineage holds unrelated histories: any grouping that land doesn't cross keeps it whole.
  claim every other: List<Size> {
    if keeps_land(history.events, other) {
      every lineage in result {
        every a in lineage.ids {
          every b in lineage.ids { other.get(a) == other.get(b) }
        }
      }
    }
  }

  labels = groups.labels(history.municipalities.size, history.events)
  found = groups.gather(labels.map(label => some(label)))

  var lineages = List<Lineage>(), line_of = List.filled(labels.size, Line(0))
  for done, ids in found.members {
    invariant have_members(lineages, found.members[..done])

    for line, id in ids { line_of[id] = line }
    lineages.push(Lineage { ids, municipalities: ids.map(id => history.municipalities[id]) })
  }

  for event in history.events {
    invariant have_members(lineages, found.members)

    if event.entry.kind is :founding { continue }
    lineage = found.group_of[event.to[0]] else panic("every municipality has a label")
    from = event.from.map(id => line_of[id])
    to = event.to.map(id => line_of[id])
    lineages[lineage].events.push(Event { entry: event.entry, from, to })
  }

  lineages
}

spec fn have_members(lineages: [Lineage], members: [List<Id>]) -> Bool {
  lineages.size == members.size and every n, lineage in lineages { lineage.ids == members[n] }
}

// Whether any of its municipalities has ever had this name.
pub fn Lineage.has_name(self, name: Str) -> Bool {
  key = name_key(name)
  @municipalities.any(municipality => municipality.names.any(had => name_key(had.text) == key))
}

// Its municipalities are in the order of their founding.
pub fn Lineage.beginning(self) -> Date { @municipalities[0].founded }

// Separates a history into lineages, which have never exchanged land with each other.
import ./groups
import ./history { Event, History, Id, Municipality }
import ./register { name_key }

// A municipality's position in its own lineage's lists.
pub type Line = Size

pub data Lineage {
  ids: List<Id>,
  municipalities: List<Municipality>,
  // These name their parties by Line. Foundings are left out, since one may span many lineages.
  events: List<Event> = [],
}

pub fn separate(history: History) -> List<Lineage> {
  labels = groups.labels(history.municipalities.size, history.events)
  found = groups.gather(labels.map(label => some(label)))

  var lineages = List<Lineage>(), line_of = List.filled(labels.size, Line(0))
  for ids in found.members {
    for line, id in ids { line_of[id] = line }
    lineages.push(Lineage { ids, municipalities: ids.map(id => history.municipalities[id]) })
  }

  for event in history.events {
    if event.entry.kind is :founding { continue }
    lineage = found.group_of[event.to[0]] else panic("every municipality has a label")
    from = event.from.map(id => line_of[id])
    to = event.to.map(id => line_of[id])
    lineages[lineage].events.push(Event { entry: event.entry, from, to })
  }

  lineages
}

// Whether any of its municipalities has ever had this name.
pub fn Lineage.has_name(self, name: Str) -> Bool {
  key = name_key(name)
  @municipalities.any(municipality => municipality.names.any(had => name_key(had.text) == key))
}

// Writes the answers that are text: the brackets, each with the changes that tie it together, and
// the traces.
import time { Date }
import ./brackets { Period }
import ./groups { Groups }
import ./history { History, Id }
import ./lineages { Lineage }
import ./traces { Query, Trace, Village }

pub fn text(history: History, shown: [Lineage], period: Period, found: Groups) -> Text {
  var changes: List<Text> = List.filled(found.members.size, "")
  for event in history.events {
    if not period.has(event.date()) or event.entry.kind is :founding { continue }
    bracket = found.group_of[event.to[0]] else panic("a party between the dates has a bracket")
    changes[bracket].add("    {event.entry.written()}\n")
  }

  shown_ids = Set.of(shown.flat_map(lineage => lineage.ids))
  var paragraphs = List<Text>()
  for bracket, members in found.members {
    if not shown_ids.has(members[0]) { continue }
    var paragraph = "Bracket {bracket + 1}\n"
    paragraph.add(side(history, members, period.earlier))
    paragraph.add(changes[bracket])
    paragraph.add(side(history, members, period.later))
    for id in members.filter(id => period.is_newcomer(history.municipalities[id])) {
      paragraph.add("  Not the same land: {newcomer_remark(history, id)}\n")
    }

    paragraphs.push(paragraph)
  }

  paragraphs.join("\n")
}

pub fn trace_paragraph(history: History, query: Query, village: Village, period: Period) -> Text {
  found = village.follow(history, period, query.direction)
  own = side(history, [village.id], village.day)
  changes = found.followed.map(at => "    {history.events[at].entry.written()}\n").join("")
  body = match query.direction {
    :forward => own + changes + far_side(history, found, period.later)
    :back => far_side(history, found, period.earlier) + changes + own + new_land(history, found)
  }

  "{query.as_spelled(history, village).heading()}\n{body}"
}

fn far_side(history: History, found: Trace, date: Date) -> Text {
  var lines = side(history, found.direct(), date)
  others = history.names_on(found.through_transfers(), date)
  if not others.is_empty() { lines.add("  Through transfers: {others.join(" + ")}\n") }
  lines
}

fn new_land(history: History, found: Trace) -> Text {
  found.holders.reached.keys()
    .filter(id => found.period.is_newcomer(history.municipalities[id]))
    .sorted()
    .map(id => "  New land: {newcomer_remark(history, id)}\n")
    .join("")
}

fn side(history: History, members: [Id], date: Date) -> Text {
  names = history.names_on(members, date)
  "  On {date}: {if names.is_empty() { "no municipality" } else { names.join(" + ") }}\n"
}

fn newcomer_remark(history: History, id: Id) -> Text {
  newcomer = history.municipalities[id]
  "{newcomer.names[0].text} was founded on {newcomer.founded}, on land that was in no municipality"
}

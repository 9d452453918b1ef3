// Lists the brackets as text, each with the changes that tie it together.
import time { Date }
import ./brackets { Period }
import ./groups { Groups }
import ./history { History, Id }
import ./lineages { Lineage }

pub fn text(history: History, shown: [Lineage], period: Period, found: Groups) -> Text {
  var changes: List<Text> = List.filled(found.members.size, "")
  for event in history.events {
    if not period.has(event.date()) or event.entry.kind is :founding { continue }
    bracket = found.group_of[event.to[0]] else panic("a party between the dates has a bracket")
    changes[bracket].add("    {event.entry.written()}\n")
  }

  shown_ids = Set.of(shown.flat_map(lineage => lineage.ids))
  var paragraphs = List<Text>()
  for bracket, members in found.members {
    if not shown_ids.has(members[0]) { continue }
    var paragraph = "Bracket {bracket + 1}\n"
    paragraph.add(side(history, members, period.earlier))
    paragraph.add(changes[bracket])
    paragraph.add(side(history, members, period.later))
    for id in members.filter(id => period.is_newcomer(history.municipalities[id])) {
      paragraph.add("  Not the same land: {newcomer_remark(history, id)}\n")
    }

    paragraphs.push(paragraph)
  }

  paragraphs.join("\n")
}

fn side(history: History, members: [Id], date: Date) -> Text {
  names = history.names_on(members, date)
  "  On {date}: {if names.is_empty() { "no municipality" } else { names.join(" + ") }}\n"
}

fn newcomer_remark(history: History, id: Id) -> Text {
  newcomer = history.municipalities[id]
  "{newcomer.names[0].text} was founded on {newcomer.founded}, on land that was in no municipality"
}

// Works out what each of the three commands answers, from a history that has been accepted.
import time { Date }
import ./brackets { Period }
import ./figure { Figure }
import ./history { History }
import ./lineages { Lineage }
import ./report
import ./storyline { Plot }
import ./svg
import ./traces { Query, Village }

// The request has no answer in this history. The message tells the user why.
pub data BadRequest { message: Text }

pub fn choose_period(past: History, from: Date?, to: Date?) -> Period {
  start = past.earliest()
  earlier = from else start
  later = to else max(earlier, past.latest)
  if min(earlier, later) < start {
    fail BadRequest { message: "the register begins on {start}" }
  }

  if later < earlier { fail BadRequest { message: "--from is after --to" } }
  Period { earlier, later }
}

pub fn compare(past: History, period: Period, only: [Text]) -> Text {
  shown = choose_lineages(past, only)
  refuse_late_names(shown, only, period)
  report.text(past, shown, period, brackets.find(past, period))
}

pub fn trace(past: History, period: Period, query: Query) -> Text {
  choose_villages(past, query, period)
    .map(village => report.trace_paragraph(past, query, village, period))
    .join("\n")
}

// A traced name counts as one more of `only`.
pub fn draw(title: Str?, past: History, period: Period, only: [Text], query: Query?) -> Text {
  traced = query.map(asked => as_in_legend(past, asked, period))
  shown = choose_lineages(past, if query is some(asked) { only + [asked.name] } else { only })
  found = brackets.find(past, period)
  figures = shown.map(lineage => Figure(Plot(lineage, period, found)))
  svg.picture(title else "Municipal lineages", period, figures, traced)
}

// Several villages may have had the name, each with its own spelling, and all of them are marked.
// But the legend only has one heading, so it takes that of the first paragraph that `trace` prints.
fn as_in_legend(past: History, query: Query, period: Period) -> Query {
  query.as_spelled(past, choose_villages(past, query, period)[0])
}

// With no names, that's all of them.
fn choose_lineages(past: History, names: [Text]) -> List<Lineage> {
  var chosen = lineages.separate(past)
  for name in names {
    if not chosen.any(lineage => lineage.has_name(name)) { fail never_called(name) }
  }

  chosen.retain(lineage => names.is_empty() or names.any(name => lineage.has_name(name)))
  chosen
}

// A lineage that begins after the later date has no bracket, so compare would say nothing of it.
fn refuse_late_names(shown: [Lineage], names: [Text], period: Period) {
  for name in names {
    first = shown.first_where(lineage => lineage.has_name(name)) else panic("the name was found")
    begins = first.beginning()
    if period.later < begins {
      fail BadRequest {
        message: "no lineage with the name {name} begins until {begins}, which is after --to",
      }
    }
  }
}

// Returns at least one.
fn choose_villages(past: History, query: Query, period: Period) -> List<Village> {
  villages = query.villages(past.municipalities, period)
  if not villages.is_empty() { return villages }

  given = traces.first_given(past, query.name) else fail never_called(query.name)
  missing =
    "no municipality is called {query.name} on any day from {period.earlier} to {period.later}"
  fail BadRequest { message: "{missing}, and the name was first given on {given}" }
}

fn never_called(name: Str) -> BadRequest {
  BadRequest { message: "no municipality was ever called {name}" }
}

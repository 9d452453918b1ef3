// Makes up questions, and words the model's answers as the program should. Nothing here calls the
// program.
import random
import time { Date }
import server/scenarios { CommandResult }
import ../model { Canton }
import ../samples

// A made-up register and a request about it. `shown` has the places that the answer should cover.
pub data Question {
  input: Text,
  options: Text,
  canton: Canton,
  earlier: Date,
  later: Date,
  only: List<Text>,
  shown: List<Size>,
}

// Gives `--only` this many times.
pub fn make_question(seed: u32, count: Int, only_count: Size) -> Question {
  var rng = random.new(seed)
  changes = samples.untidy(seed, samples.changes(seed, count))
  canton = model.replay(changes)
  (earlier, later) = samples.two_dates(changes, edit rng)
  all_names = canton.places.flat_map(place => place.names.map(((_, name)) => name))
  names = List.filled_by(only_count, _ => all_names[rng.below(all_names.size)])
  only = names.map(name => name.lower_ascii())

  var shown = List<Size>()
  for ids in canton.lineages() {
    had = ids.flat_map(id => canton.places[id].names)
    if names.is_empty() or had.any(((_, name)) => names.has(name)) { shown.extend(ids) }
  }

  options = "--from {earlier} --to {later}{only.map(name => " --only '{name}'").join("")}"
  Question { input: samples.text(changes), options, canton, earlier, later, only, shown }
}

// Names of the parties to changes, since nothing happens to most of the others.
pub fn Question.busy_names(self, count: Size, edit rng: random.Rng) -> List<Text> {
  List.filled_by(count, _ => {
    change = @canton.steps[rng.below(@canton.steps.size)].change
    parties = change.from + change.to
    parties[rng.below(parties.size)].lower_ascii()
  })
}

pub fn failure(exit_code: u8, message: Str) -> CommandResult {
  CommandResult { exit_code, stderr: "lineage: {message}\n" }
}

pub fn on_no_day(name: Str, earlier: Str, later: Str, given: Str) -> CommandResult {
  days = "on any day from {earlier} to {later}"
  failure(2, "no municipality is called {name} {days}, and the name was first given on {given}")
}

// How compare refuses these names, if it does.
pub fn modeled_refusal(canton: Canton, only: [Text], later: Date) -> CommandResult? {
  name = try only.first_where(name => later < canton.beginning_of(name))
  date = canton.beginning_of(name)
  failure(2, "no lineage with the name {name} begins until {date}, which is after --to")
}

pub fn side_line(date: Date, names: [Text]) -> Text {
  if names.is_empty() { "  On {date}: no municipality" } else { "  On {date}: {names.join(" + ")}" }
}

pub fn Question.modeled_report(self) -> Text {
  var lines = List<Text>()
  for index, ids in @canton.brackets(@earlier, @later) {
    if not ids.any(id => @shown.has(id)) { continue }

    lines.push("Bracket {index + 1}")
    lines.push(side_line(@earlier, @canton.names_on(ids, @earlier)))
    for step in @canton.steps_between(@earlier, @later) {
      if step.from.any(id => ids.has(id)) { lines.push("    {step.change.written()}") }
    }

    lines.push(side_line(@later, @canton.names_on(ids, @later)))
    for place in @canton.newcomers(ids, @earlier, @later) {
      founding = "{place.names[0].1} was founded on {place.origin.date}"
      lines.push("  Not the same land: {founding}, on land that was in no municipality")
    }

    lines.push("")
  }

  lines.join("\n")
}

fn modeled_paragraph(canton: Canton, trail: model.Trail) -> Text {
  (land, followed) = canton.walk(trail)
  (own_day, far_day) = if trail.is_back {
    (trail.second, trail.first)
  } else {
    (trail.first, trail.second)
  }

  name = canton.names_on([trail.village], own_day)[0]
  own: List<Text> = [side_line(own_day, [name])]

  var far: List<Text> = [
    side_line(far_day, canton.names_on(land.keys().filter(id => land[id]), far_day)),
  ]
  rest = canton.names_on(land.keys().filter(id => not land[id]), far_day)
  if not rest.is_empty() { far.push("  Through transfers: {rest.join(" + ")}") }

  changes = followed.map(((step, _)) => "    {step.change.written()}")
  if not trail.is_back {
    return "What became of {name}\n{(own + changes + far).join("\n")}\n"
  }

  closing = canton.newcomers(land.keys().sorted(), trail.first, trail.second).map(place => {
    founding = "{place.names[0].1} was founded on {place.origin.date}"
    "  New land: {founding}, on land that was in no municipality"
  })

  "Where {name} came from\n{(far + changes.reversed() + own + closing).join("\n")}\n"
}

pub fn Question.modeled_trace(self, name: Str, is_back: Bool) -> CommandResult {
  trails = @canton.trails(name, @earlier, @later, is_back)
  if trails.is_empty() {
    given = @canton.first_given(name) else panic("the name is from the register")
    return on_no_day(name, "{@earlier}", "{@later}", "{given}")
  }

  CommandResult { stdout: trails.map(trail => modeled_paragraph(@canton, trail)).join("\n") }
}

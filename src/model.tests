// A slow, plain account of a register, written from README.md. Nothing here calls the program.
import time { Date }
import ./samples { Change }

// A municipality, with the change that founded it and each name that it has been given.
pub data Place { origin: Change, ended: Date? = none, names: List<(Date, Text)> }

// A change, with its parties as positions in `Canton.places`.
pub data Step { line: Int, change: Change, from: List<Size>, to: List<Size> }

pub data Canton { places: List<Place> = [], steps: List<Step> = [] }

// The first line that couldn't have happened, and the name that's at fault.
pub data Impossible { line: Int, name: Text }

// A sample's names are ASCII, with single spaces.
fn is_same_name(a: Str, b: Str) -> Bool { a.lower_ascii() == b.lower_ascii() }

pub fn replay(changes: [Change]) -> Canton {
  var canton = Canton {}
  for date in Set.of(changes.map(change => change.date)).keys().sorted() {
    for index, change in changes {
      if change.date == date { canton.apply(index + 1, change) }
    }
  }

  canton
}

fn Canton.living_place(self, name: Str) -> Size? {
  Size(
    try @places.find_where(
      place => place.ended is none and is_same_name(place.names[place.names.size - 1].1, name)
    )
  )
}

fn Canton.apply(edit self, line: Int, change: Change) {
  from = change.from.map(name => @living_place(name) else fail Impossible { line, name })
  var to = List<Size>()
  for name in change.to {
    bearer = @living_place(name)
    if change.verb == "transfer" {
      to.push(bearer else fail Impossible { line, name })
    } else if bearer is some(other) and not from.has(other) {
      fail Impossible { line, name }
    } else if change.verb == "rename" {
      @places[from[0]].names.push((change.date, name))
      to.push(from[0])
    } else if bearer is some(party) {
      to.push(party)
    } else {
      to.push(@places.size)
      @places.push(Place { origin: change, names: [(change.date, name)] })
    }
  }

  for id in from {
    if change.verb != "transfer" and not to.has(id) { @places[id].ended = change.date }
  }

  @steps.push(Step { line, change, from, to })
}

// Returns none if it doesn't exist on that date.
pub fn Place.name_on(self, date: Date) -> Text? {
  if @ended is some(ended) and ended <= date { return none }
  (try @names.last_where(((since, _)) => since <= date)).1
}

// In alphabetical order.
pub fn Canton.names_on(self, ids: [Size], date: Date) -> List<Text> {
  ids.filter_map(id => @places[id].name_on(date)).sorted_by(name => name.lower_ascii())
}

pub fn Canton.lineages(self) -> List<List<Size>> { tied_together(@places.size, @steps) }

// The date on which the first of the lineages that have ever had this name begins.
pub fn Canton.beginning_of(self, name: Str) -> Date {
  @lineages()
      .filter(ids => ids.any(id => @places[id].names.any(((_, had)) => is_same_name(had, name))))
      .flat_map(ids => ids.map(id => @places[id].origin.date))
      .min()
    else panic("a municipality has had the name")
}

// The changes that move land or a name between the dates.
pub fn Canton.steps_between(self, earlier: Date, later: Date) -> List<Step> {
  @steps.filter(step => earlier < step.change.date <= later and step.change.verb != "found")
}

// Bracket 1 is the first.
pub fn Canton.brackets(self, earlier: Date, later: Date) -> List<List<Size>> {
  tied_together(@places.size, @steps_between(earlier, later))
    .filter(ids => not @names_on(ids, later).is_empty())
}

// Those of `ids` that bring land from no municipality between the dates.
pub fn Canton.newcomers(self, ids: [Size], earlier: Date, later: Date) -> List<Place> {
  ids
    .map(id => @places[id])
    .filter(place => place.origin.verb == "found" and earlier < place.origin.date <= later)
}

// The groups that these steps pass land within, in order of their oldest members.
fn tied_together(count: Size, steps: [Step]) -> List<List<Size>> {
  var groups = List.filled_by(count, id => List.filled(1, Size(id)))
  for step in steps.filter(step => step.change.verb != "found") {
    parties = step.from + step.to
    tied = groups.filter(group => group.any(id => parties.has(id)))
    groups.retain(group => not tied.has(group))
    groups.push(tied.flat_map(group => group).sorted())
  }

  groups.sorted()
}

// One paragraph of a trace, which runs from `first` to `second`.
pub data Trail { village: Size, is_back: Bool, first: Date, second: Date }

// Who may hold the land at one moment, and whether it got there without any transfer.
pub type Land = Map<Size, Bool>

// Looks at each day of a change, and the days around it. Nothing differs between those.
pub fn Canton.trails(self, name: Str, earlier: Date, later: Date, is_back: Bool) -> List<Trail> {
  var days = @steps
    .flat_map(step => [-1, 0, 1].map(n => samples.days_after(step.change.date, n)))
    .filter(day => earlier <= day <= later)
  days.extend([earlier, later])
  days.sort()
  days.dedup()
  if is_back { days.reverse() }

  var trails = List<Trail>()
  for day in days {
    village = @places.find_where(
      place => place.name_on(day) is some(had) and is_same_name(had, name)
    ) else continue
    if trails.any(trail => trail.village == village) { continue }
    (first, second) = if is_back { (earlier, day) } else { (day, later) }
    trails.push(Trail { village, is_back, first, second })
  }

  if is_back { trails.reversed() } else { trails }
}

pub fn Canton.first_given(self, name: Str) -> Date? {
  @steps.first_where(step => step.change.to.any(given => is_same_name(given, name)))?.change.date
}

// Returns the land at the trail's far end, and each step that's followed, in the order of the walk.
// Each step comes with the land as it was when the walk got there.
pub fn Canton.walk(self, trail: Trail) -> (Land, List<(Step, Land)>) {
  var land: Land = Map.of_pairs([(trail.village, true)]), followed = List<(Step, Land)>()
  steps = @steps_between(trail.first, trail.second)
  for step in if trail.is_back { steps.reversed() } else { steps } {
    (sources, targets) = if trail.is_back { (step.to, step.from) } else { (step.from, step.to) }
    ways = sources.filter_map(id => land.get(id))
    if ways.is_empty() { continue }

    followed.push((step, land))
    if step.change.verb == "transfer" {
      if not land.has(targets[0]) { land[targets[0]] = false }
    } else {
      land.retain((id, _) => not sources.has(id))
      for id in targets { land[id] = ways.has(true) }
    }
  }

  (land, followed)
}

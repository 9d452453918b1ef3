// A slow, plain account of a register, written from README.md. Nothing here calls the program.
import time { Date }
import ./samples { Change }

// A municipality, with the change that founded it and each name that it has been given.
pub data Place { origin: Change, ended: Date? = none, names: List<(Date, Text)> }

// A change, with its parties as positions in `Canton.places`.
pub data Step { line: Int, change: Change, from: List<Size>, to: List<Size> }

pub data Canton { places: List<Place> = [], steps: List<Step> = [] }

// The first line that couldn't have happened, and the name that's at fault.
pub data Impossible { line: Int, name: Text }

// A sample's names are ASCII, with single spaces.
fn is_same_name(a: Str, b: Str) -> Bool { a.lower_ascii() == b.lower_ascii() }

pub fn replay(changes: [Change]) -> Canton {
  var canton = Canton {}
  for date in Set.of(changes.map(change => change.date)).keys().sorted() {
    for index, change in changes {
      if change.date == date { canton.apply(index + 1, change) }
    }
  }

  canton
}

fn Canton.living_place(self, name: Str) -> Size? {
  Size(
    try @places.find_where(
      place => place.ended is none and is_same_name(place.names[place.names.size - 1].1, name)
    )
  )
}

fn Canton.apply(edit self, line: Int, change: Change) {
  from = change.from.map(name => @living_place(name) else fail Impossible { line, name })
  var to = List<Size>()
  for name in change.to {
    bearer = @living_place(name)
    if change.verb == "transfer" {
      to.push(bearer else fail Impossible { line, name })
    } else if bearer is some(other) and not from.has(other) {
      fail Impossible { line, name }
    } else if change.verb == "rename" {
      @places[from[0]].names.push((change.date, name))
      to.push(from[0])
    } else if bearer is some(party) {
      to.push(party)
    } else {
      to.push(@places.size)
      @places.push(Place { origin: change, names: [(change.date, name)] })
    }
  }

  for id in from {
    if change.verb != "transfer" and not to.has(id) { @places[id].ended = change.date }
  }

  @steps.push(Step { line, change, from, to })
}

import ./plots { as_founded, shuffled }
import ./samples { EventCount, Year }

// The order at the start, and after each stage that changes it.
fn orders(text: Str, earlier: Int, later: Int) -> List<Text> {
  plot = plots.of(text, earlier, later)[0]
  story = tell(plot, as_founded(plot))
  var order = copy story.start, all = List.filled(1, story.start)
  for stage in story.stages {
    splice(edit order, stage.at, stage.above.size, stage.below)
    all.push(order)
  }

  all.dedup()
  all.map(lines => lines.map(line => plot.lineage.municipalities[line].names[0].text).join(""))
}

test "partners lie together from the start" {
  text = "1850-01-01 found A + B + C\n1860-01-01 merge A + C -> D\n1870-01-01 merge B + D -> E"
  expect orders(text, 1850, 1870) == ["BAC", "BD", "E"]
}

test "lines cross after the later date to let a bracket stay whole" {
  text = """
    1850-01-01 found A + B + C
    1860-01-01 transfer A -> C
    1870-01-01 merge A + B + C -> D
    """
  expect orders(text, 1850, 1860) == ["ACB", "ABC", "D"]
  expect orders(text, 1860, 1870) == ["ABC", "D"]
}

test "a change waits for a later round only if one of its parties has changed that day" {
  text = """
    1850-01-01 found A + B + C + D + E
    1860-01-01 transfer D -> E
    1860-01-01 merge A + B -> X
    1860-01-01 rename X -> Y
    1860-01-01 divide C -> C1 + C2
    1860-01-02 merge Y + C1 + D -> Z
    """
  expect plots.of(text, 1850, 1860)[0].rounds
    == [:earlier_date, :events([1, 3, 0]), :events([2]), :later_date, :events([4])]
}

fn stage_kinds(round: Round) -> List<StageKind> {
  match round {
    :events(numbers) => numbers.map(number => StageKind.event(number))
    :earlier_date => [:earlier_date]
    :later_date => [:later_date]
  }
}

fn expect_brackets_whole(plot: Plot, order: [Line]) {
  var runs = order.map(line => plot.enclosures[line])
  runs.dedup()
  runs.retain(enclosure => enclosure is not :outside)
  expect Set.of(runs).size == runs.size
}

test "whatever the ranking, partners are side by side and brackets are whole" (
  seed: u32,
  count: EventCount,
  a: Year,
  b: Year,
) {
  for plot in plots.of(samples.register(seed, count), a, b) {
    story = tell(plot, shuffled(plot, seed))
    lines = plot.lineage.municipalities
    expect story.start.sorted() == as_founded(plot).filter(line => lines[line].is_original)
    expect story.stages.filter(stage => stage.kind is not :crossing(_)).map(stage => stage.kind)
      == plot.rounds.flat_map(round => stage_kinds(round))

    var order = copy story.start, is_in_period = false
    for stage in story.stages {
      end = stage.at + stage.above.size
      expect order[stage.at..end] == stage.above
      order = order[..stage.at] + stage.below + order[end..]

      match stage.kind {
        :crossing(_) => expect stage.above.sorted() == stage.below.sorted()
        :event(at) => {
          event = plot.lineage.events[at]
          expect event.entry.kind is :transfer
            or (stage.above.sorted(), stage.below.sorted())
              == (event.from.sorted(), event.to.sorted())
        }
        :earlier_date => is_in_period = true
        :later_date => is_in_period = false
      }

      if is_in_period { expect_brackets_whole(plot, order) }
    }
  }
}

test "mergers alone never cross" (seed: u32, count: EventCount, a: Year, b: Year) {
  for plot in plots.of(samples.text(samples.changes(seed, count, ["merge", "rename"])), a, b) {
    expect not tell(plot, shuffled(plot, seed)).stages.any(stage => stage.kind is :crossing(_))
  }
}

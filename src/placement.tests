import random
import ./plots { as_founded, shuffled }
import ./samples { EventCount, Year }

// Whether the track is there just after this stage.
fn Track.is_below(self, stage: Size) -> Bool {
  not (@top is some(top) and stage < top.stage)
    and not (@bottom is some(bottom) and bottom.stage <= stage)
}

fn positions(text: Str) -> List<Int> {
  plot = plots.of(text, 1850, 1880)[0]
  half_widths = plot.enclosures.map(_ => 10)
  place(plot, storyline.tell(plot, as_founded(plot)), half_widths).tracks.map(track => track.x)
}

test "a new municipality lies midway between its partners, and one that carries on runs straight" {
  expect positions("1850-01-01 found A + B\n1860-01-01 merge A + B -> C") == [10, 30, 20]
  expect positions("1850-01-01 found A + B\n1860-01-01 merge A + B -> B") == [10, 30]
  expect positions("1850-01-01 found A\n1860-01-01 divide A -> B + C") == [20, 10, 30]
}

test "only the line that changes places bends" {
  stage = Stage {
    date: samples.new_year(1850),
    kind: :crossing(:below_brackets),
    above: [0, 1, 2, 3],
    below: [3, 0, 1, 2],
  }

  expect straight_lines(stage).keys().sorted() == [0, 1, 2]
}

test "tracks keep the storyline's order with room for names, and brackets hold just their own" (
  seed: u32,
  count: EventCount,
  a: Year,
  b: Year,
) {
  var rng = random.new(seed)
  for plot in plots.of(samples.register(seed, count), a, b) {
    story = storyline.tell(plot, shuffled(plot, seed))
    half_widths = plot.enclosures.map(_ => 10 + rng.below(50))
    placement = place(plot, story, half_widths)
    edges = placement.bracket_edges(plot)

    var order = copy story.start, is_in_period = false
    for number, stage in story.stages {
      splice(edit order, stage.at, stage.above.size, stage.below)
      if stage.kind is :earlier_date | :later_date { is_in_period = stage.kind is :earlier_date }

      tracks = placement.tracks
        .filter(track => track.line is not none and track.is_below(number))
        .sorted_by(track => track.x)
      expect tracks.filter_map(track => track.line) == order

      var taken = 0
      for at, track in tracks {
        expect track.x - half_widths[order[at]] >= taken
        taken = track.x + half_widths[order[at]]
        if not is_in_period { continue }
        for bracket, (left, right) in edges {
          expect (left < track.x < right) == (plot.enclosures[order[at]] == :bracket(bracket))
        }
      }

      expect taken <= placement.width
    }

    apart = edges.values().sorted()
    for at in 1..apart.size { expect apart[at].0 - apart[at - 1].1 >= fence_width }
  }
}

test "the middle one of three partners runs straight on" {
  expect positions("1850-01-01 found A + B + C\n1860-01-01 merge A + B + C -> D")
    == [10, 30, 50, 30]
}

test "absorbing another later doesn't pull a municipality away from its partners" {
  text = "1850-01-01 found A + B + C\n1860-01-01 merge A + B -> D\n1870-01-01 merge D + C -> D"
  expect positions(text) == [10, 30, 50, 40]  // These are C, A, B and D.
}

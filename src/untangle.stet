// Looks for the ranking whose storyline is easiest to follow. Any ranking gives a correct
// storyline, so nothing here can do worse than make the picture untidy.
import random
import ./history { Event }
import ./lineages { Line }
import ./storyline { Plot, Storyline, place_of, splice }

// The search gives up after this many tries for each line have brought no gain. In a large lineage
// it stops sooner, when its tries have visited about `search_work` places in all.
const patience_per_line = 40
const search_work = 50_000_000

// Always gives the same storyline for the same plot.
pub fn best_storyline(plot: Plot) -> Storyline {
  var ranking = chained(plot)
  var best = storyline.tell(plot, ranking)
  var least = clutter(plot, best), rng = random.new(1)

  count = ranking.size
  var last_gain = 0
  for attempt in 0..search_work / (count * plot.least_stage_count()) {
    if least == 0 or attempt - last_gain > patience_per_line * count { break }

    candidate = varied(ranking, edit rng)
    story = storyline.tell(plot, candidate)
    cost = clutter(plot, story)
    if cost < least { last_gain = attempt }

    // A tie is taken too, since it often needs several changes to undo one crossing.
    if cost <= least {
      ranking = candidate
      best = story
      least = cost
    }
  }

  best
}

// Mirrors a stretch of the ranking, or swaps two neighboring stretches.
fn varied(ranking: [Line], edit rng: random.Rng) -> List<Line> {
  cuts = List.filled_by(3, _ => rng.below(ranking.size + 1)).sorted()
  (left, right) = (ranking[cuts[0]..cuts[1]], ranking[cuts[1]..cuts[2]])
  middle = if rng.below(2) == 0 { left.reversed() + right } else { right + left }
  ranking[..cuts[0]] + middle + ranking[cuts[2]..]
}

// Adds up the places that crossing lines move by, and the lines that a transfer's arrow passes
// over.
fn clutter(plot: Plot, story: Storyline) -> Int {
  var order = copy story.start, total = 0
  var was_at = List.filled(plot.enclosures.size, 0)
  for stage in story.stages {
    match stage.kind {
      :crossing(_) => {
        for at, line in stage.above { was_at[line] = at }
        for at, line in stage.below { total += (at - was_at[line]).abs() }
      }
      :event(at) => {
        event = plot.lineage.events[at]
        if event.entry.kind is :transfer {
          total += (place_of(order, event.from[0]) - place_of(order, event.to[0])).abs() - 1
        }
      }
      :earlier_date | :later_date => {}
    }

    splice(edit order, stage.at, stage.above.size, stage.below)
  }

  total
}

// A first guess. Each line starts as a chain of its own, and each event joins its parties' chains
// by their nearest ends. The events between the dates go first, which keeps a bracket in one piece.
fn chained(plot: Plot) -> List<Line> {
  var chain_of = List.filled_by(plot.enclosures.size, line => Line(line))
  var chains = chain_of.map(line => List.filled(1, line))
  for event in plot.lineage.events.sorted_by(event => not plot.period.has(event.date())) {
    parties = side_by_side(event)
    for at in 1..parties.size {
      (left, right) = (parties[at - 1], parties[at])
      kept = chain_of[left]
      if chain_of[right] == kept { continue }

      var added = replace(edit chains[chain_of[right]], [])
      if 2 * place_of(chains[kept], left) < chains[kept].size - 1 { chains[kept].reverse() }
      if 2 * place_of(added, right) > added.size - 1 { added.reverse() }
      for line in added { chain_of[line] = kept }
      chains[kept].append(added)
    }
  }

  chains.flat_map(chain => chain)
}

// An event's parties, with the whole lying among its parts.
fn side_by_side(event: Event) -> List<Line> {
  if event.to.size > 1 {
    event.to[..1] + event.from + event.to[1..]
  } else {
    event.from[..1] + event.to + event.from[1..]
  }
}

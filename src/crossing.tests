import random

type LineCount = Int where 0 <= it <= 30

test "lines that are far apart share a tier, and of two that go the same way the foremost leads" {
  wanted = [Move { from: 0, to: 200 }, Move { from: 60, to: 260 }, Move { from: 500, to: 400 }]
  expect take_turns(wanted).map(moves => moves.map(move => move.tier)) == [[1], [0], [0]]
}

test "where two lines change places, one steps aside first" {
  expect take_turns([Move { from: 0, to: 100 }, Move { from: 100, to: 0 }]) == [
    [Move { from: 0, to: 100, tier: 1 }],
    [Move { from: 100, to: 80, tier: 0 }, Move { from: 80, to: 0, tier: 2 }],
  ]
}

// Many of them are as close together as they may be.
fn shuffled_places(count: Int, edit rng: random.Rng) -> List<Int> {
  var places = List<Int>(), x = rng.below(least_spacing)
  for _ in 0..count {
    places.push(x)
    x += least_spacing + rng.below(2) * rng.below(least_spacing)
  }

  rng.shuffle(edit places)
  places
}

test "every line arrives, no two moves meet, and no two lines stand close together" (
  seed: u32,
  count: LineCount,
) {
  var rng = random.new(seed), xs = shuffled_places(count, edit rng)
  ends = shuffled_places(count, edit rng)
  routes = take_turns(List.filled_by(count, line => Move { from: xs[line], to: ends[line] }))
  for tier in 0..2 * count {
    var spans = List<(Int, Int)>()
    for line, moves in routes {
      for move in moves.filter(move => move.tier == tier) {
        expect move.from == xs[line]
        xs[line] = move.to
        spans.push((min(move.from, move.to), max(move.from, move.to)))
      }
    }

    spans.sort()
    for at in 1..spans.size { expect spans[at].0 - spans[at - 1].1 >= clearance }
    standing = xs.sorted()
    for at in 1..count { expect standing[at] - standing[at - 1] >= clearance }
  }

  expect xs == ends
}

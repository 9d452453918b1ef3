// Lets the lines of a crossing take turns. While one moves across, all that it passes run straight
// down, so it cuts only a short gap in each, however many of them cross and however far.

// Lines that run straight down are never nearer than this. A line that steps aside moves by less
// than twice as much, and has to stay clear of its neighbor too.
const clearance = 20
pub const least_spacing = 3 * clearance

// A line goes from one x to another. The tiers count from the crossing's first.
pub data Move { from: Int, to: Int, tier: Int = 0 }

fn Move.is_near(self, other: Move) -> Bool {
  min(@from, @to) < max(other.from, other.to) + clearance
    and min(other.from, other.to) < max(@from, @to) + clearance
}

// Returns the moves that make up each of the `wanted` ones. Their starts have to be at least
// `least_spacing` apart, as do their ends.
//
// Those that go right have their turns first, and each way the foremost leads. So the only line
// that can be in another's new place is one that's waiting to go left, and it steps aside.
pub fn take_turns(wanted: [Move]) -> List<List<Move>> {
  lines = List.filled_by(wanted.size, line => line).sorted_by(line => wanted[line].from)
  rightward = lines.filter(line => wanted[line].from < wanted[line].to).reversed()
  leftward = lines.filter(line => wanted[line].from >= wanted[line].to)
  arrivals = rightward.map(line => wanted[line].to).sorted()

  var routes = List.filled(wanted.size, List<Move>()), tiers = List<List<Move>>()
  for line in leftward {
    from = wanted[line].from
    next = arrivals.get(arrivals.partition_point(x => x <= from - clearance)) else continue
    if next < from + clearance {
      routes[line].push(add_turn(edit tiers, from, next - clearance))
    }
  }

  for line in rightward + leftward {
    from = routes[line].last()?.to else wanted[line].from
    routes[line].push(add_turn(edit tiers, from, wanted[line].to))
  }

  routes
}

// Puts a move on the first tier that's below all the earlier ones that it comes near.
fn add_turn(edit tiers: List<List<Move>>, from: Int, to: Int) -> Move {
  var move = Move { from, to }
  if tiers.find_last_where(moves => moves.any(other => other.is_near(move))) is some(taken) {
    move.tier = taken + 1
  }

  tiers.grow_to(move.tier + 1, [])
  tiers[move.tier].push(move)
  move
}

// The rows that run down the page. Lineages that are drawn side by side share one timeline.
//
// It isn't to scale: each day's changes get a row, however close it is to the next, and a quiet
// stretch only adds a little room.
import time { Date }
import ./history { Event }
import ./lineages { Line }
import ./measures { bend_start, frame_above, frame_below, label_height }
import ./storyline { Plot, StageKind, Storyline, place_of, splice }

// The room from a tier's level to the edge of its names, and the room to spare outside a bracket.
const half_label = label_height / 2
const frame_clearance = 8

// The parts of one day, in order, with the room that a tier needs above and below its own level.
// The bare numbers are only room to spare, so nothing else depends on them.
pub table Phase | above: Int                    | below: Int {
  founding      | half_label + 3                | half_label + 3
  change        | bend_start                    | half_label + 1
  earlier_date  | frame_above + frame_clearance | half_label + 3
  later_date    | half_label + 13               | frame_below + frame_clearance
  afterward     | bend_start                    | 0
}

// A quiet stretch adds a pixel for each year, up to this many.
const most_quiet_room = 30

// The lines run on for this far below the last row.
const bottom_room = 8

// A date and a phase make a row. Its first tier is level with its date, and any others lie below.
pub data Slot { date: Date, phase: Phase, tier: Int = 0 }

pub fn Slot.lower_by(self, tiers: Int) -> Slot { Slot { ..self, tier: @tier + tiers } }

pub data Timeline { levels: Map<Slot, Int>, bottom: Int }

// What the tiers of one round hold so far.
type Tiers {
  // The lines that have a name on the first tier.
  labeled: Set<Line> = Set(),
  // For each tier, the positions of its arrows' left and right ends.
  arrows: List<List<(Size, Size)>> = [],
  // For each line, the tier of its last arrow.
  last_arrows: Map<Line, Int> = Map(),
}

// Returns the round's tier for this event, which is the first unless it's an arrow that doesn't
// fit.
fn Tiers.add(edit self, plot: Plot, event: Event, order: [Line]) -> Int {
  if event.entry.kind is :transfer { return @add_arrow(event.from[0], event.to[0], order) }
  for at, line in event.to {
    if plot.has_label(event, at) { _ = @labeled.add(line) }
  }

  0
}

// An arrow takes the first tier where nothing hides it, but is never above an earlier one of its
// parties.
fn Tiers.add_arrow(edit self, giver: Line, taker: Line, order: [Line]) -> Int {
  (tail, head) = (place_of(order, giver), place_of(order, taker))
  (left, right) = (min(tail, head), max(tail, head))
  var tier = max(@last_arrows.get(giver) else 0, @last_arrows.get(taker) else 0)
  if tier == 0 and order[left..right].any(line => @labeled.has(line)) { tier = 1 }
  while tier < @arrows.size and @arrows[tier].any(((a, b)) => a < right and left < b) { tier += 1 }

  @arrows.grow_to(tier + 1, [])
  @arrows[tier].push((left, right))
  for line in [giver, taker] { @last_arrows[line] = tier }
  tier
}

table phase_of(kind: StageKind) -> Phase {
  :event(_)                  => :change
  :crossing(:below_division) => :change
  :earlier_date              => :earlier_date
  :later_date                => :later_date
  :crossing(:below_brackets) => :afterward
}

// Returns the first slot of each stage, which takes as many tiers as `tier_counts` says. Each round
// and each crossing begins on the first tier of its row that's still free.
pub fn slots_of(plot: Plot, story: Storyline, tier_counts: [Int]) -> List<Slot> {
  var slots = List<Slot>(), order = copy story.start
  var round = Tiers {}, round_top = 0, first_free = 0
  for number, stage in story.stages {
    (date, phase) = (stage.date, phase_of(stage.kind))
    is_same_row = slots.last() is some(last) and last.date == date and last.phase == phase
    if not is_same_row { first_free = 0 }
    if not stage.continues_round {
      round = Tiers {}
      round_top = first_free
    }

    var tier = round_top
    if stage.kind is :event(at) { tier += round.add(plot, plot.lineage.events[at], order) }
    first_free = max(first_free, tier + tier_counts[number])

    slots.push(Slot { date, phase, tier })
    splice(edit order, stage.at, stage.above.size, stage.below)
  }

  slots
}

// Gives each slot a level, from `top` downward. `levels` lists them in that order.
pub fn Timeline.new(slots: [Slot], top: Int) -> Timeline {
  var in_order = slots.sorted_by(slot => (slot.date, Int(slot.phase), slot.tier))
  in_order.dedup()

  var levels = Map<Slot, Int>(), y = top
  for at, slot in in_order {
    if at > 0 {
      y += min(slot.date.year - in_order[at - 1].date.year, most_quiet_room)
    }

    y += slot.phase.above
    levels[slot] = y
    y += slot.phase.below
  }

  Timeline { levels, bottom: y + bottom_room }
}

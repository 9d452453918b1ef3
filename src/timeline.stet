// The rows that run down the page. Lineages that are drawn side by side share one timeline.
//
// It isn't to scale: each day's changes get a row, however close it is to the next, and a quiet
// stretch only adds a little room.
import time { Date }
import ./storyline { Plot, Stage }

// The parts of one day, in order, with the room that a tier needs above and below its own level.
pub table Phase | above: Int | below: Int {
  founding      | 12         | 12
  change        | 42         | 10
  earlier_date  | 38         | 12
  later_date    | 22         | 26
  afterward     | 42         | 0
}

const most_quiet_room = 30

// A date and a phase make a row. Its first tier is level with its date, and any others lie below.
pub data Slot { date: Date, phase: Phase, tier: Int = 0 }

pub data Timeline { levels: Map<Slot, Int>, bottom: Int }

// Returns a slot for each stage. A round's mergers, divisions and renamings share one.
pub fn slots_of(plot: Plot, stages: [Stage]) -> List<Slot> {
  var slots = List<Slot>()
  for stage in stages {
    phase: Phase = match stage.turn {
      :event(_) => :change
      :earlier_date => :earlier_date
      :later_date => if stage.is_crossing { :afterward } else { :later_date }
    }

    var slot = Slot { date: plot.date_of(stage.turn), phase }
    if slots.last() is some(last) and last.date == slot.date and last.phase == phase {
      is_arrow = stage.turn is :event(at) and plot.lineage.events[at].entry.kind is :transfer
      slot.tier = if stage.continues_round and not is_arrow { last.tier } else { last.tier + 1 }
    }

    slots.push(slot)
  }

  slots
}

// Gives each slot a level, from `top` downward. `levels` lists them in that order.
pub fn Timeline.new(slots: [Slot], top: Int) -> Timeline {
  var in_order = slots.sorted_by(slot => (slot.date, Int(slot.phase), slot.tier))
  in_order.dedup()

  var levels = Map<Slot, Int>(), y = top
  for at, slot in in_order {
    if at > 0 {
      y += min(slot.date.year - in_order[at - 1].date.year, most_quiet_room)
    }

    y += slot.phase.above
    levels[slot] = y
    y += slot.phase.below
  }

  Timeline { levels, bottom: y + 8 }
}

// Finds the smallest groups of municipalities that cover the same land on two dates.
import time { Date }
import ./groups { Groups, keeps_land }
import ./history { History, Municipality }

pub data Period { earlier: Date, later: Date } where earlier <= later

// A change on the earlier date is already in effect on that date, so it's not between the two.
pub fn Period.has(self, date: Date) -> Bool { @earlier < date <= @later }

// This includes one that came and went between the dates, since land passed through it.
fn Period.overlaps(self, municipality: Municipality) -> Bool {
  municipality.founded <= @later and not (municipality.ended is some(ended) and ended <= @earlier)
}

// Each group is a bracket.
pub fn find(history: History, period: Period) -> Groups {
  // Every municipality on either date is in exactly one bracket.
  claim every id, municipality in history.municipalities {
    if municipality.exists_on(period.earlier) or municipality.exists_on(period.later) {
      any n in 0..result.members.size {
        result.members[n].count_of(id) == 1 and every other in 0..result.members.size {
          other == n or not result.members[other].has(id)
        }
      }
    }
  }

  // No bracket has a municipality that had ended by the earlier date, or came after the later one.
  claim every bracket in result.members {
    every id in bracket {
      history.municipalities.get(id) is some(member)
        and member.founded <= period.later
        and (if member.ended is some(ended) { period.earlier < ended })
    }
  }

  // No land crosses a bracket's edge between the dates.
  claim every event in history.events {
    if period.earlier < event.entry.date <= period.later {
      every giver in event.from {
        every taker in event.to {
          every bracket in result.members { bracket.has(giver) == bracket.has(taker) }
        }
      }
    }
  }

  // Any other way to group the municipalities that land doesn't cross keeps each bracket whole.
  claim every other: List<Size> {
    if keeps_land(
      history.events.filter(event => period.earlier < event.entry.date <= period.later),
      other,
    ) {
      every bracket in result.members {
        every a in bracket {
          every b in bracket { other.get(a) == other.get(b) }
        }
      }
    }
  }

  count = history.municipalities.size
  labels = groups.labels(count, history.events.filter(event => period.has(event.date())))
  groups.gather(
    List.filled_by(count, id => label_if(period.overlaps(history.municipalities[id]), labels[id]))
  )
}

fn label_if(is_wanted: Bool, label: Size) -> Size? {
  if is_wanted { label } else { none }
}

// Whether it was founded between the dates on land that came from no municipality. If so, its
// bracket's municipalities cover more land on the later date.
pub fn Period.is_newcomer(self, municipality: Municipality) -> Bool {
  municipality.is_original and @has(municipality.founded)
}

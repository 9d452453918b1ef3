// Divides municipalities into the smallest groups that exchange no land with each other. Over all
// time those are the lineages, and between two dates they're the brackets.
import graph { UnionFind }
import ./history { Event, Id }

// In these events, land only passes between municipalities that have the same label.
pub spec fn keeps_land(events: [Event], labels: [Size]) -> Bool {
  every event in events {
    every giver in event.from {
      every taker in event.to { labels.get(giver) == labels.get(taker) }
    }
  }
}

pub spec fn are_below(events: [Event], count: Int) -> Bool {
  every event in events {
    (every id in event.from { id < count }) and (every id in event.to { id < count })
  }
}

// Every labeling that keeps the land has each municipality with the first one of its set.
spec fn is_forced(events: [Event], count: Int, sets: UnionFind) -> Bool {
  every other: List<Size> {
    if keeps_land(events, other) {
      every id in 0..count { other.get(id) == other.get(sets.smallest_in_set(id)) }
    }
  }
}

// Labels each of `count` municipalities with the first one in its group.
pub fn labels(count: Size, events: [Event]) -> List<Size> {
  proved require are_below(events, count)
  claim result.size == count and keeps_land(events, result)
  claim every other: List<Size> {
    if keeps_land(events, other) {
      every id in 0..count { other.get(id) == other.get(result[id]) }
    }
  }

  var sets = UnionFind.new()
  for at, event in events {
    // Nothing has been joined needlessly.
    invariant is_forced(events, count, sets)

    // The parties of every event so far have been joined.
    invariant are_joined(events[..at], sets)

    for done, giver in event.from {
      invariant every id in event.from[..done] { is_joined_to(id, event.to, sets) }

      for joined, taker in event.to {
        invariant is_forced(events, count, sets)
        invariant is_joined_to(giver, event.to[..joined], sets)

        _ = sets.union(giver, taker)
      }
    }
  }

  sets.labels(count)
}

spec fn is_joined_to(giver: Id, takers: [Id], sets: UnionFind) -> Bool {
  every taker in takers { sets.smallest_in_set(giver) == sets.smallest_in_set(taker) }
}

spec fn are_joined(events: [Event], sets: UnionFind) -> Bool {
  every event in events {
    every giver in event.from { is_joined_to(giver, event.to, sets) }
  }
}

// `members[n]` lists group n, and `group_of[id]` is the n that a municipality is listed under.
pub type Groups {
  pub readonly members: List<List<Id>> = [],
  pub readonly group_of: List<Size?> = [],
}
  claim every group in @members { not group.is_empty() }
  claim every n, group in @members {
    every id in group { id < @group_of.size and @group_of[id] == n }
  }
  claim every id, group in @group_of {
    if group is some(n) { n < @members.size and @members[n].count_of(id) == 1 }
  }

// Lists the municipalities that share a label together, and leaves out those that have none.
pub fn gather(labels: [Size?]) -> Groups {
  claim result.group_of.size == labels.size
  claim every a in 0..labels.size {
    every b in 0..labels.size {
      (result.group_of[a] == result.group_of[b]) == (labels[a] == labels[b])
    }
  }

  claim every id, label in labels { (result.group_of[id] is none) == (label is none) }

  var groups = Groups {}, numbers = Map<Size, Size>()
  for id, label in labels {
    invariant groups.group_of.size == id
    invariant every _, n in numbers { n < groups.members.size }
    invariant every a, n in numbers {
      every b, m in numbers {
        if n == m { a == b }
      }
    }

    invariant every done in 0..id {
      if labels[done] is some(key) {
        numbers.has(key) and groups.group_of[done] == numbers.get(key)
      } else {
        groups.group_of[done] is none
      }
    }

    groups.add(
      if label is some(key) { numbers.get_or_insert(key, groups.members.size) } else { none }
    )
  }

  groups
}

// Puts the next municipality in a group, which may be a new one.
fn Groups.add(edit self, group: Size?) {
  proved require if group is some(n) { n <= @members.size }
  claim @group_of == old @group_of + [group]
  claim @members.size == (old @members).size + if group == (old @members).size { 1 } else { 0 }

  if group is some(n) {
    if n == @members.size { @members.push([]) }
    @members[n].push(@group_of.size)
  }

  @group_of.push(group)
}

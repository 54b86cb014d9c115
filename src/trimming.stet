// Looks for a smaller or stronger group of neighbors, where there are too many to try every one.
//
// It only plans the stage at one second, which costs far less than a trial of each group that it
// passes. Nothing is claimed of it, since what it finds is then tried like any other group.

import ./goals { Goal }
import ./stages { Group }
import ./supplies { Supplies }

// Neighbors are dropped one at a time from a group of up to this many. More would take minutes, so
// a larger group is first cut down by what each is worth alone.
const max_dropped_singly = 12

// Each round of trading plans this many trades at most, as with six that are called and six that
// aren't. Beyond that it takes those that gain the most by what each is worth alone.
const max_trades = 36

// The group has to reach the goal at this second. Returns one that does so too, with fewer
// neighbors or more flow, or else the same one.
pub fn trimmed(edit supplies: Supplies, called: Group, goal: Goal, at: Int) -> Group {
  claim identical(supplies.muster, (old supplies).muster)

  var group = most_useful_of(edit supplies, called, goal, at)
  while strongest(edit supplies, one_fewer(group), goal, at) is some(rest) {
    is_enough = supplies.at(rest, at).reaches(goal)
    smaller = if is_enough { rest } else { after_trades(edit supplies, rest, goal, at) }
    if not supplies.at(smaller, at).reaches(goal) { break }
    group = smaller
  }

  after_trades(edit supplies, group, goal, at)
}

pub fn one_fewer(group: Group) -> List<Group> { group.map(neighbor => without(group, neighbor)) }

pub fn without(group: Group, dropped: Size) -> Group {
  claim every neighbor: Size {
    result.has(neighbor) == (group.has(neighbor) and neighbor != dropped)
  }

  group.filter(neighbor => neighbor != dropped)
}

// The flow at this second if only this neighbor were called.
fn worth_of(edit supplies: Supplies, neighbor: Size, at: Int) -> Int {
  supplies.at([neighbor], at).flow
}

// Cuts a long list down to as few as still reach the goal, keeping those that are worth the most.
fn most_useful_of(edit supplies: Supplies, group: Group, goal: Goal, at: Int) -> Group {
  if group.size <= max_dropped_singly { return group }

  ranks = group.map(neighbor => (-worth_of(edit supplies, neighbor, at), neighbor))
  ranked = ranks.sorted().map(rank => rank.1)
  var too_few = 0, enough = ranked.size
  while enough - too_few > 1 {
    count = (too_few + enough) / 2
    if supplies.at(ranked[..count].sorted(), at).reaches(goal) {
      enough = count
    } else {
      too_few = count
    }
  }

  ranked[..enough].sorted()
}

// Trades one neighbor for another that's there by this second, until no trade helps.
fn after_trades(edit supplies: Supplies, take group: Group, goal: Goal, at: Int) -> Group {
  in_time = supplies.muster.neighbors_by(at)
  loop {
    others = in_time.filter(neighbor => not group.has(neighbor))
    var trades = group.flat_map(dropped => others.map(other => (dropped, other)))
    if trades.size > max_trades {
      losses = trades.map(((dropped, other)) => {
        loss = worth_of(edit supplies, dropped, at) - worth_of(edit supplies, other, at)
        (loss, dropped, other)
      })

      trades = losses.sorted()[..max_trades].map(((_, dropped, other)) => (dropped, other))
    }

    traded = trades.map(((dropped, other)) => (without(group, dropped) + [other]).sorted())
    best = strongest(edit supplies, traded + [copy group], goal, at) else panic("there's a group")
    if best == group { return group }
    group = best
  }
}

// The group with the most flow at this second, of those that reach the goal if any does. A tie goes
// to the one with the earlier neighbors.
fn strongest(edit supplies: Supplies, groups: [Group], goal: Goal, at: Int) -> Group? {
  groups.sorted().max_by(group => {
    supply = supplies.at(group, at)
    (supply.reaches(goal), supply.flow)
  })
}

// Chooses which neighbors to call.

import ./property { Gpm }
import ./stages { Group, Muster, someone_arrives }
import ./supplies { Supplies }
import ./trials { Call, Trial, Trials, forecasts_match_stages, reaches }
import ./trimming { one_fewer, trimmed, without }

// Tries every group if at most `max_exact` neighbors can get there in time, and otherwise searches.
pub fn whom_to_call(muster: Muster, need: Gpm, max_exact: Size = 6) -> Call {
  claim result.goal.is_for(need)
  claim (result.goal is :need(_)) == reaches(muster, result.group, :need(need))
  claim result.group.is_empty() or reaches(muster, result.group, result.goal)
  claim if reaches(muster, [], result.goal) { result.group.is_empty() }
  claim if reaches(muster, [], :need(need)) { result.group.is_empty() }

  // Without any one that's called, the goal would be reached later or never.
  claim every neighbor in result.group {
    every at: Int {
      if muster.reaches_by(without(result.group, neighbor), result.goal, at) {
        muster.reaches_by(result.group, result.goal, at - 1)
      }
    }
  }

  // The need is met if calling everyone would meet it.
  claim if reaches(muster, muster.able_neighbors(), :need(need)) {
    reaches(muster, result.group, :need(need))
  }

  // If any tanker can get there, at least one is sent.
  claim if muster.can_anyone_come() { muster.stage_times(result.group).size > 0 }

  var supplies = Supplies(muster)
  alone = Trial(edit supplies, [])
  proof forecasts_match_stages(muster, alone, :need(need))
  if alone.reaches(:need(need)) { return Call { goal: :need(need), group: [] } }

  var trials = Trials(muster, alone)

  // If none of ours can get there, the first neighbor to arrive is sent even with no flow to be
  // had, since it brings a load. Trying it is enough for that. The goal is then 0, which any stage
  // reaches, and no other group has a stage sooner, is smaller, or comes first among equals.
  if alone.forecasts.is_empty() {
    first = muster.first_neighbor() else return Call { goal: :stated(0), group: [] }
    trials.add(Trial(edit supplies, [first]))
  }

  Candidates { in_time, near_misses } = candidates(edit supplies, need)
  trials.add(Trial(edit supplies, in_time))
  for group in near_misses { trials.add(Trial(edit supplies, group)) }
  if in_time.size <= max_exact {
    for group in groups_of(in_time) { trials.add(Trial(edit supplies, group)) }
  }

  // Any trial may raise the goal or find a better group. The search only ends once the best has
  // been tried without each of its neighbors, so that nobody is called for nothing.
  loop {
    invariant trials.has(in_time)

    // If anyone can come, the trial of those in time has a stage, and so the best call has one too.
    proof someone_arrives(muster)
    call = trials.best(need)
    if call.group.is_empty() { return call }

    leaner = trimmed(edit supplies, call.group, call.goal, trials.reached_at(call))
    rivals = [leaner] + one_fewer(call.group)
    untried = rivals.first_where(group => not trials.has(group)) else return call
    trials.add(Trial(edit supplies, untried))
  }
}

data Candidates {
  // The neighbors that would be there when the need is first met if everyone were called. Nobody
  // later could help to meet it as soon. If it's never met, it's all who can get there.
  in_time: Group,
  // Those there at any earlier second whose plan would meet the need, but isn't run because the
  // stage before has more flow. Such a group may still meet it once more of ours arrive.
  near_misses: List<Group>,
}

fn candidates(edit supplies: Supplies, need: Gpm) -> Candidates {
  spec muster = (old supplies).muster

  claim identical(supplies.muster, muster)
  claim result.in_time == muster.able_neighbors() or reaches(muster, result.in_time, :need(need))

  able = supplies.muster.able_neighbors()
  var near_misses = List<Group>()
  for at in supplies.muster.stage_times(able) {
    if not supplies.at(able, at).reaches(:need(need)) { continue }

    group = supplies.muster.neighbors_by(at)
    trial = Trial(edit supplies, group)
    proof forecasts_match_stages(muster, trial, :need(need))
    if trial.reaches_at(:need(need)) is some(met_at) and met_at <= at {
      return Candidates { in_time: group, near_misses }
    }

    near_misses.push(group)
  }

  Candidates { in_time: able, near_misses }
}

fn groups_of(neighbors: Group) -> List<Group> {
  var groups: List<Group> = [[]]
  for neighbor in neighbors { groups += groups.map(group => group + [neighbor]) }

  groups
}

// Chooses which neighbors to call.

import ./goals { Goal, Supply }
import ./property { Gpm }
import ./stages { Group, Muster, someone_arrives }
import ./supplies { Supplies }
import ./trimming { one_fewer, trimmed, without }

pub data Call { goal: Goal, group: Group }

// Tries every group if at most `max_exact` neighbors can get there in time, and otherwise searches.
pub fn whom_to_call(muster: Muster, need: Gpm, max_exact: Size = 6) -> Call {
  claim result.goal.is_for(need)
  claim (result.goal is :need(_)) == reaches(muster, result.group, :need(need))
  claim result.group.is_empty() or reaches(muster, result.group, result.goal)
  claim if reaches(muster, [], result.goal) { result.group.is_empty() }
  claim if reaches(muster, [], :need(need)) { result.group.is_empty() }

  // Without any one that's called, the goal would be reached later or never.
  claim every neighbor in result.group {
    every at: Int {
      if muster.reaches_by(without(result.group, neighbor), result.goal, at) {
        muster.reaches_by(result.group, result.goal, at - 1)
      }
    }
  }

  // The need is met if calling everyone would meet it.
  claim if reaches(muster, muster.able_neighbors(), :need(need)) {
    reaches(muster, result.group, :need(need))
  }

  // If any tanker can get there, at least one is sent.
  claim if muster.can_anyone_come() { muster.stage_times(result.group).size > 0 }

  var supplies = Supplies(muster), trials = Trials { muster }
  trials.add(edit supplies, [])
  proof steps_match_stages(muster, trials.tried[0], :need(need))
  if trials.tried[0].reaches(:need(need)) { return Call { goal: :need(need), group: [] } }

  // Even with no flow to be had, the first to arrive would bring a load.
  if trials.tried[0].steps.is_empty() and muster.first_neighbor() is some(first) {
    trials.add(edit supplies, [first])
  }

  in_time = trials.add_those_in_time(edit supplies, need)
  if in_time.size <= max_exact {
    for group in groups_of(in_time) { trials.add(edit supplies, group) }
  }

  // Any trial may raise the goal or find a better group. The search only ends once the best has
  // been tried without each of its neighbors, so that nobody is called for nothing.
  loop {
    invariant trials.tried.size > 0 and trials.tried[0].group == [] and trials.settles(need)

    proof someone_arrives(muster)
    call = trials.best(need)
    if call.group.is_empty() { return call }

    trial = trials.tried.first_where(trial => trial.group == call.group) else panic("it was tried")
    at = trial.reaches_at(call.goal) else panic("a group that's called reaches the goal")
    rivals = [trimmed(edit supplies, call.group, call.goal, at)] + one_fewer(call.group)
    untried = rivals.first_where(group => not trials.has(group)) else return call
    trials.add(edit supplies, untried)
  }
}

fn goal_for(need: Gpm, tried: [Trial]) -> Goal {
  if tried.any(trial => trial.reaches(:need(need))) { return :need(need) }

  most = tried.map(trial => trial.most()).max() else 0
  :stated((98 * most).ceil_div(100))
}

fn groups_of(neighbors: Group) -> List<Group> {
  var groups: List<Group> = [[]]
  for neighbor in neighbors { groups += groups.map(group => group + [neighbor]) }

  groups
}

// The supply of a fresh plan for those that are there by some second.
data Step { at: Int, supply: Supply }

// What calling a group would bring. Each stage has the most flow of any step up to its own.
data Trial { group: Group, steps: List<Step> }

fn Trial.most(self) -> Int { @steps.map(step => step.supply.flow).max() else 0 }

fn Trial.reaches_at(self, goal: Goal) -> Int? {
  @steps.first_where(step => step.supply.reaches(goal) and @adopts(step))?.at
}

fn Trial.reaches(self, goal: Goal) -> Bool { @reaches_at(goal) is not none }

// A plan with less flow than an earlier one is never run, even if it would meet a larger need.
fn Trial.adopts(self, step: Step) -> Bool {
  not @steps.any(earlier => earlier.at < step.at and earlier.supply.flow > step.supply.flow)
}

// The groups that have been tried.
type Trials { muster: read Muster, tried: List<Trial> = [] }
  claim every trial in @tried { is_true_trial(@muster, trial) }

fn Trials.has(self, group: Group) -> Bool { @tried.any(trial => trial.group == group) }

fn Trials.add(edit self, edit supplies: Supplies, group: Group) {
  proved require identical(supplies.muster, @muster)
  claim identical(supplies.muster, @muster)
  claim identical(@muster, old @muster)
  claim @tried.size == (old @tried).size + 1 and (old @tried).is_prefix_of(@tried)
  claim @tried[@tried.size - 1].group == group

  var steps = List<Step>()
  times = @muster.stage_times(group)
  for done, at in times {
    invariant steps.size == done and every i, step in steps { step.at == times[i] }
    invariant every step in steps {
      @muster.is_true_supply(@muster.there_by(group, step.at), step.supply)
    }

    steps.push(Step { at, supply: supplies.at(group, at) })
  }

  @tried.push(Trial { group, steps })
}

// Tries those that would be there when the need is first met if everyone were called, and returns
// them. Nobody later could help to meet it as soon. If it's never met, that's all who can get
// there.
fn Trials.add_those_in_time(edit self, edit supplies: Supplies, need: Gpm) -> Group {
  proved require identical(supplies.muster, @muster)
  claim identical(supplies.muster, @muster)
  claim identical(@muster, old @muster), (old @tried).is_prefix_of(@tried), @settles(need)

  able = @muster.able_neighbors()
  for at in @muster.stage_times(able) {
    if not supplies.at(able, at).reaches(:need(need)) { continue }
    group = @muster.neighbors_by(at)
    @add(edit supplies, group)
    trial = @tried[@tried.size - 1]
    proof steps_match_stages(@muster, trial, :need(need))
    if trial.reaches_at(:need(need)) is some(met_at) and met_at <= at { return group }
  }

  @add(edit supplies, able)
  able
}

// Some trial meets the need, or else calling everyone has been tried.
spec fn Trials.settles(self, need: Gpm) -> Bool {
  any trial in @tried {
    trial.group == @muster.able_neighbors() or reaches(@muster, trial.group, :need(need))
  }
}

// The first trial has to be that of calling nobody.
fn Trials.best(self, need: Gpm) -> Call {
  claim result.goal.is_for(need)
  claim if @tried[0].group == [] {
    (result.goal is :need(_)) == reaches(@muster, result.group, :need(need))
  }

  claim result.group.is_empty() or reaches(@muster, result.group, result.goal)
  claim if reaches(@muster, @tried[0].group, result.goal) { result.group.is_empty() }
  claim every trial in @tried {
    if @tried[0].group == [] and reaches(@muster, trial.group, :need(need)) {
      reaches(@muster, result.group, :need(need))
    }
  }

  claim every trial in @tried {
    every at: Int {
      if trial.group.size < result.group.size and @muster.reaches_by(trial.group, result.goal, at) {
        @muster.reaches_by(result.group, result.goal, at - 1)
      }
    }
  }

  claim every trial in @tried {
    if @tried[0].group == [] and @muster.stage_times(trial.group).size > 0 {
      @muster.stage_times(result.group).size > 0
    }
  }

  goal = goal_for(need, @tried)
  prove every trial in @tried {
    tells_when(@muster, trial, goal) and tells_when(@muster, trial, :need(need))
  } by {
    steps_match_stages(@muster, trial, goal)

    // The claims speak of the need too, even where the goal is lower.
    steps_match_stages(@muster, trial, :need(need))
  }

  nobody_arrives = @tried.all(trial => trial.steps.is_empty())
  if @tried[0].reaches(goal) or nobody_arrives { return Call { goal, group: [] } }

  ranks = @tried.filter_map(trial => {
    (try trial.reaches_at(goal), trial.group.size, -trial.most(), trial.group)
  })

  (_soonest, _, _, group) = ranks.min() else panic("the group with the most flow reaches the goal")
  prove any trial in @tried { trial.group == group and trial.reaches_at(goal) == _soonest }
  prove every rank in ranks {
    _soonest < rank.0 or (_soonest == rank.0 and group.size <= rank.1)
  }

  Call { goal, group }
}

spec fn reaches(muster: Muster, group: Group, goal: Goal) -> Bool {
  muster.reaches_by(group, goal, Int.max_value())
}

spec fn is_true_trial(muster: Muster, trial: Trial) -> Bool {
  trial.steps.map(step => step.at) == muster.stage_times(trial.group)
    and every step in trial.steps {
      muster.is_true_supply(muster.there_by(trial.group, step.at), step.supply)
    }
}

// The trial's methods say whether its group's stages reach this goal, and when.
spec fn tells_when(muster: Muster, trial: Trial, goal: Goal) -> Bool {
  if trial.reaches_at(goal) is some(first) {
    reaches(muster, trial.group, goal)
      and every at: Int { muster.reaches_by(trial.group, goal, at) == (first <= at) }
  } else {
    (goal.flow() <= 0 or trial.most() < goal.flow()) and not reaches(muster, trial.group, goal)
  }
}

proof fn steps_match_stages(muster: Muster, trial: Trial, goal: Goal) {
  require is_true_trial(muster, trial)
  claim tells_when(muster, trial, goal)

  prove every step in trial.steps {
    trial.adopts(step) == muster.is_adopted(trial.group, step.at)
  }

  // The first step that has the whole flow is always adopted.
  if trial.steps.first_where(step => step.supply.flow >= goal.flow()) is some(first) {
    prove trial.adopts(first) and first.supply.reaches(goal)
  }
}

// Works out what calling a group of neighbors would bring, and ranks the groups that were tried.

import ./goals { Goal, Supply }
import ./property { Gpm }
import ./stages { Group, Muster }
import ./supplies { Supplies }

// The supply of a fresh plan for those that are there by some second.
pub data Forecast { at: Int, supply: Supply }

// What calling a group would bring. Each stage has the most flow of any forecast up to its own.
pub data Trial { group: Group, forecasts: List<Forecast> }

pub fn Trial.new(edit supplies: Supplies, group: Group) -> Trial {
  spec muster = (old supplies).muster

  claim identical(supplies.muster, muster)
  claim result.group == group and is_true_trial(muster, result)

  var forecasts = List<Forecast>()
  times = supplies.muster.stage_times(group)
  for done, at in times {
    invariant forecasts.size == done and every i, forecast in forecasts { forecast.at == times[i] }
    invariant every forecast in forecasts {
      muster.is_true_supply(muster.there_by(group, forecast.at), forecast.supply)
    }

    forecasts.push(Forecast { at, supply: supplies.at(group, at) })
  }

  Trial { group, forecasts }
}

fn Trial.most(self) -> Int {
  @forecasts.map(forecast => forecast.supply.flow).max() else 0
}

pub fn Trial.reaches_at(self, goal: Goal) -> Int? {
  @forecasts.first_where(forecast => forecast.supply.reaches(goal) and @adopts(forecast))?.at
}

pub fn Trial.reaches(self, goal: Goal) -> Bool { @reaches_at(goal) is not none }

// A plan with less flow than an earlier one is never run, even if it would meet a larger need.
fn Trial.adopts(self, forecast: Forecast) -> Bool {
  not @forecasts.any(
    earlier => earlier.at < forecast.at and earlier.supply.flow > forecast.supply.flow
  )
}

pub data Call { goal: Goal, group: Group }

// The groups that have been tried, starting with that of calling nobody.
pub type Trials { pub readonly muster: read Muster, pub readonly tried: List<Trial> }
  claim @tried.size > 0 and @tried[0].group == []
  claim every trial in @tried { is_true_trial(@muster, trial) }

pub fn Trials.new(muster: Muster, alone: Trial) -> Trials {
  proved require alone.group == [] and is_true_trial(muster, alone)

  Trials { muster, tried: [alone] }
}

pub fn Trials.has(self, group: Group) -> Bool { @tried.any(trial => trial.group == group) }

pub fn Trials.add(edit self, take trial: Trial) {
  proved require is_true_trial(@muster, trial)
  claim identical(@muster, old @muster), @tried == old @tried + [old trial]

  @tried.push(trial)
}

// Calls nobody if ours reach the goal alone. Otherwise it's the group that reaches it soonest, and
// then the one with the fewest neighbors, the most flow, and the earliest in the list. Someone has
// to arrive in at least one trial.
pub fn Trials.best(self, need: Gpm) -> Call {
  claim result.goal.is_for(need)
  claim (result.goal is :need(_)) == reaches(@muster, result.group, :need(need))
  claim result.group.is_empty() or reaches(@muster, result.group, result.goal)
  claim if reaches(@muster, [], result.goal) { result.group.is_empty() }
  claim every trial in @tried {
    if reaches(@muster, trial.group, :need(need)) { reaches(@muster, result.group, :need(need)) }
  }

  claim every trial in @tried {
    every at: Int {
      if trial.group.size < result.group.size and @muster.reaches_by(trial.group, result.goal, at) {
        @muster.reaches_by(result.group, result.goal, at - 1)
      }
    }
  }

  claim every trial in @tried {
    if @muster.stage_times(trial.group).size > 0 { @muster.stage_times(result.group).size > 0 }
  }

  goal = goal_for(need, @tried)
  prove every trial in @tried {
    tells_when(@muster, trial, goal) and tells_when(@muster, trial, :need(need))
  } by {
    forecasts_match_stages(@muster, trial, goal)

    // The claims speak of the need too, even where the goal is lower.
    forecasts_match_stages(@muster, trial, :need(need))
  }

  if @tried[0].reaches(goal) { return Call { goal, group: [] } }

  ranks = @tried.filter_map(trial => {
    (try trial.reaches_at(goal), trial.group.size, -trial.most(), trial.group)
  })

  (_soonest, _, _, group) = ranks.min() else panic("the group with the most flow reaches the goal")
  prove any trial in @tried { trial.group == group and trial.reaches_at(goal) == _soonest }

  Call { goal, group }
}

// The second at which a call that `best` chose reaches its goal.
pub fn Trials.reached_at(self, call: Call) -> Int {
  trial = @tried.first_where(trial => trial.group == call.group) else panic("it was tried")
  trial.reaches_at(call.goal) else panic("a group that's called reaches the goal")
}

fn goal_for(need: Gpm, tried: [Trial]) -> Goal {
  if tried.any(trial => trial.reaches(:need(need))) { return :need(need) }

  most = tried.map(trial => trial.most()).max() else 0
  :stated((98 * most).ceil_div(100))
}

pub spec fn reaches(muster: Muster, group: Group, goal: Goal) -> Bool {
  muster.reaches_by(group, goal, Int.max_value())
}

pub spec fn is_true_trial(muster: Muster, trial: Trial) -> Bool {
  trial.forecasts.map(forecast => forecast.at) == muster.stage_times(trial.group)
    and every forecast in trial.forecasts {
      muster.is_true_supply(muster.there_by(trial.group, forecast.at), forecast.supply)
    }
}

// The trial's methods say whether its group's stages reach this goal, and when.
pub spec fn tells_when(muster: Muster, trial: Trial, goal: Goal) -> Bool {
  if trial.reaches_at(goal) is some(first) {
    reaches(muster, trial.group, goal)
      and every at: Int { muster.reaches_by(trial.group, goal, at) == (first <= at) }
  } else {
    (goal.flow() <= 0 or trial.most() < goal.flow()) and not reaches(muster, trial.group, goal)
  }
}

pub proof fn forecasts_match_stages(muster: Muster, trial: Trial, goal: Goal) {
  require is_true_trial(muster, trial)
  claim tells_when(muster, trial, goal)

  prove every forecast in trial.forecasts {
    trial.adopts(forecast) == muster.is_adopted(trial.group, forecast.at)
  }

  // The first forecast that has the whole flow is always adopted.
  if trial.forecasts.first_where(forecast => forecast.supply.flow >= goal.flow()) is some(first) {
    prove trial.adopts(first) and first.supply.reaches(goal)
  }
}

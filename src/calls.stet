// Chooses which neighbors to call.

import ./property { Gpm }
import ./stages { Group, Muster }

pub data Call { goal: Int, group: Group }

pub fn whom_to_call(muster: Muster, need: Gpm) -> Call {
  var trials = Trials { muster }
  trials.add([])
  if trials.most() >= need { return Call { goal: need, group: [] } }

  for group in groups_of(muster.able_neighbors()) { trials.add(group) }
  trials.best(need)
}

// `most` is the most flow that any group gives.
fn goal_for(need: Gpm, most: Int) -> Int {
  if most >= need { need } else { (98 * most).ceil_div(100) }
}

fn groups_of(neighbors: Group) -> List<Group> {
  var groups: List<Group> = [[]]
  for neighbor in neighbors { groups += groups.map(group => group + [neighbor]) }
  groups
}

// The flow of a fresh plan for those that are there by some second.
data Step { at: Int, flow: Int }

// What calling a group would bring. Each stage has the most flow of any step up to its own.
data Trial { group: Group, steps: List<Step> }

fn Trial.most(self) -> Int { @steps.map(step => step.flow).max() else 0 }

fn Trial.reaches_at(self, goal: Int) -> Int? { @steps.first_where(step => step.flow >= goal)?.at }

// The groups that have been tried.
type Trials {
  muster: Muster,
  tried: List<Trial> = [],
  // The flow of each set of tankers that has been planned. Many groups share their early stages.
  flows: Map<List<Size>, Int> = Map(),
}

fn Trials.add(edit self, group: Group) {
  var steps = List<Step>()
  for at in @muster.stage_times(group) { steps.push(Step { at, flow: @flow_at(group, at) }) }
  @tried.push(Trial { group, steps })
}

fn Trials.flow_at(edit self, group: Group, at: Int) -> Int {
  there = @muster.there_by(group, at)
  if @flows.get(there) is some(known) { return known }

  flow = @muster.shuttle_of(there).flow
  @flows[there] = flow
  flow
}

fn Trials.most(self) -> Int { @tried.map(trial => trial.most()).max() else 0 }

// The first trial has to be that of calling nobody.
fn Trials.best(self, need: Gpm) -> Call {
  goal = goal_for(need, @most())
  if @tried[0].most() >= goal { return Call { goal, group: [] } }

  ranks = @tried.filter_map(trial => {
    (try trial.reaches_at(goal), trial.group.size, -trial.most(), trial.group)
  })

  (_, _, _, group) = ranks.min() else panic("the group with the most flow reaches the goal")
  Call { goal, group }
}

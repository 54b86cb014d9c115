// Chooses which neighbors to call.

import ./property { Gpm }
import ./stages { Group, Muster }

pub data Call { goal: Int, group: Group }

// Tries every group if at most `max_exact` neighbors can get there, and otherwise searches.
pub fn whom_to_call(muster: Muster, need: Gpm, max_exact: Size = 6) -> Call {
  var trials = Trials { muster }
  trials.add([])
  if trials.most() >= need { return Call { goal: need, group: [] } }

  able = muster.able_neighbors()
  first_groups: List<Group> = if able.size <= max_exact { groups_of(able) } else { [able] }
  for group in first_groups { trials.add(group) }

  // Any trial may raise the goal or find a better group. The search only ends once the best has
  // been tried without each of its neighbors, so that nobody is called for nothing.
  loop {
    call = trials.best(need)
    if call.group.is_empty() { return call }

    rivals = [trials.leaner_than(call)] + one_fewer(call.group)
    untried = rivals.first_where(group => not trials.has(group)) else return call
    trials.add(untried)
  }
}

// `most` is the most flow that any group gives.
fn goal_for(need: Gpm, most: Int) -> Int {
  if most >= need { need } else { (98 * most).ceil_div(100) }
}

fn groups_of(neighbors: Group) -> List<Group> {
  var groups: List<Group> = [[]]
  for neighbor in neighbors { groups += groups.map(group => group + [neighbor]) }
  groups
}

fn one_fewer(group: Group) -> List<Group> {
  group.map(dropped => group.filter(neighbor => neighbor != dropped))
}

// The flow of a fresh plan for those that are there by some second.
data Step { at: Int, flow: Int }

// What calling a group would bring. Each stage has the most flow of any step up to its own.
data Trial { group: Group, steps: List<Step> }

fn Trial.most(self) -> Int { @steps.map(step => step.flow).max() else 0 }

fn Trial.reaches_at(self, goal: Int) -> Int? { @steps.first_where(step => step.flow >= goal)?.at }

// The groups that have been tried.
type Trials {
  muster: Muster,
  tried: List<Trial> = [],
  // The flow of each set of tankers that has been planned. Many groups share their early stages.
  flows: Map<List<Size>, Int> = Map(),
}

fn Trials.has(self, group: Group) -> Bool { @tried.any(trial => trial.group == group) }

fn Trials.add(edit self, group: Group) {
  var steps = List<Step>()
  for at in @muster.stage_times(group) { steps.push(Step { at, flow: @flow_at(group, at) }) }
  @tried.push(Trial { group, steps })
}

fn Trials.flow_at(edit self, group: Group, at: Int) -> Int {
  there = @muster.there_by(group, at)
  if @flows.get(there) is some(known) { return known }

  flow = @muster.shuttle_of(there).flow
  @flows[there] = flow
  flow
}

fn Trials.most(self) -> Int { @tried.map(trial => trial.most()).max() else 0 }

// The first trial has to be that of calling nobody.
fn Trials.best(self, need: Gpm) -> Call {
  goal = goal_for(need, @most())
  if @tried[0].most() >= goal { return Call { goal, group: [] } }

  ranks = @tried.filter_map(trial => {
    (try trial.reaches_at(goal), trial.group.size, -trial.most(), trial.group)
  })

  (_, _, _, group) = ranks.min() else panic("the group with the most flow reaches the goal")
  Call { goal, group }
}

// Looks for a smaller or stronger group that reaches the goal as soon as this call does. It only
// plans the stage at that second, which costs far less than a trial of each group that it passes.
fn Trials.leaner_than(edit self, call: Call) -> Group {
  trial = @tried.first_where(trial => trial.group == call.group) else panic("it was tried")
  at = trial.reaches_at(call.goal) else panic("a group that's called reaches the goal")
  var group = copy call.group
  while @strongest(one_fewer(group), at) is some(rest) {
    smaller = if @flow_at(rest, at) >= call.goal { rest } else { @after_swaps(rest, at) }
    if @flow_at(smaller, at) < call.goal { break }
    group = smaller
  }

  @after_swaps(group, at)
}

// Trades one neighbor for another that's there by this second, until no trade helps.
fn Trials.after_swaps(edit self, take group: Group, at: Int) -> Group {
  in_time = @muster.able_neighbors().filter(neighbor => @muster.neighbor_arrives_at(neighbor) <= at)
  loop {
    others = in_time.filter(neighbor => not group.has(neighbor))
    swaps = one_fewer(group).flat_map(rest => others.map(other => (rest + [other]).sorted()))
    best = @strongest(swaps + [copy group], at) else panic("there's a group")
    if best == group { return group }
    group = best
  }
}

// The group with the most flow at this second. A tie goes to the one with the earlier neighbors.
fn Trials.strongest(edit self, groups: [Group], at: Int) -> Group? {
  groups.sorted().max_by(group => @flow_at(group, at))
}

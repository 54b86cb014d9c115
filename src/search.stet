// Decides which source each tanker uses, if any.

import ./drill { slowed_by_waits }
import ./guess { guessed_flow }
import ./queues { Run, settle }
import ./scene { Scene }

// The runs that one tanker could make, with at most one for each source.
pub type Choices = List<Run>

// A run for each tanker, or none for one that stays out of the shuttle.
pub type Assignment = List<Run?>

// A plan with up to this many possible assignments tries them all. That covers six tankers with
// three sources, or five with four.
const max_assignments_tried = 5000

// A climb drills every small change if the tankers have up to this many runs between them, as with
// sixteen tankers and four sources. Beyond that there are thousands, so it drills the likeliest.
const max_runs_climbed_in_full = 64
const max_likely_changes = 120

// Tries every assignment if there are few enough, and otherwise climbs. After a small change to the
// scene or the fleet, pass the assignment from before as `known`, to climb from just that one.
pub fn best_assignment(
  scene: Scene,
  fleet: [Choices],
  known: read Assignment? = none,
) -> Assignment {
  usable = with_water(scene, fleet)
  if can_try_all(usable) {
    try_all(scene, usable)
  } else if known is some(first) {
    climb(scene, usable, first)
  } else {
    climb_from_both_ends(scene, usable)
  }
}

// What's found with and without `known`, with the better first. Either search may miss what the
// other finds, unless they'd both try every assignment.
pub fn best_by_both(scene: Scene, fleet: [Choices], known: Assignment) -> List<Assignment> {
  claim result.has(best_assignment(scene, fleet))

  fresh = best_assignment(scene, fleet)
  if can_try_all(with_water(scene, fleet)) { return [fresh] }

  climbed = best_assignment(scene, fleet, known)
  if merit(scene, climbed) > merit(scene, fresh) { [climbed, fresh] } else { [fresh, climbed] }
}

pub fn flow_of(scene: Scene, assignment: Assignment) -> Int { merit(scene, assignment).0 }

// Leaves out the runs to sources that have too little water for them.
fn with_water(scene: Scene, fleet: [Choices]) -> List<Choices> {
  fleet.map(choices => choices.filter(run => scene.reserves.can_supply(run.source, run.gallons)))
}

fn quickest(choices: Choices) -> Run? { choices.min_by(run => run.seconds) }

fn nobody(fleet: [Choices]) -> Assignment { List.filled(fleet.size, none) }

fn can_try_all(fleet: [Choices]) -> Bool {
  var assignments = 1
  for choices in fleet {
    assignments *= choices.size + 1
    if assignments > max_assignments_tried { return false }
  }

  true
}

// More flow is better, and then fewer tankers on the road, and then shorter trips.
type Merit = (Int, Int, Int)

fn merit(scene: Scene, assignment: Assignment) -> Merit {
  slowed = slowed_by_waits(scene, assignment.filter_map(run => run))
  merit_with(settle(scene, slowed).flow(slowed), assignment)
}

fn merit_with(flow: Int, assignment: Assignment) -> Merit {
  (flow, -assignment.count(run => run is not none), -assignment.sum(run => run?.seconds else 0))
}

// No waits could give more flow than this.
fn flow_ceiling(scene: Scene, assignment: Assignment) -> Int {
  var hauled = List.filled(scene.property.sources.size, 0)
  for choice in assignment {
    if choice is some(run) {
      hauled[run.source] += (60 * run.gallons).ceil_div(run.seconds)
    }
  }

  for source, edit flow in hauled { flow = min(flow, scene.most_from(source)) }

  min(hauled.sum(), scene.property.dump.max_flow)
}

// The best assignment so far.
type Best { assignment: Assignment, merit: Merit }

fn Best.new(scene: Scene, assignment: Assignment) -> Best {
  Best { assignment, merit: merit(scene, assignment) }
}

fn Best.consider(edit self, scene: Scene, assignment: Assignment) {
  // The drill is nearly all of a plan's work, so it's skipped for an assignment that can't win.
  if flow_ceiling(scene, assignment) < @merit.0 { return }

  its_merit = merit(scene, assignment)
  if its_merit > @merit { (@assignment, @merit) = (assignment, its_merit) }
}

fn try_all(scene: Scene, fleet: [Choices]) -> Assignment {
  var best = Best(scene, nobody(fleet))

  // This counts like an odometer, whose wheel for a tanker shows 0 for no run and 1 for its first.
  var wheels = List.filled(fleet.size, 0)
  var trial = copy best.assignment
  var tanker = 0
  while tanker < fleet.size {
    if fleet[tanker].get(wheels[tanker]) is some(run) {
      (wheels[tanker], trial[tanker]) = (wheels[tanker] + 1, run)
      best.consider(scene, trial)
      tanker = 0
    } else {
      (wheels[tanker], trial[tanker]) = (0, none)
      tanker += 1
    }
  }

  best.assignment
}

// A climb can stop short of the best, and two from opposite ends seldom both do.
fn climb_from_both_ends(scene: Scene, fleet: [Choices]) -> Assignment {
  var best = Best(scene, climb(scene, fleet, nobody(fleet)))
  best.consider(scene, climb(scene, fleet, fleet.map(quickest)))
  best.assignment
}

// Makes small changes until none helps.
fn climb(
  scene: Scene,
  fleet: [Choices],
  first: Assignment,
  max_runs: Size = max_runs_climbed_in_full,
) -> Assignment {
  // Even a large fleet ends by trying every move, so that no tanker stays out that could add flow.
  steps: List<Step> = if fleet.sum(choices => choices.size) <= max_runs {
    [:best_of(:move), :best_of(:displace)]
  } else {
    [:likely(:move), :likely(:displace), :best_of(:move)]
  }

  var best = Best(scene, first)
  loop {
    start = copy best
    for step in steps {
      match step {
        :best_of(change) =>
          each_change(change, start.assignment, fleet, trial => best.consider(scene, trial))
        :likely(change) => best.consider_likely(scene, fleet, change)
      }

      if best.merit != start.merit { break }
    }

    if best.merit == start.merit { return best.assignment }
  }
}

// A step drills every change of one kind and makes the best, or just the likely ones until one
// helps.
type Step = best_of(Change) | likely(Change)

type Change =
  // One tanker goes to another source, or out of the shuttle.
  | move
  // One goes to another's source, and that other one is moved. This gets past a source that's full
  // of tankers that would do better elsewhere.
  | displace

fn each_change(change: Change, start: Assignment, fleet: [Choices], visit: fn(Assignment)) {
  for moved, taken in start {
    if change is :move {
      each_move(start, moved, fleet[moved], visit)
      continue
    }

    source = taken?.source else continue
    for tanker, choices in fleet {
      if start[tanker]?.source == source { continue }
      var trial = copy start
      trial[tanker] = choices.first_where(run => run.source == source) else continue
      each_move(trial, moved, fleet[moved], visit)
    }
  }
}

fn each_move(start: Assignment, tanker: Size, choices: Choices, visit: fn(Assignment)) {
  var trial = copy start
  trial[tanker] = none
  if start[tanker] is not none { visit(trial) }
  for run in choices {
    if start[tanker]?.source == run.source { continue }
    trial[tanker] = run
    visit(trial)
  }
}

// Makes the first of the likely changes that a drill shows to help, if any does. Drilling them all
// to find the best would take too long, and the climb's next round can still make a better one.
fn Best.consider_likely(edit self, scene: Scene, fleet: [Choices], change: Change) {
  before = @merit
  for (_, trial) in @likely_changes(scene, fleet, change) {
    @consider(scene, trial)
    if @merit != before { return }
  }
}

// The changes with the best guessed flows, from the best down. A guess is usually a little high, so
// a change that's guessed to lose flow is left out.
fn Best.likely_changes(
  self,
  scene: Scene,
  fleet: [Choices],
  change: Change,
) -> List<(Merit, Assignment)> {
  var likeliest = List<(Merit, Assignment)>()
  each_change(change, @assignment, fleet, trial => {
    guess = merit_with(guessed_flow(scene, trial), trial)
    rank = likeliest.partition_point(((other, _)) => other >= guess)
    if guess.0 >= @merit.0 and rank < max_likely_changes {
      likeliest.insert(rank, (guess, trial))
      likeliest.truncate(max_likely_changes)
    }
  })

  likeliest
}

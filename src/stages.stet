// Plans the shuttle again each time that tankers arrive.

import ./arrivals { Arrival, Responder, arrival_of }
import ./bottleneck { Bottleneck, bottleneck }
import ./bridges { bridge_for_everyone }
import ./goals { Goal, Supply }
import ./lineup { Lineup }
import ./planning { plan_for }
import ./property { Junction }
import ./renumbering { is_rising, none_is_listed_twice, picking_is_sound }
import ./rules
import ./scene { Scene }
import ./schedule { Flow, Shuttle, any_flow, staying_out }
import ./survey { Survey }
import ./trips { Trip }

pub data Stage {
  // A second at which one or more tankers arrive.
  at: Int,
  // The whole shuttle of those that are there by then. The company's tankers are numbered by their
  // positions in its list, and the neighbors as if their whole list came after that one.
  shuttle: Shuttle,
}

// Some neighbors, by their positions in the caller's list, from the lowest up.
pub type Group = List<Size>

// Everyone who could come to one fire. Each list has the company's tankers and then the neighbors.
pub type Muster {
  pub readonly survey: Survey,
  // How many are the company's own.
  pub readonly ours: Size,
  stations: List<Junction>,
  pub readonly arrivals: List<Arrival?>,
}
  claim @ours <= @arrivals.size == @survey.tankers.size

pub fn Muster.new(scene: Scene, ours: [Responder], neighbors: [Responder]) -> Muster {
  from scene

  everyone = ours + neighbors
  survey = Survey(scene, everyone.map(responder => responder.tanker))
  stations = everyone.map(responder => responder.station)
  arrivals = everyone.map(responder => arrival_of(scene.property, responder))
  Muster { survey, ours: ours.size, stations, arrivals }
}

// The stages if this group is called.
pub fn Muster.stages(self, group: Group) -> List<Stage> {
  claim every stage in result { @is_true_stage(group, stage) }
  claim rules.never_loses_flow(result)
  claim rules.has_each_stage(@ours, group, @arrivals, result)
  claim every goal: Goal, at: Int {
    rules.reaches_by(@survey.scene.property, @survey.scene.reserves, result, goal, at)
      == @reaches_by(group, goal, at)
  }

  var stages = List<Stage>()
  times = @stage_times(group)
  for done, at in times {
    invariant stages.size == done and every i, stage in stages { stage.at == times[i] }
    invariant every stage in stages { @is_true_stage(group, stage) }
    invariant every stage in stages { stage.shuttle.flow >= @fresh_at(group, stage.at).flow }

    invariant every stage in stages {
      if @is_adopted(group, stage.at) { @runs_plan(group, stage.at, stage.shuttle) }
    }

    invariant every stage in stages {
      any second in times {
        second <= stage.at
          and @is_adopted(group, second)
          and @runs_plan(group, second, stage.shuttle)
      }
    }

    invariant every stage in stages {
      every trip in stage.shuttle.trips {
        rules.is_there(@ours, group, @arrivals, trip.tanker, stage.at)
      }
    }

    there = @there_by(group, at)
    var shuttle = @shuttle_of(there)

    // The search for a large fleet can miss a plan that it found for a smaller one.
    if stages.last()?.shuttle is some(before) and before.flow > shuttle.flow {
      shuttle = @with_rest_idle(there, before.flow, before.trips)
    }

    stages.push(Stage { at, shuttle })
  }

  stages
}

pub fn Muster.stage_times(self, group: Group) -> List<Int> {
  claim every i, at in result {
    every j in 0..i { result[j] < at }
  }

  claim every at: Int {
    result.has(at) == rules.is_arrival_time(@ours, group, @arrivals, at)
  }

  var times = @coming(group).filter_map(tanker => @arrivals[tanker]?.at).sorted()
  times.dedup()
  times
}

pub fn Muster.there_by(self, group: Group, at: Int) -> List<Size> {
  claim is_rising(result)
  claim every tanker: Size {
    result.has(tanker) == rules.is_there(@ours, group, @arrivals, tanker, at)
  }

  @coming(group).filter(tanker => @arrivals[tanker] is some(arrival) and arrival.at <= at)
}

// Those that have no way to the fire.
pub fn Muster.unable(self) -> List<Size> { @everyone().filter(tanker => @arrivals[tanker] is none) }

pub fn Muster.able_neighbors(self) -> Group {
  claim every neighbor: Size {
    result.has(neighbor) == (@arrivals.get(@ours + neighbor) is some(some(_)))
  }

  neighbors = Group.filled_by(@arrivals.size - @ours, neighbor => neighbor)
  neighbors.filter(neighbor => @arrivals[@ours + neighbor] is not none)
}

// The neighbor that would arrive first, and of equals the earliest in the list.
pub fn Muster.first_neighbor(self) -> Size? {
  @able_neighbors().min_by(neighbor => @neighbor_arrives_at(neighbor))
}

pub fn Muster.neighbors_by(self, at: Int) -> Group {
  @able_neighbors().filter(neighbor => @neighbor_arrives_at(neighbor) <= at)
}

pub fn Muster.neighbor_arrives_at(self, neighbor: Size) -> Int {
  @arrivals[@ours + neighbor]?.at else panic("only able neighbors are in a group")
}

fn Muster.coming(self, group: Group) -> List<Size> {
  @everyone().filter(tanker => tanker < @ours or group.has(tanker - @ours))
}

fn Muster.everyone(self) -> List<Size> { List<Size>.filled_by(@arrivals.size, tanker => tanker) }

pub fn Muster.supply_of(self, shuttle: Shuttle) -> Supply { Supply(@survey.scene, shuttle) }

// The supply of a plan for these tankers that owes nothing to an earlier stage.
pub fn Muster.fresh_supply(self, there: [Size]) -> Supply {
  claim @is_true_supply(there, result)

  @supply_of(@shuttle_of(there))
}

// Plans just these tankers, which keep their numbers in the muster.
fn Muster.shuttle_of(self, there: [Size]) -> Shuttle {
  claim if is_rising(there) { @is_true_shuttle(there, result) }
  claim every trip in result.trips { there.has(trip.tanker) }

  shuttle = plan_for(@survey.pick(there)).shuttle
  trips = shuttle.trips.map(trip => Trip { ..trip, tanker: there[trip.tanker] })
  spec scene = @survey.scene
  spec picked = Lineup { tankers: there.map(tanker => @survey.tankers[tanker]), positions: there }
  prove if is_rising(there) { @can_keep_up(trips, shuttle.flow) } by {
    picking_is_sound(scene.property, scene.reserves, @survey.tankers, picked, shuttle, trips)
  }

  @with_rest_idle(there, shuttle.flow, trips)
}

pub fn Muster.bottleneck_of(self, group: Group, stage: Stage) -> Bottleneck {
  bottleneck(plan_for(@survey.pick(@there_by(group, stage.at))).draft, stage.shuttle)
}

// What keeps the need from being met, given the last stage if anyone arrives. Weight limits come
// first, since they may be why more tankers aren't there.
pub fn Muster.cause_of_shortfall(self, group: Group, last: read Stage?) -> Bottleneck {
  enough = if last is some(stage) { stage.shuttle.tankers_share() } else { any_flow }
  if bridge_for_everyone(@survey, @stations, enough) is some(road) { return :bridge(road) }

  if last is some(stage) { @bottleneck_of(group, stage) } else { :tankers }
}

fn Muster.with_rest_idle(self, there: [Size], flow: Flow, take trips: List<Trip>) -> Shuttle {
  claim result.flow == flow and result.trips == old trips
  claim if is_rising(there)
      and (every trip in result.trips { there.has(trip.tanker) })
      and @can_keep_up(result.trips, flow) {
    @is_true_shuttle(there, result)
  }

  rest = there.filter(tanker => not trips.any(trip => trip.tanker == tanker))
  idle = rest.map(tanker => staying_out(tanker, @survey.fleet[tanker]))
  prove if is_rising(there) and @can_keep_up(trips, flow) {
    every tanker: Size {
      trips.count(trip => trip.tanker == tanker) <= 1
        and idle.count(entry => entry.tanker == tanker) <= 1
    }
  } by {
    none_is_listed_twice(trips, trip => trip.tanker)
    none_is_listed_twice(idle, entry => entry.tanker)
  }

  prove every tanker: Size {
    (idle.count(entry => entry.tanker == tanker) > 0) == rest.has(tanker)
  }

  prove every tanker: Size {
    rest.has(tanker) == (there.has(tanker) and trips.count(trip => trip.tanker == tanker) == 0)
  }

  Shuttle { flow, trips, idle }
}

pub spec fn Muster.can_anyone_come(self) -> Bool {
  any arrival in @arrivals { arrival is not none }
}

// Calling everyone gives a stage, if anyone can come.
pub proof fn someone_arrives(muster: Muster) {
  claim if muster.can_anyone_come() { muster.stage_times(muster.able_neighbors()).size > 0 }
}

spec fn Muster.can_keep_up(self, trips: [Trip], flow: Int) -> Bool {
  rules.can_keep_up(@survey.scene.property, @survey.scene.reserves, @survey.tankers, trips, flow)
}

spec fn Muster.is_true_shuttle(self, there: [Size], shuttle: Shuttle) -> Bool {
  @can_keep_up(shuttle.trips, shuttle.flow)
    and rules.are_true_reasons(@survey.scene.property, @survey.tankers, shuttle.idle)
    and every tanker: Size {
      rules.times_listed(shuttle, tanker) == if there.has(tanker) { 1 } else { 0 }
    }
}

pub spec fn Muster.is_true_stage(self, group: Group, stage: Stage) -> Bool {
  @can_keep_up(stage.shuttle.trips, stage.shuttle.flow)
    and rules.are_true_reasons(@survey.scene.property, @survey.tankers, stage.shuttle.idle)
    and rules.lists_those_there(@ours, group, @arrivals, stage)
}

spec fn Muster.fresh_at(self, group: Group, at: Int) -> Shuttle {
  @shuttle_of(@there_by(group, at))
}

// The shuttle has the trips of the fresh plan at this second, whoever else stays out.
spec fn Muster.runs_plan(self, group: Group, at: Int, shuttle: Shuttle) -> Bool {
  shuttle.flow == @fresh_at(group, at).flow and shuttle.trips == @fresh_at(group, at).trips
}

pub spec fn Muster.is_true_supply(self, there: [Size], supply: Supply) -> Bool {
  supply.describes(@survey.scene, @shuttle_of(there))
}

// The fresh plan at this second becomes a stage, since no earlier one has more flow.
pub spec fn Muster.is_adopted(self, group: Group, at: Int) -> Bool {
  every earlier in @stage_times(group) {
    if earlier < at { @fresh_at(group, earlier).flow <= @fresh_at(group, at).flow }
  }
}

// If this group is called, some stage reaches this goal by this second. `stages` claims as much.
pub spec fn Muster.reaches_by(self, group: Group, goal: Goal, at: Int) -> Bool {
  any second in @stage_times(group) {
    second <= at
      and @is_adopted(group, second)
      and rules.reaches(
        @survey.scene.property,
        @survey.scene.reserves,
        @fresh_at(group, second),
        goal,
      )
  }
}

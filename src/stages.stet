// Plans the shuttle again each time that tankers arrive.

import ./arrivals { Arrival, Responder, arrival_of }
import ./bottleneck { Bottleneck, bottleneck }
import ./lineup { Lineup }
import ./property { Property, Tanker }
import ./reserves { Reserves }
import ./schedule { Flow, Shuttle, schedule, staying_out, survey }
import ./search { Choices, best_assignment }
import ./trips { Trip }

pub data Stage {
  // A second at which one or more tankers arrive.
  at: Int,
  // The whole shuttle of those that are there by then. The company's tankers are numbered by their
  // positions in its list, and the neighbors as if their whole list came after that one.
  shuttle: Shuttle,
}

// Some neighbors, by their positions in the caller's list, from the lowest up.
pub type Group = List<Size>

// Everyone who could come to one fire. Each list has the company's tankers and then the neighbors.
pub data Muster {
  property: Property,
  reserves: Reserves,
  // How many are the company's own.
  ours: Size,
  tankers: List<Tanker>,
  fleet: List<Choices>,
  arrivals: List<Arrival?>,
}

pub fn Muster.new(
  property: Property,
  reserves: Reserves,
  ours: [Responder],
  neighbors: [Responder],
) -> Muster {
  everyone = ours + neighbors
  tankers = everyone.map(responder => responder.tanker)
  fleet = survey(property, tankers)
  arrivals = everyone.map(responder => arrival_of(property, responder))
  Muster { property, reserves, ours: ours.size, tankers, fleet, arrivals }
}

// The stages if this group is called.
pub fn Muster.stages(self, group: Group) -> List<Stage> {
  var stages = List<Stage>()
  for at in @stage_times(group) {
    there = @there_by(group, at)
    var shuttle = @shuttle_of(there)

    // The search for a large fleet can miss a plan that it found for a smaller one.
    if stages.last()?.shuttle is some(before) and before.flow > shuttle.flow {
      shuttle = @with_rest_idle(there, before.flow, before.trips)
    }

    stages.push(Stage { at, shuttle })
  }

  stages
}

pub fn Muster.stage_times(self, group: Group) -> List<Int> {
  var times = @coming(group).filter_map(tanker => @arrivals[tanker]?.at).sorted()
  times.dedup()
  times
}

pub fn Muster.there_by(self, group: Group, at: Int) -> List<Size> {
  @coming(group).filter(tanker => @arrivals[tanker] is some(arrival) and arrival.at <= at)
}

// Those that have no way to the fire.
pub fn Muster.unable(self) -> List<Size> { @everyone().filter(tanker => @arrivals[tanker] is none) }

pub fn Muster.able_neighbors(self) -> Group {
  neighbors = Group.filled_by(@tankers.size - @ours, neighbor => neighbor)
  neighbors.filter(neighbor => @arrivals[@ours + neighbor] is not none)
}

pub fn Muster.neighbor_arrives_at(self, neighbor: Size) -> Int {
  @arrivals[@ours + neighbor]?.at else panic("only able neighbors are in a group")
}

fn Muster.coming(self, group: Group) -> List<Size> {
  @everyone().filter(tanker => tanker < @ours or group.has(tanker - @ours))
}

fn Muster.everyone(self) -> List<Size> { List<Size>.filled_by(@tankers.size, tanker => tanker) }

// Plans these tankers as `best_shuttle` does, but without surveying the roads again.
pub fn Muster.shuttle_of(self, there: [Size]) -> Shuttle {
  (lineup, fleet) = @line_up(there)
  assignment = best_assignment(@property, fleet, @reserves)
  shuttle = lineup.as_listed(schedule(@property, lineup.tankers, fleet, assignment, @reserves))
  trips = shuttle.trips.map(trip => Trip { ..trip, tanker: there[trip.tanker] })
  @with_rest_idle(there, shuttle.flow, trips)
}

pub fn Muster.bottleneck_of(self, group: Group, stage: Stage) -> Bottleneck {
  (lineup, fleet) = @line_up(@there_by(group, stage.at))
  assignment = best_assignment(@property, fleet, @reserves)
  bottleneck(@property, lineup.tankers, fleet, assignment, stage.shuttle, @reserves)
}

fn Muster.line_up(self, there: [Size]) -> (Lineup, List<Choices>) {
  lineup = Lineup(there.map(tanker => @tankers[tanker]))
  fleet = lineup.positions.map(position => @fleet[there[position]])
  (lineup, fleet)
}

fn Muster.with_rest_idle(self, there: [Size], flow: Flow, take trips: List<Trip>) -> Shuttle {
  rest = there.filter(tanker => not trips.any(trip => trip.tanker == tanker))
  Shuttle { flow, trips, idle: rest.map(tanker => staying_out(tanker, @fleet[tanker])) }
}

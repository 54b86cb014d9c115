// Decides whether a shuttle is enough for a fire.

import ./property { Gpm, Property }
import ./reserves { Reserves }
import ./rules
import ./schedule { Shuttle }
import ./trips { Trip }

pub type Goal =
  // The fire's need, which a shuttle can meet though rounding states it a little lower.
  | need(Gpm)
  // A flow that has to be stated in full.
  | stated(Int)

pub fn Goal.flow(self) -> Int {
  match self {
    :need(flow) => flow
    :stated(flow) => flow
  }
}

// All that a goal asks about a shuttle.
pub data Supply {
  flow: Int,
  // The largest need that it meets.
  most_met: Int,
} where most_met >= flow

pub fn Supply.new(property: Property, reserves: Reserves, shuttle: Shuttle) -> Supply {
  claim result.describes(property, reserves, shuttle)

  allowed = min(property.dump.max_flow, allowed_by_sources(property, reserves, shuttle.trips))
  unrounded = shuttle.flow + shuttle.rounding_margin()
  Supply { flow: shuttle.flow, most_met: max(shuttle.flow, min(unrounded, allowed)) }
}

pub fn Supply.reaches(self, goal: Goal) -> Bool {
  match goal {
    :need(flow) => @most_met >= flow
    :stated(flow) => @flow >= flow
  }
}

// The flow that's allowed by the sources that these trips use, added together.
fn allowed_by_sources(property: Property, reserves: Reserves, trips: [Trip]) -> Int {
  claim result == rules.allowed_by_first(property, reserves, trips, property.sources.size)

  var total = 0
  for source, site in property.sources {
    if trips.any(trip => trip.source == source) { total += reserves.most_from(source, site) }
  }

  total
}

// The goal is this need, or else a lower flow.
pub spec fn Goal.is_for(self, need: Int) -> Bool {
  match self {
    :need(flow) => flow == need
    :stated(flow) => flow < need
  }
}

pub spec fn Supply.describes(
  self,
  property: Property,
  reserves: Reserves,
  shuttle: Shuttle,
) -> Bool {
  @flow == shuttle.flow and every goal: Goal {
    @reaches(goal) == rules.reaches(property, reserves, shuttle, goal)
  }
}

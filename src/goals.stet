// Decides whether a shuttle is enough for a fire.

import ./property { Gpm }
import ./rules
import ./scene { Scene }
import ./schedule { Shuttle }
import ./trips { Trip }

pub type Goal =
  // The fire's need, which a shuttle can meet though rounding states it a little lower.
  | need(Gpm)
  // A flow that has to be stated in full.
  | stated(Int)

pub fn Goal.flow(self) -> Int {
  match self {
    :need(flow) => flow
    :stated(flow) => flow
  }
}

// All that a goal asks about a shuttle.
pub data Supply {
  flow: Int,
  // The largest need that it meets.
  most_met: Int,
} where most_met >= flow

pub fn Supply.new(scene: Scene, shuttle: Shuttle) -> Supply {
  claim result.describes(scene, shuttle)

  allowed = min(scene.property.dump.max_flow, allowed_by_sources(scene, shuttle.trips))
  unrounded = shuttle.flow + shuttle.rounding_margin()
  Supply { flow: shuttle.flow, most_met: max(shuttle.flow, min(unrounded, allowed)) }
}

pub fn Supply.reaches(self, goal: Goal) -> Bool {
  match goal {
    :need(flow) => @most_met >= flow
    :stated(flow) => @flow >= flow
  }
}

// The flow that's allowed by the sources that these trips use, added together.
fn allowed_by_sources(scene: Scene, trips: [Trip]) -> Int {
  claim result
    == rules.allowed_by_first(scene.property, scene.reserves, trips, scene.property.sources.size)

  var total = 0
  for source in 0..scene.property.sources.size {
    if trips.any(trip => trip.source == source) { total += scene.most_from(source) }
  }

  total
}

// The goal is this need, or else a lower flow.
pub spec fn Goal.is_for(self, need: Int) -> Bool {
  match self {
    :need(flow) => flow == need
    :stated(flow) => flow < need
  }
}

pub spec fn Supply.describes(self, scene: Scene, shuttle: Shuttle) -> Bool {
  @flow == shuttle.flow and every goal: Goal {
    @reaches(goal) == rules.reaches(scene.property, scene.reserves, shuttle, goal)
  }
}

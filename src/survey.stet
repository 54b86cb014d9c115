// Finds the runs that each tanker could make. That searches the roads, so it's done once, however
// many groups of those tankers are then planned.

import ./property { Property, Tanker }
import ./rules
import ./scene { Scene }
import ./schedule { run_of }
import ./search { Choices }
import ./trips { round_trip }

pub type Survey {
  pub readonly scene: read Scene,
  pub readonly tankers: List<Tanker>,
  // What each of those tankers could do, in the same order.
  pub readonly fleet: List<Choices>,
}
  claim @fleet == @tankers.map(tanker => choices_of(@scene.property, tanker))
  claim is_surveyed(@scene.property, @tankers, @fleet)

pub fn Survey.new(scene: Scene, take tankers: List<Tanker>) -> Survey {
  fleet = tankers.map(tanker => choices_of(scene.property, tanker))
  Survey { scene, tankers, fleet }
}

// The survey of just the tankers at these positions, in this order.
pub fn Survey.pick(self, positions: [Size]) -> Survey {
  Survey {
    scene: @scene,
    tankers: positions.map(position => @tankers[position]),
    fleet: positions.map(position => @fleet[position]),
  }
}

fn choices_of(property: Property, tanker: Tanker) -> Choices {
  claim result.is_empty() == not rules.has_route(property, tanker)

  var choices = Choices()
  for source in 0..property.sources.size {
    // A run doesn't keep its tanker's number, so any will do.
    if round_trip(property, [tanker], 0, source) is some(trip) { choices.push(run_of(trip)) }
  }

  choices
}

spec fn is_surveyed(property: Property, tankers: [Tanker], fleet: [Choices]) -> Bool {
  fleet.size == tankers.size
    and every i, tanker in tankers { (fleet[i].size > 0) == rules.has_route(property, tanker) }
}

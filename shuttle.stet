// Plans a tanker shuttle for a property without hydrants, and says whom to call to a fire there.

import ./src/arrivals { Responder }
import ./src/bottleneck { Bottleneck, bottleneck }
import ./src/lineup { lineups_agree }
import ./src/neighbors { Help, most_useful, planned_directly }
import ./src/planning { best_shuttle, plan_for }
import ./src/property { Gallons, Property, Tanker }
import ./src/ratings { flow_is_allowed }
import ./src/reserves { Reserves }
import ./src/response { Need, Response, response_of }
import ./src/rules
import ./src/scene { Scene }
import ./src/schedule { Shuttle }
import ./src/stages { Muster }
import ./src/survey { Survey }

pub data Plan {
  // What the company can do with its own tankers.
  shuttle: Shuttle,
  // What limits that shuttle's flow.
  bottleneck: Bottleneck,
  // The most useful neighboring tanker, or none if no neighbor would help.
  help: Help?,
}

// Plans the shuttle that a company's tankers can run at a property, and picks the one neighboring
// tanker that's most worth calling. Any of the lists may be empty.
export fn plan(property: Property, tankers: [Tanker], neighbors: [Tanker]) -> Plan {
  require tankers.all(tanker => property.accepts_pin_of(tanker))
  require neighbors.all(neighbor => property.accepts_pin_of(neighbor))

  claim rules.is_sound(property, tankers, result.shuttle)
  claim rules.are_true_reasons(property, tankers, result.shuttle.idle)
  claim rules.is_on_property(property, result.bottleneck)
  claim result.bottleneck is not :source_gallons(_)
  claim if result.bottleneck is :no_source {
    every tanker in tankers { not rules.has_route(property, tanker) }
  }

  // If no tanker can get to water, neither a site nor the number of tankers is blamed.
  claim if tankers.size > 0 and result.bottleneck is not (:no_source | :bridge(_)) {
    any tanker in tankers { rules.has_route(property, tanker) }
  }

  claim if result.help is some(help) {
    rules.is_true_help(property, tankers, neighbors, result.shuttle, help)
  }

  // A pinned tanker never fills at any other source, with or without the neighbor.
  claim rules.keeps_pins(tankers, result.shuttle.trips)
  claim if result.help is some(help) {
    rules.keeps_pins(tankers + [neighbors[help.neighbor]], help.shuttle.trips)
  }

  // No neighbor would do better if it were planned as one of the company's own tankers.
  claim result.shuttle == best_shuttle(Scene.never_dry(property), tankers)
  claim every neighbor, tanker in neighbors {
    direct = planned_directly(Scene.never_dry(property), tankers, tanker)
    if rules.is_working(direct, tankers.size) {
      rules.is_no_better(neighbor, direct.flow, result.shuttle, result.help)
    }
  }

  scene = Scene.never_dry(property)
  planned = plan_for(Survey(scene, tankers))
  Plan {
    shuttle: planned.shuttle,
    bottleneck: bottleneck(planned.draft, planned.draft.shuttle),
    help: most_useful(scene, tankers, neighbors, planned),
  }
}

// Says which neighbors to call for the flow that a fire needs, and how the flow grows as tankers
// arrive. `gallons` has what each source holds, in the property's order. A source that has none, or
// is past the end of that list, never runs dry. Any of the lists may be empty.
export fn respond(
  property: Property,
  need: Need,
  tankers: [Responder],
  neighbors: [Responder],
  gallons: [Gallons?],
) -> Response {
  require gallons.size <= property.sources.size
  require tankers.all(ours => property.accepts_pin_of(ours.tanker))
  require neighbors.all(neighbor => property.accepts_pin_of(neighbor.tanker))
  spec everyone = tankers + neighbors
  spec trucks = everyone.map(responder => responder.tanker)
  spec water = Reserves { gallons, seconds: need.seconds }

  claim result.arrivals.size == everyone.size
  claim every i, arrival in result.arrivals {
    rules.is_true_arrival(property, everyone[i], arrival)
  }

  claim every i: Size {
    result.unable.has(i) == (result.arrivals.get(i) is some(none))
  }

  claim every stage in result.stages {
    rules.can_keep_up(property, water, trucks, stage.shuttle.trips, stage.shuttle.flow)
      and rules.are_true_reasons(property, trucks, stage.shuttle.idle)
      and rules.lists_those_there(tankers.size, result.called, result.arrivals, stage)
  }

  claim every stage in result.stages { rules.keeps_pins(trucks, stage.shuttle.trips) } by {
    unfold rules.can_keep_up(property, water, trucks, stage.shuttle.trips, stage.shuttle.flow)
  }

  claim rules.has_each_stage(tankers.size, result.called, result.arrivals, result.stages)
  claim rules.never_loses_flow(result.stages)
  claim rules.is_true_verdict(property, water, need.flow, result.stages, result.verdict)
  claim rules.is_on_property(property, result.bottleneck)
  claim rules.is_in_reserves(water, result.bottleneck)
  claim (result.goal == need.flow) == (result.verdict is :met_at(_))

  // If any listed tanker can get to the fire, at least one is sent.
  claim if (any arrival in result.arrivals { arrival is not none }) { result.stages.size > 0 }

  // The need is never said to be met when the dump or the sources in use don't allow it.
  claim every stage in result.stages {
    if result.verdict == :met_at(stage.at) {
      rules.sites_allow(property, water, stage.shuttle.trips, need.flow)
    }
  } by {
    flow_is_allowed(property, water, trucks, stage.shuttle.trips, stage.shuttle.flow)
  }

  scene = Scene { property, reserves: Reserves { gallons, seconds: need.seconds } }
  response_of(Muster(scene, tankers, neighbors), need.flow)
}

// The same tankers in any order get the same flow and the same bottleneck.
pub proof fn order_is_ignored(
  property: Property,
  tankers: [Tanker],
  reordered: [Tanker],
  neighbors: [Tanker],
) {
  require is_permutation(reordered, tankers)
  require tankers.all(tanker => property.accepts_pin_of(tanker))
  require neighbors.all(neighbor => property.accepts_pin_of(neighbor))
  claim if plan(property, tankers, neighbors) returns first {
    if plan(property, reordered, neighbors) returns second {
      first.shuttle.flow == second.shuttle.flow and first.bottleneck == second.bottleneck
    }
  }

  lineups_agree(reordered, tankers)
}

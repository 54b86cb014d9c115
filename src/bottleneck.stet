// Names what limits a shuttle's flow.

import ./bridges { bridge_for_shuttle }
import ./planning { Draft }
import ./property { Site, max_quantity }
import ./queues { Run, dump_percent_used, ration_percent_used, source_percent_used }
import ./rules
import ./scene { Scene }
import ./schedule { Shuttle, retimed, run_of }
import ./search { best_assignment, flow_of }
import ./survey { Survey }

pub type Bottleneck =
  // The sites have room for one more tanker to add a useful flow, or there are no tankers.
  | tankers
  // No tanker can get to a source that it may use and back, and stronger bridges wouldn't help.
  | no_source
  // The weight limit on the road at this position.
  | bridge(Size)
  // The `max_flow` of the source at this position.
  | source_flow(Size)
  // The places of the source at this position, which are too few or too slow.
  | filling_places(Size)
  // The `max_flow` of the dump.
  | dump_flow
  // The dump's places, which are too few or too slow.
  | dumping_places
  // The gallons of the source at this position. Only a response names these.
  | source_gallons(Size)

// Each search for more flow starts from the draft, and has to beat the shuttle that's running,
// however that's numbered. It's the draft's own, unless a stage has kept earlier trips.
pub fn bottleneck(draft: Draft, shuttle: Shuttle) -> Bottleneck {
  claim rules.is_on_property(draft.survey.scene.property, result)
  claim rules.is_in_reserves(draft.survey.scene.reserves, result)
  claim if result is :no_source {
    every choices in draft.survey.fleet { choices.size == 0 }
  }

  claim if draft.survey.fleet.size > 0 and result is not (:no_source | :bridge(_)) {
    any choices in draft.survey.fleet { choices.size > 0 }
  }

  Survey { scene, fleet, .. } = draft.survey
  if bridge_for_shuttle(draft.survey, shuttle) is some(road) { return :bridge(road) }

  if not fleet.is_empty() and fleet.all(choices => choices.is_empty()) { return :no_source }

  (site, eased_flow) = best_easing(draft)
  gain = eased_flow - shuttle.flow
  margin = shuttle.rounding_margin()
  is_crowded =
    shuttle.idle.any(idle => idle.reason is :not_needed) or gain >= shuttle.tankers_share()
  if is_crowded and gain > margin { return site }

  // If these two tie, both are likely just taking the last of some other site's room.
  with_twin = flow_with_twin(draft) else return :tankers
  if eased_flow > with_twin + margin { return site }

  // A truck is only worth buying if it adds a quarter of what the average one brings.
  twin_gain = with_twin - shuttle.flow
  if twin_gain > margin and 4 * twin_gain >= shuttle.tankers_share() { return :tankers }

  // Easing a full site gains nothing if it's only nearly full, or if another is full too.
  fullest_site(scene, shuttle.trips.map(run_of)) else :tankers
}

// The most flow with one more tanker, just like one of the draft's. It's none if that has none.
fn flow_with_twin(draft: Draft) -> Int? {
  Survey { scene, fleet, .. } = draft.survey
  flows = List.filled_by(fleet.size, i => {
    // It goes next to its twin, as it would in a lineup.
    var joined = copy fleet, known = copy draft.assignment
    joined.insert(i + 1, fleet[i])
    known.insert(i + 1, none)
    flow_of(scene, best_assignment(scene, joined, known))
  })

  flows.max()
}

// Lifts each limit of each site in turn. Returns the one that gives the most flow, and that flow.
fn best_easing(draft: Draft) -> (Bottleneck, Int) {
  claim is_site_limit(draft.survey.scene, result.0)

  Survey { scene, tankers, fleet } = draft.survey
  var limits: List<Bottleneck> = [:dump_flow, :dumping_places]
  for source in 0..scene.property.sources.size {
    invariant every limit in limits { is_site_limit(scene, limit) }

    limits.extend([:source_flow(source), :filling_places(source)])
    if scene.reserves.held_by(source) is not none { limits.push(:source_gallons(source)) }
  }

  eased_flows = limits.map(limit => {
    eased = without_limit(copy scene, limit)
    choices =
      List.filled_by(fleet.size, i => fleet[i].map(run => retimed(eased.property, tankers[i], run)))
    known = List.filled_by(
      fleet.size,
      i => draft.assignment[i].map(run => retimed(eased.property, tankers[i], run)),
    )
    (limit, flow_of(eased, best_assignment(eased, choices, known)))
  })

  eased_flows.max_by(((_, flow)) => flow) else panic("the dump has limits")
}

fn without_limit(take scene: Scene, limit: Bottleneck) -> Scene {
  match limit {
    :source_flow(source) => scene.property.sources[source].max_flow = max_quantity
    :filling_places(source) => lift_places(edit scene.property.sources[source])
    :source_gallons(source) => scene.reserves.gallons[source] = none
    :dump_flow => scene.property.dump.max_flow = max_quantity
    :dumping_places => lift_places(edit scene.property.dump)
    :tankers | :no_source | :bridge(_) => panic("that isn't a site's limit")
  }

  scene
}

spec fn is_site_limit(scene: Scene, limit: Bottleneck) -> Bool {
  rules.is_on_property(scene.property, limit)
    and rules.is_in_reserves(scene.reserves, limit)
    and limit is not :no_source
}

fn lift_places(edit site: Site) {
  site.places = max_quantity
  site.place_rate = max_quantity
}

// Of equally full ones, this is the dump, or else the first. It's none if every site is at most
// half full, and so has room for the whole fleet again.
fn fullest_site(scene: Scene, runs: [Run]) -> Bottleneck? {
  claim if result is some(site) { is_site_limit(scene, site) }

  dump = dump_percent_used(scene.property, runs)
  var used: List<(Bottleneck, Int)> = [(:dump_flow, dump.flow), (:dumping_places, dump.places)]
  for source in 0..scene.property.sources.size {
    invariant every entry in used { is_site_limit(scene, entry.0) }

    // If gallons are the tighter limit they go first, since `max_flow` may round to as full.
    if scene.reserves.ration(source) is some(ration)
        and 0 < ration < scene.property.sources[source].max_flow {
      used.push((:source_gallons(source), ration_percent_used(runs, source, ration)))
    }

    site = source_percent_used(scene.property, runs, source)
    used.push((:source_flow(source), site.flow))
    used.push((:filling_places(source), site.places))
  }

  (fullest, most) = used.max_by(((_, percent)) => percent) else panic("the dump has limits")
  if most > 50 { fullest } else { none }
}

// Names what limits a shuttle's flow.

import ./property { Property, Tanker, max_quantity }
import ./queues { Run, dump_overload, source_overload }
import ./rules
import ./schedule { Shuttle, best_shuttle, run_of }
import ./search { Assignment, Choices, best_from, flow_of }

pub type Bottleneck =
  // Every site has room for more, or there are no tankers.
  | tankers
  // No tanker can get to a source and back, and stronger bridges wouldn't help.
  | no_source
  // The weight limit on the road at this position.
  | bridge(Size)
  // The `max_flow` of the source at this position.
  | source_flow(Size)
  // The places of the source at this position, which are too few or too slow.
  | filling_places(Size)
  // The `max_flow` of the dump.
  | dump_flow
  // The dump's places, which are too few or too slow.
  | dumping_places

pub fn bottleneck(
  property: Property,
  tankers: [Tanker],
  fleet: [Choices],
  assignment: Assignment,
  shuttle: Shuttle,
) -> Bottleneck {
  claim rules.is_on_property(property, result)
  claim if result is :no_source {
    every choices in fleet { choices.size == 0 }
  }

  if costliest_bridge(property, tankers, shuttle) is some(road) { return :bridge(road) }
  if not fleet.is_empty() and fleet.all(choices => choices.is_empty()) { return :no_source }

  full = full_site(property, shuttle.trips.map(run_of))
  (site, eased_flow) = best_easing(property, fleet, assignment)
  gain = eased_flow - shuttle.flow
  is_crowded = full is not none
    or shuttle.idle.any(idle => idle.reason is :not_needed)
    or is_worth_a_tanker(gain, shuttle)
  if is_crowded and gain > shuttle.rounding_margin() { return site }

  // Easing a full site gains nothing if it's only just full, or if another is full too.
  full else :tankers
}

// Whether a gain is at least what the average working tanker brings.
fn is_worth_a_tanker(gain: Int, shuttle: Shuttle) -> Bool {
  gain > 0 and gain * shuttle.trips.size >= shuttle.flow
}

// Lifts each limit of each site in turn. Returns the one that gives the most flow, and that flow.
fn best_easing(property: Property, fleet: [Choices], assignment: Assignment) -> (Bottleneck, Int) {
  claim rules.is_on_property(property, result.0) and result.0 is not :no_source

  var limits: List<Bottleneck> = [:dump_flow, :dumping_places]
  for source in 0..property.sources.size {
    limits.extend([:source_flow(source), :filling_places(source)])
  }

  eased_flows = limits.map(limit => {
    eased = without_limit(copy property, limit)
    (limit, flow_of(eased, best_from(eased, fleet, assignment)))
  })

  eased_flows.max_by(((_, flow)) => flow) else panic("the dump has limits")
}

fn without_limit(take property: Property, limit: Bottleneck) -> Property {
  match limit {
    :source_flow(source) => property.sources[source].max_flow = max_quantity
    :filling_places(source) => property.sources[source].places = max_quantity
    :dump_flow => property.dump.max_flow = max_quantity
    :dumping_places => property.dump.places = max_quantity
    :bridge(road) => property.roads[road].bridge_limit = none
    :tankers | :no_source => panic("that isn't one of the property's limits")
  }

  property
}

// A site is full if it would be overloaded without the rounding up of each trip's two waits.
fn full_site(property: Property, runs: [Run]) -> Bottleneck? {
  hurried = runs.map(run => Run { ..run, seconds: max(run.seconds - 2, 1) })
  match dump_overload(property, hurried) {
    some(:flow) => return :dump_flow
    some(:places) => return :dumping_places
    none => {}
  }

  for source in 0..property.sources.size {
    match source_overload(property, hurried, source) {
      some(:flow) => return :source_flow(source)
      some(:places) => return :filling_places(source)
      none => {}
    }
  }

  none
}

// Weight limits are the bottleneck if they cost as much flow as an average tanker brings. This then
// returns the road whose limit would cost the most if it were the only one, preferring those that
// would give back that much if they alone were mended.
fn costliest_bridge(property: Property, tankers: [Tanker], shuttle: Shuttle) -> Size? {
  claim if result is some(road) { rules.is_on_property(property, :bridge(road)) }

  if property.roads.all(road => road.bridge_limit is none) { return none }

  unlimited = shuttle_with_one_limit(property, tankers, none)
  if not is_worth_a_tanker(unlimited.flow - shuttle.flow, shuttle) { return none }

  alone = overloaded_roads(property, unlimited)
    .map(road => { (shuttle_with_one_limit(property, tankers, road).flow, road) })

  suspects = alone.sorted().map(((_, road)) => road)

  // Of two weak bridges side by side, neither costs much as the only limit, but mending one is
  // enough.
  enough = suspects.first_where(road => {
    mended = best_shuttle(without_limit(copy property, :bridge(road)), tankers)
    is_worth_a_tanker(mended.flow - shuttle.flow, shuttle)
  })

  enough else suspects.first()
}

// Plans as if only this road had a weight limit. The result isn't safe to give to the caller.
fn shuttle_with_one_limit(property: Property, tankers: [Tanker], kept: Size?) -> Shuttle {
  var imagined = copy property
  for index, edit road in imagined.roads {
    if kept != index { road.bridge_limit = none }
  }

  best_shuttle(imagined, tankers)
}

fn overloaded_roads(property: Property, shuttle: Shuttle) -> List<Size> {
  claim every road in result { rules.is_on_property(property, :bridge(road)) }

  var roads = Set<Size>()
  for trip in shuttle.trips {
    for leg in [trip.out, trip.back] {
      for drive in leg.drives {
        if not property.roads[drive.road].carries(leg.weight) { roads.add(drive.road) }
      }
    }
  }

  roads.keys().sorted()
}

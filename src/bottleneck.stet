// Names what limits a shuttle's flow.

import ./drill { average_waits }
import ./property { Property, Tanker }
import ./queues { Run, settle }
import ./schedule { Shuttle, schedule, survey }
import ./search { Assignment, Choices, best_assignment, quickest }

pub type Bottleneck =
  // Every site has room for more, or there are no tankers.
  | tankers
  // No tanker can get to a source and back, and stronger bridges wouldn't help.
  | no_source
  // The weight limit on the road at this position.
  | bridge(Size)
  // The `max_flow` of the source at this position.
  | source_flow(Size)
  // The places of the source at this position, which are too few or too slow.
  | filling_places(Size)
  // The `max_flow` of the dump.
  | dump_flow
  // The dump's places, which are too few or too slow.
  | dumping_places

pub fn bottleneck(
  property: Property,
  tankers: [Tanker],
  fleet: [Choices],
  assignment: Assignment,
  shuttle: Shuttle,
) -> Bottleneck {
  if costliest_bridge(property, tankers, shuttle) is some(road) { return :bridge(road) }
  if not fleet.is_empty() and fleet.all(choices => choices.is_empty()) { return :no_source }
  if full_site(property, assignment.filter_map(run => run)) is some(site) { return site }

  // The search may have avoided a line by leaving tankers out, so see where they'd make one.
  if not shuttle.idle.any(idle => idle.reason is :not_needed) { return :tankers }
  everyone = List.filled_by(fleet.size, tanker => assignment[tanker] else quickest(fleet[tanker]))
  runs = everyone.filter_map(run => run)
  full_site(property, runs) else longest_line(property, runs) else :tankers
}

// The places where tankers wait the longest between them, or none if nobody waits.
fn longest_line(property: Property, runs: [Run]) -> Bottleneck? {
  var seconds = Map<Bottleneck, Int>()
  for i, waits in average_waits(property, runs) {
    seconds.get_or_insert(:dumping_places, 0) += waits.dumping
    seconds.get_or_insert(:filling_places(runs[i].source), 0) += waits.filling
  }

  longest = try seconds.entry_list().max_by(entry => entry.value)
  if longest.value > 0 { longest.key } else { none }
}

// A site is full if trips that were a second quicker would make a line there. A full dump comes
// first, since no source can then add anything.
fn full_site(property: Property, runs: [Run]) -> Bottleneck? {
  hurried = runs.map(run => Run { ..run, seconds: run.seconds - 1 })
  queues = settle(property, hurried)
  if queues.cause_at_dump(property, hurried) is some(cause) {
    return match cause {
      :flow => :dump_flow
      :places => :dumping_places
    }
  }

  losses = List.filled_by(property.sources.size, source => queues.gallons_lost(hurried, source))
  source = try losses.find_max_by(loss => loss)
  match try queues.cause_at_source(property, hurried, source) {
    :flow => :source_flow(source)
    :places => :filling_places(source)
  }
}

// Weight limits are the bottleneck if they cost as much flow as an average tanker brings. This then
// returns the road whose limit would cost the most if it were the only one.
fn costliest_bridge(property: Property, tankers: [Tanker], shuttle: Shuttle) -> Size? {
  if property.roads.all(road => road.bridge_limit is none) { return none }

  unlimited = shuttle_with_one_limit(property, tankers, none)
  cost = unlimited.flow - shuttle.flow
  if cost <= 0 or cost * shuttle.trips.size < shuttle.flow { return none }

  suspects = overloaded_roads(property, unlimited)
  suspects.min_by(road => shuttle_with_one_limit(property, tankers, road).flow)
}

// Plans as if only this road had a weight limit. The result isn't safe to give to the caller.
fn shuttle_with_one_limit(property: Property, tankers: [Tanker], kept: Size?) -> Shuttle {
  var imagined = copy property
  for index, edit road in imagined.roads {
    if kept != index { road.bridge_limit = none }
  }

  fleet = survey(imagined, tankers)
  schedule(imagined, tankers, fleet, best_assignment(imagined, fleet))
}

fn overloaded_roads(property: Property, shuttle: Shuttle) -> List<Size> {
  var roads = Set<Size>()
  for trip in shuttle.trips {
    for leg in [trip.out, trip.back] {
      for drive in leg.drives {
        if not property.roads[drive.road].carries(leg.weight) { roads.add(drive.road) }
      }
    }
  }

  roads.keys().sorted()
}

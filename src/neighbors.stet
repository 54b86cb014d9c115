// Finds the neighboring company's tanker that would add the most flow.

import ./property { Property, Tanker }
import ./rules
import ./schedule { Shuttle, schedule, survey }
import ./search { Assignment, best_by_both }

pub data Help {
  // The tanker's position in the caller's list of neighbors.
  neighbor: Size,
  // The gallons a minute that it adds.
  gain: Int,
  // The whole shuttle once it has joined, in which the company's tankers may change sources. The
  // neighbor is numbered as if it came at the end of the company's list.
  shuttle: Shuttle,
}

// Returns the first of the most useful, or none if no neighbor would add more than rounding could.
pub fn most_useful(
  property: Property,
  tankers: [Tanker],
  neighbors: [Tanker],
  assignment: Assignment,
  alone: Shuttle,
) -> Help? {
  claim if result is some(help) {
    rules.is_true_help(property, tankers, neighbors, alone.flow, help)
  }

  var best: Help? = none
  for neighbor, tanker in neighbors {
    for shuttle in shuttles_with(property, tankers + [tanker], assignment) {
      // If the neighbor stays out, any gain is the search's luck.
      if not shuttle.trips.any(trip => trip.tanker == tankers.size) { continue }

      gain = shuttle.flow - alone.flow
      if gain > (best?.gain else alone.rounding_margin()) {
        best = Help { neighbor, gain, shuttle }
      }
    }
  }

  best
}

// The shuttles that are found for a fleet that ends with a neighbor. `assignment` is for the rest.
fn shuttles_with(property: Property, tankers: [Tanker], assignment: Assignment) -> List<Shuttle> {
  fleet = survey(property, tankers)
  found = best_by_both(property, fleet, (copy assignment) + [none])
  found.map(joined => schedule(property, tankers, fleet, joined))
}

// Finds the neighboring company's tanker that would add the most flow.

import ./property { Property, Tanker }
import ./rules
import ./schedule { Shuttle, best_shuttle, schedule, survey }
import ./search { Assignment, best_by_both }

pub data Help {
  // The tanker's position in the caller's list of neighbors.
  neighbor: Size,
  // The gallons a minute that it adds.
  gain: Int,
  // The whole shuttle once it has joined, in which the company's tankers may change sources. The
  // neighbor is numbered as if it came at the end of the company's list.
  shuttle: Shuttle,
}

// Returns the first of the most useful, or none if no neighbor would add more than rounding could.
pub fn most_useful(
  property: Property,
  tankers: [Tanker],
  neighbors: [Tanker],
  assignment: Assignment,
  alone: Shuttle,
) -> Help? {
  claim if result is some(help) {
    rules.is_true_help(property, tankers, neighbors, alone, help)
  }

  claim every neighbor, tanker in neighbors {
    found = shuttles_with(property, tankers, tanker, assignment)
    are_no_better(found, tankers.size, neighbor, alone, result)
  }

  claim every tanker in neighbors {
    shuttles_with(property, tankers, tanker, assignment) returns _
  }

  var best: Help? = none
  for neighbor, tanker in neighbors {
    invariant if best is some(help) {
      help.neighbor < neighbor and rules.is_true_help(property, tankers, neighbors, alone, help)
    }

    invariant every earlier in 0..neighbor {
      shuttles_with(property, tankers, neighbors[earlier], assignment) returns _
    }

    invariant every earlier in 0..neighbor {
      found = shuttles_with(property, tankers, neighbors[earlier], assignment)
      are_no_better(found, tankers.size, earlier, alone, best)
    }

    spec before = best
    shuttles = shuttles_with(property, tankers, tanker, assignment)
    for at, shuttle in shuttles {
      invariant if best is some(help) {
        help.neighbor <= neighbor and rules.is_true_help(property, tankers, neighbors, alone, help)
      }

      invariant best == before or (best is some(help) and help.gain > (before?.gain else 0))
      invariant are_no_better(shuttles[..at], tankers.size, neighbor, alone, best)

      // If the neighbor stays out, any gain is the search's luck.
      if not shuttle.trips.any(trip => trip.tanker == tankers.size) { continue }

      gain = shuttle.flow - alone.flow
      if gain > (best?.gain else alone.rounding_margin()) {
        best = Help { neighbor, gain, shuttle }
      }
    }
  }

  best
}

// Every shuttle that's found with this neighbor. `assignment` is the company's plan without it.
fn shuttles_with(
  property: Property,
  tankers: [Tanker],
  neighbor: Tanker,
  assignment: Assignment,
) -> List<Shuttle> {
  claim result.has(planned_directly(property, tankers, neighbor))
  claim every shuttle in result { rules.is_sound(property, tankers + [neighbor], shuttle) }

  joined = tankers + [neighbor]
  fleet = survey(property, joined)
  assignments = best_by_both(property, fleet, (copy assignment) + [none])
  assignments.map(found => schedule(property, joined, fleet, found))
}

// What a caller gets by listing the neighbor as the company's last tanker. Only claims call this.
pub fn planned_directly(property: Property, tankers: [Tanker], neighbor: Tanker) -> Shuttle {
  best_shuttle(property, tankers + [neighbor])
}

// No shuttle in which the neighbor works, under this tanker number, is better than `help`.
spec fn are_no_better(
  shuttles: [Shuttle],
  tanker: Int,
  neighbor: Int,
  alone: Shuttle,
  help: Help?,
) -> Bool {
  every shuttle in shuttles {
    if rules.is_working(shuttle, tanker) { rules.is_no_better(neighbor, shuttle.flow, alone, help) }
  }
}

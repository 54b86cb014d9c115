// Finds the neighboring company's tanker that would add the most flow.

import ./property { Property, Tanker }
import ./rules
import ./schedule { Shuttle, schedule, survey }
import ./search { Assignment, Choices, best_from }

pub data Help {
  // The tanker's position in the caller's list of neighbors.
  neighbor: Size,
  // The gallons a minute that it adds.
  gain: Int,
  // The whole shuttle once it has joined, in which the company's tankers may change sources. The
  // neighbor is numbered as if it came at the end of the company's list.
  shuttle: Shuttle,
}

// Returns the first of the most useful, or none if no neighbor would add more than rounding could.
pub fn most_useful(
  property: Property,
  tankers: [Tanker],
  neighbors: [Tanker],
  fleet: [Choices],
  assignment: Assignment,
  alone: Shuttle,
) -> Help? {
  claim if result is some(help) {
    rules.is_true_help(property, tankers, neighbors, alone.flow, help)
  }

  var best: Help? = none
  for neighbor, choices in survey(property, neighbors) {
    larger_fleet = fleet + [choices]
    joined = best_from(property, larger_fleet, (copy assignment) + [none])
    if joined[tankers.size] is none { continue }

    shuttle = schedule(property, tankers + [neighbors[neighbor]], larger_fleet, joined)
    gain = shuttle.flow - alone.flow
    if gain > (best?.gain else alone.rounding_margin()) { best = Help { neighbor, gain, shuttle } }
  }

  best
}

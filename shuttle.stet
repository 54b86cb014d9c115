// Plans a tanker shuttle for a property without hydrants.

import ./src/bottleneck { Bottleneck, bottleneck }
import ./src/property { Property, Tanker }
import ./src/rules
import ./src/schedule { Shuttle, schedule, survey }
import ./src/search { best_assignment }

pub data Plan { shuttle: Shuttle, bottleneck: Bottleneck }

// Plans the shuttle that a company's tankers can run at a property.
export fn plan(property: Property, tankers: [Tanker]) -> Plan {
  claim rules.are_true_trips(property, tankers, result.shuttle.trips)
  claim rules.is_sustainable(property, result.shuttle.trips, result.shuttle.flow)
  claim rules.is_within_ratings(property, result.shuttle.trips, result.shuttle.flow)

  fleet = survey(property, tankers)
  assignment = best_assignment(property, fleet)
  shuttle = schedule(property, tankers, fleet, assignment)
  Plan { shuttle, bottleneck: bottleneck(property, tankers, fleet, assignment, shuttle) }
}

// Plans a tanker shuttle for a property without hydrants.

import ./src/property { Junction, Road }
import ./src/routes { Leg }

export fn quickest_leg(roads: [Road], start: Junction, end: Junction, weight: Int) -> Leg? {
  routes.quickest_leg(roads, start, end, weight)
}

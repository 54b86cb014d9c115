// Mends bridges and judges the gain, for the tests of which bridge is named. This shares no code
// with src/bridges.stet.

import /src/property { Property }
import /src/schedule { Shuttle }

pub fn with_mended(take property: Property, is_mended: fn(Size) -> Bool) -> Property {
  for index, edit road in property.roads {
    if is_mended(index) { road.bridge_limit = none }
  }

  property
}

pub fn every_road(property: Property) -> List<Size> {
  List<Size>.filled_by(property.roads.size, road => road)
}

// Whether a gain is at least what the average working tanker brings, or is any flow if none works.
pub fn is_a_tankers_share(gain: Int, shuttle: read Shuttle?) -> Bool {
  (flow, working) = (shuttle?.flow else 0, shuttle?.trips.size else 0)
  gain > 0 and (working == 0 or F64(gain) >= F64(flow) / F64(working))
}

pub fn adds_a_tankers_share(flow: Int, before: Shuttle) -> Bool {
  is_a_tankers_share(flow - before.flow, before)
}

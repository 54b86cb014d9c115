// Plans a tanker shuttle for a property without hydrants.

import ./src/property { Property, Tanker }
import ./src/trips { Trip }

export fn round_trip(property: Property, tanker: Tanker, source: Size) -> Trip? {
  require source < property.sources.size

  trips.round_trip(property, tanker, source)
}

// Round numbers for tests to start from.

import ./arrivals { Responder }
import ./planning { best_shuttle }
import ./property { Gallons, Gpm, Junction, Property, Road, Seconds, Site, Tanker }
import ./scene { Scene }
import ./schedule { Shuttle }

// It takes 120 seconds to fill and 60 to dump, and weighs 36,700 pounds when it's full.
pub const tanker = Tanker { capacity: 2000, empty_weight: 20_000, fill_rate: 1000, dump_rate: 2000 }

// That tanker, or one of another size, which gets to the dump at this second.
pub fn arriving(at: Seconds, capacity: Gallons = tanker.capacity) -> Responder {
  Responder { tanker: Tanker { ..tanker, capacity }, station: 0, turnout: at }
}

// A site that limits nothing, apart from 30 seconds of handling.
pub fn roomy_site(junction: Junction) -> Site {
  Site {
    junction,
    places: 100,
    place_rate: 5000,
    max_flow: 100_000,
    handling: 30,
    stores_water: true,
  }
}

// The fire is at junction 0, and the pond at 1. A round trip takes 600 seconds, so each tanker
// brings 200 gallons a minute.
pub fn farm() -> Property {
  Property {
    dump: roomy_site(0),
    sources: [roomy_site(1)],
    roads: [Road { from: 0, to: 1, seconds: 180 }],
  }
}

// The same round trip, but with one place at each site and lifelike ratings.
pub fn small_farm() -> Property {
  Property {
    ..farm(),
    dump: Site { ..roomy_site(0), places: 1, place_rate: 2000, max_flow: 1500 },
    sources: [Site { ..roomy_site(1), places: 1, place_rate: 1000, max_flow: 1000 }],
  }
}

// The same with two places at the pond, which five tankers keep busy.
pub fn pond_farm() -> Property {
  var property = small_farm()
  property.sources[0].places = 2
  property
}

// Adds a source with one place, on a road of its own.
pub fn with_creek(take property: Property, seconds: Seconds, max_flow: Gpm) -> Property {
  junction = property.sources.size + 1
  property.sources.push(Site { ..roomy_site(junction), places: 1, place_rate: 1000, max_flow })
  property.roads.push(Road { from: 0, to: junction, seconds })
  property
}

// The shuttle of an advance plan, without the work of finding its bottleneck.
pub fn advance_shuttle(property: Property, tankers: [Tanker]) -> Shuttle {
  best_shuttle(Scene.never_dry(property), tankers)
}

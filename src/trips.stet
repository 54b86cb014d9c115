// Lays out one tanker's round trip between the fire and a source.

import ./property { Gallons, Gpm, Property, Seconds, Site, Tanker }
import ./routes { Leg, quickest_leg }
import ./rules

// The seconds that a round trip or a turn at a place takes. Moving water always takes at least one.
pub type Span = Int where it >= 1

// The three steps at a site, in seconds. A tanker holds a place for the last two. The pumping is
// that of a tanker alone, and any time that it loses by sharing the water counts as waiting.
pub data Stop { waiting: Int, handling: Seconds, pumping: Int }

// A round trip. Its steps are those of `out`, `filling`, `back` and `dumping`, in that order.
pub data Trip {
  // The tanker's position in the caller's list.
  tanker: Size,
  // The source's position in the property's list.
  source: Size,
  gallons: Gallons,
  out: Leg,
  filling: Stop,
  back: Leg,
  dumping: Stop,
  // The sum of all the steps.
  seconds: Span,
}

pub fn Stop.seconds_in_place(self) -> Int { @handling + @pumping }

// Returns the trip of a tanker that never has to wait, or none if it's pinned to another source, or
// can't get there empty and back full.
pub fn round_trip(property: Property, tankers: [Tanker], index: Size, source: Size) -> Trip? {
  require index < tankers.size, source < property.sources.size
  claim (result is not none) == rules.can_use(property, tankers[index], source)
  claim if result is some(trip) {
    trip.tanker == index and trip.source == source and rules.is_true_trip(property, tankers, trip)
  }

  tanker = tankers[index]
  if tanker.pinned_to is some(pin) and pin != source { return none }

  site = property.sources[source]
  fire = property.dump.junction
  out = try quickest_leg(property.roads, fire, site.junction, tanker.empty_weight)
  back = try quickest_leg(property.roads, site.junction, fire, tanker.full_weight())
  filling = stop_at(site, tanker.capacity, tanker.fill_rate)
  dumping = stop_at(property.dump, tanker.capacity, tanker.dump_rate)
  seconds = out.seconds() + filling.seconds_in_place() + back.seconds() + dumping.seconds_in_place()
  Trip { tanker: index, source, gallons: tanker.capacity, out, filling, back, dumping, seconds }
}

// The stop of a tanker that has the site to itself.
pub fn stop_at(site: Site, gallons: Gallons, tanker_rate: Gpm) -> Stop {
  site_rate = if site.stores_water { site.place_rate } else { min(site.place_rate, site.max_flow) }
  rate = min(tanker_rate, site_rate)
  Stop { waiting: 0, handling: site.handling, pumping: (gallons * 60).ceil_div(rate) }
}

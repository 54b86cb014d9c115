// Brings a tanker from its station to the fire.

import ./property { Junction, Property, Seconds, Tanker }
import ./routes { Leg, quickest_leg }
import ./rules

// A tanker that waits, full, at its station.
pub data Responder {
  tanker: Tanker,
  station: Junction,
  // The time from the call until it leaves.
  turnout: Seconds,
}

// A tanker's way in. Its steps are `turnout`, and then the drives of `leg`.
pub data Arrival {
  turnout: Seconds,
  leg: Leg,
  // The second at which it reaches the dump, which is the sum of the steps.
  at: Int,
}

// Returns none if no way to the dump is open to the full tanker.
pub fn arrival_of(property: Property, responder: Responder) -> Arrival? {
  claim rules.is_true_arrival(property, responder, result)

  Responder { tanker, station, turnout } = responder
  leg = try way_in(property, tanker, station)
  at = turnout + leg.seconds()
  Arrival { turnout, leg, at }
}

// The quickest drive to the dump that's open to the full tanker.
pub fn way_in(property: Property, tanker: Tanker, station: Junction) -> Leg? {
  quickest_leg(property.roads, station, property.dump.junction, tanker.full_weight())
}

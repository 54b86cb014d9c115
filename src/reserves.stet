// The water in sources that can run dry, and how long it has to last.

import ./property { Gallons, PositiveSeconds }

pub data Reserves {
  // By the source's position. One that has none, or is past the end, never runs dry.
  gallons: List<Gallons?>,
  seconds: PositiveSeconds,
}

pub fn Reserves.held_by(self, source: Size) -> Gallons? { try @gallons.get(source) }

// The most gallons a minute that a source can average and still last, or none if it never runs dry.
pub fn Reserves.ration(self, source: Size) -> Int? { 60 * (try @held_by(source)) / @seconds }

// Whether a tanker with this load may use the source at all.
pub fn Reserves.can_supply(self, source: Size, load: Gallons) -> Bool {
  held = @held_by(source) else return true
  load <= held and @ration(source) != 0
}

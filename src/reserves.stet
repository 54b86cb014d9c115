// The water in sources that can run dry, and how long it has to last.

import ./property { Gallons, PositiveSeconds, Site }

pub data Reserves {
  // By the source's position. One that has none, or is past the end, never runs dry.
  gallons: List<Gallons?>,
  seconds: PositiveSeconds,
}

// An advance plan has no duration, and takes it that no source runs dry.
pub const never_dry = Reserves { gallons: [], seconds: 1 }

pub fn Reserves.held_by(self, source: Size) -> Gallons? { try @gallons.get(source) }

// The most gallons a minute that a source can average and still last, or none if it never runs dry.
pub fn Reserves.ration(self, source: Size) -> Int? { 60 * (try @held_by(source)) / @seconds }

// The most that this source can average, by its `max_flow` and its gallons.
pub fn Reserves.most_from(self, source: Size, site: Site) -> Int {
  min(site.max_flow, @ration(source) else site.max_flow)
}

// Whether a tanker with this load may use the source at all.
pub fn Reserves.can_supply(self, source: Size, load: Gallons) -> Bool {
  held = @held_by(source) else return true
  load <= held and @ration(source) != 0
}

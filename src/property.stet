// What the caller knows about one property, and about the tankers that could serve it.

// Every quantity fits in a C int, which keeps the arithmetic on them exact.
export const max_quantity = 2_147_483_647

// US gallons.
pub type Gallons = Int where 1 <= it <= max_quantity

// US gallons a minute.
pub type Gpm = Int where 1 <= it <= max_quantity
pub type Pounds = Int where 1 <= it <= max_quantity
pub type Seconds = Int where 0 <= it <= max_quantity
pub type PositiveSeconds = Int where 1 <= it <= max_quantity
pub type Places = Int where 1 <= it <= max_quantity

// A point where roads meet or end. The caller numbers these in any way that it likes.
pub type Junction = Int

pub data Road {
  from: Junction,
  to: Junction,
  seconds: Seconds,
  // The limit of the weakest bridge on this road, or none if it has no bridge.
  bridge_limit: Pounds? = none,
  is_one_way: Bool = false,
}

// Where tankers fill or dump.
pub data Site {
  junction: Junction,
  // How many tankers it can serve at once.
  places: Places,
  // How fast water can move at one place.
  place_rate: Gpm,
  // The flow that the whole site can keep up, such as a creek's yield or its pumper's rating.
  max_flow: Gpm,
  // How long a tanker holds a place with no water moving, to pull in, connect and pull out.
  handling: Seconds,
  // Whether it has a pool or portable tanks. If so, `max_flow` only limits its average. If not, the
  // tankers that are pumping never have more than `max_flow` between them.
  stores_water: Bool = false,
}

pub data Property { dump: Site, sources: List<Site>, roads: List<Road> }

pub data Tanker {
  capacity: Gallons,
  // What it weighs with its crew, fuel and gear, but no water.
  empty_weight: Pounds,
  fill_rate: Gpm,
  dump_rate: Gpm,
  // The position, in the property's list, of the only source at which it may fill. If this is none,
  // it may fill at any.
  pinned_to: Size? = none,
}

// Fresh water weighs at most 8.346 pounds a gallon. The usual figure of 8.34 is too light for a
// cold pond, so this uses 8.35 and rounds up.
pub fn Tanker.full_weight(self) -> Int { @empty_weight + (@capacity * 835).ceil_div(100) }

// A pin has to name one of the property's sources.
pub fn Property.accepts_pin_of(self, tanker: Tanker) -> Bool {
  if tanker.pinned_to is some(source) { source < @sources.size } else { true }
}

pub fn Road.carries(self, weight: Int) -> Bool {
  if @bridge_limit is some(limit) { weight <= limit } else { true }
}

// Drives each plan's tankers round for two days, first come first served, and counts the water that
// really arrives.

import ./drawn { Case, drawn_case, drawn_creek, storing_cases, with_little_storage }
import /shuttle { plan }
import /src/lineup { Lineup }
import /src/property { Property, Road, Site, Tanker }
import /src/samples { farm, roomy_site, tanker }
import /src/trips { Stop, Trip, round_trip }

const drill_seconds = 200_000

// The gallons of the largest drawn tanker.
const one_load = 3500

type Start = at_the_fire | at_the_sources

data Arrival { at: Int, trip: Size, is_full: Bool }

// A site in use. If it stores water, its `max_flow` refills a pool, from which a tanker can pump
// faster than that. At the dump, the pool is the room that's left in its tanks.
type Station {
  stores_water: Bool,
  // When each place is next free.
  free_at: List<Int>,
  seconds_per_gallon: F64,
  pool: Int,
  // When the pool would be full again, if nobody else came.
  refilled_at: F64 = 0.0,
  // With no pool, the gallons of each second's flow that nobody has taken.
  untaken: List<F64> = [],
}

fn Station.new(site: Site, pool: Int) -> Station {
  Station {
    stores_water: site.stores_water,
    free_at: List.filled(site.places, 0),
    seconds_per_gallon: 60.0 / F64(site.max_flow),
    pool,
  }
}

// Returns when the tanker leaves. If the pool runs dry, it holds its place until it has its load.
fn Station.take_turn(edit self, arrival: Int, stop: Stop, gallons: Int) -> Int {
  place = @free_at.find_min_by(at => at) else panic("a site has a place")
  starts_at = max(@free_at[place], arrival) + stop.handling
  if not @stores_water {
    @free_at[place] = @pump_by_the_second(starts_at, stop, gallons)
    return @free_at[place]
  }

  @refilled_at = max(@refilled_at, F64(starts_at)) + F64(gallons) * @seconds_per_gallon
  has_water_at = (@refilled_at - F64(@pool) * @seconds_per_gallon).ceil()
  @free_at[place] = max(starts_at + stop.pumping, has_water_at.to_int() else panic("it's a time"))
  @free_at[place]
}

// Takes what earlier tankers left of each second's flow. Returns when the load has been moved.
fn Station.pump_by_the_second(edit self, starts_at: Int, stop: Stop, gallons: Int) -> Int {
  pace = F64(gallons) / F64(stop.pumping)
  var second = starts_at, left = F64(gallons)
  while left > 1e-6 {
    if second >= @untaken.size { @untaken.grow_by(drill_seconds, 1.0 / @seconds_per_gallon) }
    moved = min(min(pace, left), @untaken[second])
    @untaken[second] -= moved
    left -= moved
    second += 1
  }

  second
}

fn flow_in_drill(property: Property, trips: [Trip], start: Start, pool: Int = 2 * one_load) -> Int {
  var dump = Station(property.dump, pool)
  var sources = property.sources.map(site => Station(site, pool))
  var arrivals = List.filled_by(trips.size, trip => {
    Arrival {
      at: if start is :at_the_fire { trips[trip].out.seconds() } else { 0 },
      trip,
      is_full: false,
    }
  })

  var gallons = 0
  while arrivals.min_by(arrival => arrival.at) is some(next) and next.at < drill_seconds {
    trip = trips[next.trip]
    at = if next.is_full {
      gallons += trip.gallons
      dump.take_turn(next.at, trip.dumping, trip.gallons) + trip.out.seconds()
    } else {
      sources[trip.source].take_turn(next.at, trip.filling, trip.gallons) + trip.back.seconds()
    }

    arrivals[next.trip] = Arrival { at, trip: next.trip, is_full: not next.is_full }
  }

  gallons * 60 / drill_seconds
}

// The trips in the order in which tankers that arrive together are served.
fn lined_up(tankers: [Tanker], trips: [Trip]) -> List<Trip> {
  Lineup(tankers).positions.flat_map(at => trips.filter(trip => trip.tanker == at))
}

fn with_ample_flow(take property: Property) -> Property {
  property.dump.max_flow = 100_000
  for edit site in property.sources { site.max_flow = 100_000 }
  property
}

fn with_ample_places(take property: Property) -> Property {
  property.dump.places = 10
  for edit site in property.sources { site.places = 10 }
  property
}

test "the stated flow is close to what a long drill delivers" {
  set_time_limit(120s)
  for seed in 0..200 {
    var case = drawn_case(seed, 2 + seed % 5, 1 + seed % 3)
    case.property = with_ample_flow(case.property)
    shuttle = plan(case.property, case.tankers, []).shuttle
    delivered = flow_in_drill(case.property, shuttle.trips, :at_the_fire)
    expect shuttle.flow * 98 <= delivered * 100 <= shuttle.flow * 102

    // Tankers that start in another order can fall into a worse rhythm.
    expect shuttle.flow * 90 <= flow_in_drill(case.property, shuttle.trips, :at_the_sources) * 100
  }
}

test "the flow is close to a long drill's where both places and a max_flow slow the tankers" {
  set_time_limit(120s)
  var slowed_by_both = 0
  for case in storing_cases(200, seed => 2 + seed % 5, seed => 1 + seed % 3) {
    shuttle = plan(case.property, case.tankers, []).shuttle
    delivered = flow_in_drill(case.property, shuttle.trips, :at_the_fire)
    expect shuttle.flow * 97 <= delivered * 100 <= shuttle.flow * 102
    expect shuttle.flow * 90 <= flow_in_drill(case.property, shuttle.trips, :at_the_sources) * 100

    // A smaller pool runs dry when tankers come one behind another, which the plan doesn't count.
    with_small_pools = flow_in_drill(case.property, shuttle.trips, :at_the_fire, pool: one_load)
    expect shuttle.flow * 92 <= with_small_pools * 100

    ample = with_ample_flow(case.property)
    with_lines = flow_in_drill(ample, shuttle.trips, :at_the_fire)
    unhindered = flow_in_drill(with_ample_places(ample), shuttle.trips, :at_the_fire)
    if delivered * 100 < with_lines * 98 and with_lines * 100 < unhindered * 98 {
      slowed_by_both += 1
    }
  }

  expect slowed_by_both >= 30
}

test "the flow is close to a long drill's where sites store no water, even if tankers share one" {
  set_time_limit(120s)
  var sharing = 0
  for case in with_little_storage(storing_cases(100, seed => 2 + seed % 5, seed => 1 + seed % 3)) {
    shuttle = plan(case.property, case.tankers, []).shuttle
    trips = lined_up(case.tankers, shuttle.trips)
    delivered = flow_in_drill(case.property, trips, :at_the_fire)
    expect shuttle.flow * 97 <= delivered * 100 <= shuttle.flow * 103

    // If tankers that arrive together aren't served largest first, they can fall into a worse
    // rhythm.
    expect shuttle.flow * 90 <= flow_in_drill(case.property, shuttle.trips, :at_the_fire) * 100
    expect shuttle.flow * 90 <= flow_in_drill(case.property, shuttle.trips, :at_the_sources) * 100

    // These trips' listed pumping is already slow enough, so pools only help if they share.
    var pooled = copy case.property
    pooled.dump.stores_water = true
    for edit site in pooled.sources { site.stores_water = true }
    if delivered * 100 < flow_in_drill(pooled, trips, :at_the_fire) * 98 { sharing += 1 }
  }

  expect sharing >= 10
}

test "the flow is close to a long drill's where a source can't keep up with its tankers" {
  set_time_limit(120s)
  var held_back = 0
  for seed in 0..300 {
    Case { property, tankers, .. } = drawn_creek(seed)
    shuttle = plan(property, tankers, []).shuttle
    delivered = flow_in_drill(property, lined_up(tankers, shuttle.trips), :at_the_fire)
    expect shuttle.flow * 97 <= delivered * 100 <= shuttle.flow * 103
    if shuttle.trips.any(trip => trip.source == 1 and trip.filling.waiting > 300) { held_back += 1 }
  }

  expect held_back >= 30
}

test "no tanker could deliver much more by going to another source, or by not staying out" {
  set_time_limit(120s)
  for seed in 0..150 {
    Case { property, tankers, .. } = drawn_creek(seed)
    trips = plan(property, tankers, []).shuttle.trips
    delivered = flow_in_drill(property, lined_up(tankers, trips), :at_the_fire)
    for moved in 0..tankers.size {
      for source in 0..property.sources.size {
        trip = round_trip(property, tankers, moved, source) else panic("no road has a bridge")
        changed = lined_up(tankers, trips.filter(other => other.tanker != moved) + [trip])
        expect flow_in_drill(property, changed, :at_the_fire) * 100 <= delivered * 103
      }
    }
  }
}

test "a creek that's slower than the tanker's pump delivers the stated flow, with a pool or none" {
  var property = farm()
  property.sources[0].max_flow = 200
  shuttle = plan(property, [tanker], []).shuttle
  expect shuttle.flow == 200
  expect flow_in_drill(property, shuttle.trips, :at_the_fire, pool: tanker.capacity) == 199
  expect flow_in_drill(property, shuttle.trips, :at_the_fire, pool: 0) == 111

  property.sources[0].stores_water = false
  without_pool = plan(property, [tanker], []).shuttle
  expect without_pool.flow == 111
  expect flow_in_drill(property, without_pool.trips, :at_the_fire) == 111
}

test "the flow that's lost to a creek's tanker at a busy dump is counted" {
  property = Property {
    dump: Site { ..roomy_site(0), places: 1, place_rate: 750, max_flow: 1000, handling: 60 },
    sources: [
      Site { ..roomy_site(1), places: 1, place_rate: 1000, max_flow: 500, handling: 30 },
      Site { ..roomy_site(2), places: 2, place_rate: 500, max_flow: 150, handling: 45 },
    ],
    roads: [Road { from: 0, to: 1, seconds: 260 }, Road { from: 0, to: 2, seconds: 80 }],
  }

  tankers = [
    Tanker { ..tanker, capacity: 2000, dump_rate: 750 },
    Tanker { ..tanker, capacity: 2500, dump_rate: 750 },
    Tanker { ..tanker, capacity: 3000, fill_rate: 500 },
    Tanker { ..tanker, capacity: 1250, fill_rate: 750 },
  ]

  shuttle = plan(property, tankers, []).shuttle
  expect shuttle.flow == 485
  expect flow_in_drill(property, shuttle.trips, :at_the_fire) == 495
}

// README.md gives this as how far off the flow has been.
test "tankers can fall into a worse rhythm than that of the plan's own drill" {
  property = Property {
    dump: Site { ..roomy_site(0), places: 1, place_rate: 720, max_flow: 1500, handling: 51 },
    sources: [
      Site { ..roomy_site(1), places: 4, place_rate: 2032, max_flow: 819, handling: 75 },
      Site { ..roomy_site(2), places: 2, place_rate: 938, max_flow: 175, handling: 40 },
    ],
    roads: [Road { from: 0, to: 1, seconds: 600 }, Road { from: 0, to: 2, seconds: 210 }],
  }

  tankers = [(3500, 884), (3500, 817), (3250, 544), (2750, 727), (2750, 635)].map(
    ((capacity, fill_rate)) => Tanker { ..tanker, capacity, fill_rate }
  )
  shuttle = plan(property, tankers, []).shuttle
  expect shuttle.flow == 567
  expect flow_in_drill(property, shuttle.trips, :at_the_fire) == 505
}

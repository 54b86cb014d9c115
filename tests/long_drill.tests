// Drives each plan's tankers round for two days, first come first served, and counts the water that
// really arrives.

import ./drawn { drawn_case, drawn_cases }
import /shuttle { plan }
import /src/property { Property, Road, Site, Tanker }
import /src/samples { farm, tanker }
import /src/trips { Stop, Trip }

const drill_seconds = 200_000

// The gallons of the largest drawn tanker.
const one_load = 3500

type Start = at_the_fire | at_the_sources

data Arrival { at: Int, trip: Size, is_full: Bool }

// A site in use. Its `max_flow` refills a pool, from which a tanker can pump faster than that. At
// the dump, the pool is the room that's left in its tanks.
type Station {
  // When each place is next free.
  free_at: List<Int>,
  seconds_per_gallon: F64,
  pool: Int,
  // When the pool would be full again, if nobody else came.
  refilled_at: F64 = 0.0,
}

fn Station.new(site: Site, pool: Int) -> Station {
  Station {
    free_at: List.filled(site.places, 0),
    seconds_per_gallon: 60.0 / F64(site.max_flow),
    pool,
  }
}

// Returns when the tanker leaves. If the pool runs dry, it holds its place until it has its load.
fn Station.take_turn(edit self, arrival: Int, stop: Stop, gallons: Int) -> Int {
  place = @free_at.find_min_by(at => at) else panic("a site has a place")
  starts_at = max(@free_at[place], arrival) + stop.handling
  @refilled_at = max(@refilled_at, F64(starts_at)) + F64(gallons) * @seconds_per_gallon
  has_water_at = (@refilled_at - F64(@pool) * @seconds_per_gallon).ceil()
  @free_at[place] = max(starts_at + stop.pumping, has_water_at.to_int() else panic("it's a time"))
  @free_at[place]
}

fn flow_in_drill(property: Property, trips: [Trip], start: Start, pool: Int = 2 * one_load) -> Int {
  var dump = Station(property.dump, pool)
  var sources = property.sources.map(site => Station(site, pool))
  var arrivals = List.filled_by(trips.size, trip => {
    Arrival {
      at: if start is :at_the_fire { trips[trip].out.seconds() } else { 0 },
      trip,
      is_full: false,
    }
  })

  var gallons = 0
  while arrivals.min_by(arrival => arrival.at) is some(next) and next.at < drill_seconds {
    trip = trips[next.trip]
    at = if next.is_full {
      gallons += trip.gallons
      dump.take_turn(next.at, trip.dumping, trip.gallons) + trip.out.seconds()
    } else {
      sources[trip.source].take_turn(next.at, trip.filling, trip.gallons) + trip.back.seconds()
    }

    arrivals[next.trip] = Arrival { at, trip: next.trip, is_full: not next.is_full }
  }

  gallons * 60 / drill_seconds
}

fn with_ample_flow(take property: Property) -> Property {
  property.dump.max_flow = 100_000
  for edit site in property.sources { site.max_flow = 100_000 }
  property
}

fn with_ample_places(take property: Property) -> Property {
  property.dump.places = 10
  for edit site in property.sources { site.places = 10 }
  property
}

test "the stated flow is close to what a long drill delivers" {
  set_time_limit(120s)
  for seed in 0..200 {
    var case = drawn_case(seed, 2 + seed % 5, 1 + seed % 3)
    case.property = with_ample_flow(case.property)
    shuttle = plan(case.property, case.tankers, []).shuttle
    delivered = flow_in_drill(case.property, shuttle.trips, :at_the_fire)
    expect shuttle.flow * 98 <= delivered * 100 <= shuttle.flow * 102

    // Tankers that start in another order can fall into a worse rhythm.
    expect shuttle.flow * 90 <= flow_in_drill(case.property, shuttle.trips, :at_the_sources) * 100
  }
}

test "it's as close where lines for places and a site's max_flow both slow the tankers" {
  set_time_limit(120s)
  var slowed_by_both = 0
  for case in drawn_cases(200, seed => 2 + seed % 5, seed => 1 + seed % 3) {
    shuttle = plan(case.property, case.tankers, []).shuttle
    delivered = flow_in_drill(case.property, shuttle.trips, :at_the_fire)
    expect shuttle.flow * 97 <= delivered * 100 <= shuttle.flow * 102
    expect shuttle.flow * 90 <= flow_in_drill(case.property, shuttle.trips, :at_the_sources) * 100

    // A smaller pool runs dry when tankers come one behind another, which the plan doesn't count.
    with_small_pools = flow_in_drill(case.property, shuttle.trips, :at_the_fire, pool: one_load)
    expect shuttle.flow * 92 <= with_small_pools * 100

    ample = with_ample_flow(case.property)
    with_lines = flow_in_drill(ample, shuttle.trips, :at_the_fire)
    unhindered = flow_in_drill(with_ample_places(ample), shuttle.trips, :at_the_fire)
    if delivered * 100 < with_lines * 98 and with_lines * 100 < unhindered * 98 {
      slowed_by_both += 1
    }
  }

  expect slowed_by_both >= 30
}

// NOTES.md has this as an open question.
test "a creek that's slower than the tanker's pump needs a pool to deliver the stated flow" {
  var property = farm()
  property.sources[0].max_flow = 200
  shuttle = plan(property, [tanker], []).shuttle
  expect shuttle.flow == 200
  expect flow_in_drill(property, shuttle.trips, :at_the_fire, pool: tanker.capacity) == 199
  expect flow_in_drill(property, shuttle.trips, :at_the_fire, pool: 0) == 111
}

// NOTES.md has this as an open question too.
test "a creek that puts its tanker out of step at a busy dump costs flow that isn't counted" {
  property = Property {
    dump: Site { junction: 0, places: 1, place_rate: 750, max_flow: 1000, handling: 60 },
    sources: [
      Site { junction: 1, places: 1, place_rate: 1000, max_flow: 500, handling: 30 },
      Site { junction: 2, places: 2, place_rate: 500, max_flow: 150, handling: 45 },
    ],
    roads: [Road { from: 0, to: 1, seconds: 260 }, Road { from: 0, to: 2, seconds: 80 }],
  }

  tankers = [
    Tanker { ..tanker, capacity: 2000, dump_rate: 750 },
    Tanker { ..tanker, capacity: 2500, dump_rate: 750 },
    Tanker { ..tanker, capacity: 3000, fill_rate: 500 },
    Tanker { ..tanker, capacity: 1250, fill_rate: 750 },
  ]

  shuttle = plan(property, tankers, []).shuttle
  expect shuttle.flow == 509
  expect flow_in_drill(property, shuttle.trips, :at_the_fire) == 441
}

// Drives each plan's tankers round for two days, first come first served, and counts the water that
// really arrives.

import ./drawn { drawn_case }
import /shuttle { plan }
import /src/property { Property }
import /src/trips { Stop, Trip }

const drill_seconds = 200_000

type Start = at_the_fire | at_the_sources

data Arrival { at: Int, trip: Size, is_full: Bool }

// Returns when the tanker leaves. `free_at` says when each of the site's places is next free.
fn take_turn(edit free_at: List<Int>, arrival: Int, stop: Stop) -> Int {
  place = free_at.find_min_by(at => at) else panic("a site has a place")
  free_at[place] = max(free_at[place], arrival) + stop.handling + stop.pumping
  free_at[place]
}

fn flow_in_drill(property: Property, trips: [Trip], start: Start) -> Int {
  var dump = List.filled(property.dump.places, 0)
  var sources = property.sources.map(site => List.filled(site.places, 0))
  var arrivals = List.filled_by(trips.size, trip => {
    Arrival {
      at: if start is :at_the_fire { trips[trip].out.seconds() } else { 0 },
      trip,
      is_full: false,
    }
  })

  var gallons = 0
  while arrivals.min_by(arrival => arrival.at) is some(next) and next.at < drill_seconds {
    trip = trips[next.trip]
    at = if next.is_full {
      gallons += trip.gallons
      take_turn(edit dump, next.at, trip.dumping) + trip.out.seconds()
    } else {
      take_turn(edit sources[trip.source], next.at, trip.filling) + trip.back.seconds()
    }

    arrivals[next.trip] = Arrival { at, trip: next.trip, is_full: not next.is_full }
  }

  gallons * 60 / drill_seconds
}

test "the stated flow is close to what a long drill delivers" {
  set_time_limit(120s)
  for seed in 0..200 {
    var case = drawn_case(seed, 2 + seed % 5, 1 + seed % 3)

    // The drill only models places.
    case.property.dump.max_flow = 100_000
    for edit site in case.property.sources { site.max_flow = 100_000 }

    shuttle = plan(case.property, case.tankers, []).shuttle
    delivered = flow_in_drill(case.property, shuttle.trips, :at_the_fire)
    expect shuttle.flow * 98 <= delivered * 100 <= shuttle.flow * 102

    // Tankers that start in another order can fall into a worse rhythm.
    expect shuttle.flow * 90 <= flow_in_drill(case.property, shuttle.trips, :at_the_sources) * 100
  }
}

// Carries the facts that are proved of queues over to the trips that the caller sees.

import ./property { Property }
import ./queues {
  Queues, Run, can_dump, can_fill, gallons_drawn_by, gallons_dumped, gallons_filled,
  seconds_with_waits, time_filling,
}
import ./reserves { Reserves }
import ./rules {
  can_give, drawn_at, gallons_drawn, gallons_hauled, source_can_handle, time_in_place, times_round,
}
import ./trips { Trip }

// Each trip is the run in the same position, lengthened by its waits.
spec fn are_timed(runs: [Run], queues: Queues, trips: [Trip]) -> Bool {
  trips.size == runs.size and every i, trip in trips {
    trip.source == runs[i].source
      and trip.gallons == runs[i].gallons
      and trip.filling.handling + trip.filling.pumping == runs[i].filling
      and trip.dumping.handling + trip.dumping.pumping == runs[i].dumping
      and trip.seconds == seconds_with_waits(runs[i], queues.delays, queues.dump_wait)
  }
}

// What `settle` shows about runs also holds of the trips that the caller is given.
pub proof fn waits_end_overloads(property: Property, runs: [Run], queues: Queues, trips: [Trip]) {
  require are_timed(runs, queues, trips)
  require queues.delays.size == property.sources.size
  require every source, site in property.sources {
    can_fill(site, runs, source, queues.delays[source])
  }

  require can_dump(property.dump, runs, queues.delays, queues.dump_wait)
  claim rules.is_sustainable(
    property,
    trips,
    gallons_dumped(runs, queues.delays, queues.dump_wait) * 60 / rules.period,
  )

  prove every source, site in property.sources { source_can_handle(site, source, trips) } by {
    no_more_load_at_source(runs, queues, trips, source)
  }
}

// The line at the dump may hold a source's tankers for longer than that source needs.
proof fn no_more_load_at_source(runs: [Run], queues: Queues, trips: [Trip], source: Int) {
  require are_timed(runs, queues, trips), 0 <= source < queues.delays.size
  claim trips.sum(trip => if trip.source == source { gallons_hauled(trip) } else { 0 })
    <= gallons_filled(runs, source, queues.delays[source])
  claim trips.sum(trip => if trip.source == source { time_in_place(trip, trip.filling) } else { 0 })
    <= time_filling(runs, source, queues.delays[source])

  if runs.size > 0 {
    last = runs.size - 1
    no_more_load_at_source(runs[..last], queues, trips[..last], source)
    if runs[last].source == source {
      // A longer trip means both fewer gallons and less time in place.
      slower_is_less(
        runs[last].seconds + queues.delays[source],
        trips[last].seconds,
        runs[last].gallons,
      )
      slower_is_less(
        runs[last].seconds + queues.delays[source],
        trips[last].seconds,
        runs[last].filling,
      )
    }
  }
}

proof fn slower_is_less(quick: Int, slow: Int, each_trip: Int) {
  require 1 <= quick <= slow, each_trip >= 0
  claim times_round(slow) * each_trip <= times_round(quick) * each_trip
}

// What `settle` shows about the sources that can run dry also holds of those trips.
pub proof fn waits_make_water_last(
  property: Property,
  reserves: Reserves,
  runs: [Run],
  queues: Queues,
  trips: [Trip],
) {
  require are_timed(runs, queues, trips), queues.delays.size == property.sources.size
  require every trip in trips { rules.has_gallons_for(reserves, trip) }
  require every source, _ in property.sources {
    can_give(reserves, source, gallons_drawn_by(runs, source, queues.delays[source]))
  }

  claim rules.water_lasts(property, reserves, trips)

  prove every source in 0..property.sources.size {
    can_give(reserves, source, trips.sum(trip => drawn_at(trip, source)))
  } by {
    no_more_drawn(runs, queues, trips, source)
  }
}

proof fn no_more_drawn(runs: [Run], queues: Queues, trips: [Trip], source: Int) {
  require are_timed(runs, queues, trips), 0 <= source < queues.delays.size
  claim trips.sum(trip => drawn_at(trip, source))
    <= gallons_drawn_by(runs, source, queues.delays[source])

  if runs.size > 0 {
    last = runs.size - 1
    no_more_drawn(runs[..last], queues, trips[..last], source)
    if runs[last].source == source {
      slower_draws_less(
        runs[last].seconds + queues.delays[source],
        trips[last].seconds,
        runs[last].gallons,
      )
    }
  }
}

proof fn slower_draws_less(quick: Int, slow: Int, load: Int) {
  require 1 <= quick <= slow, load >= 0
  claim gallons_drawn(load, slow) <= gallons_drawn(load, quick)
}

// Shows that a sustainable flow is within the plain ratings of the sources, tankers and dump.

import ./property { Property, Site, Tanker }
import ./reserves { Reserves }
import ./rules { gallons_hauled, period, rating, tanker_rating, time_in_place, times_round }
import ./trips { Stop, Trip }

pub proof fn flow_is_within_ratings(
  property: Property,
  tankers: [Tanker],
  trips: [Trip],
  flow: Int,
) {
  require every trip in trips { rules.is_true_trip(property, tankers, trip) }
  require rules.is_sustainable(property, trips, flow)
  claim rules.is_within_ratings(property, trips, flow)

  gallons = trips.sum(trip => gallons_hauled(trip))

  within_tankers(trips)

  prove every trip in trips { is_slow_enough(property.dump, trip, trip.dumping) } by {
    stops_are_slow_enough(property, tankers, trip)
  }

  dumping_takes_time(property.dump, trips)

  // The time that those gallons take at the dump's places bounds them by its rating.
  within_rating(property.dump, gallons, trips.sum(trip => time_in_place(trip, trip.dumping)))

  within_sources(property.sources, trips, property.sources.size)
}

// No more water moves during the stop than one place can pass.
spec fn is_slow_enough(site: Site, trip: Trip, stop: Stop) -> Bool {
  60 * gallons_hauled(trip) <= site.place_rate * time_in_place(trip, stop)
}

proof fn stops_are_slow_enough(property: Property, tankers: [Tanker], trip: Trip) {
  require rules.is_true_trip(property, tankers, trip)
  claim is_slow_enough(property.dump, trip, trip.dumping)
  claim trip.source < property.sources.size
    and is_slow_enough(property.sources[trip.source], trip, trip.filling)

  stop_is_slow_enough(property.dump, trip, trip.dumping, tankers[trip.tanker].dump_rate)
  stop_is_slow_enough(
    property.sources[trip.source],
    trip,
    trip.filling,
    tankers[trip.tanker].fill_rate,
  )
}

proof fn stop_is_slow_enough(site: Site, trip: Trip, stop: Stop, tanker_rate: Int) {
  require rules.is_true_stop(stop, site, trip.gallons, tanker_rate)
  claim is_slow_enough(site, trip, stop)
}

proof fn within_tankers(trips: [Trip]) {
  claim 60 * trips.sum(trip => gallons_hauled(trip))
    <= period * trips.sum(trip => tanker_rating(trip))

  if trips.last() is some(trip) {
    within_tankers(trips[..trips.size - 1])
    within_tanker(trip)
  }
}

proof fn within_tanker(trip: Trip) {
  claim 60 * gallons_hauled(trip) <= period * tanker_rating(trip)

  if trip.seconds >= 1 {
    prove times_round(trip.seconds) * trip.seconds <= period
    prove 60 * gallons_hauled(trip)
      <= times_round(trip.seconds) * trip.seconds * tanker_rating(trip)
  }
}

proof fn within_rating(site: Site, gallons: Int, place_seconds: Int) {
  require rules.can_handle(site, gallons, place_seconds),
    60 * gallons <= site.place_rate * place_seconds
  claim 60 * gallons <= period * rating(site)
}

proof fn dumping_takes_time(site: Site, trips: [Trip]) {
  require every trip in trips { is_slow_enough(site, trip, trip.dumping) }
  claim 60 * trips.sum(trip => gallons_hauled(trip))
    <= site.place_rate * trips.sum(trip => time_in_place(trip, trip.dumping))

  if trips.size > 0 { dumping_takes_time(site, trips[..trips.size - 1]) }
}

spec fn hauled_from(trips: [Trip], source: Int) -> Int {
  trips.sum(trip => if trip.source == source { gallons_hauled(trip) } else { 0 })
}

spec fn filling_at(trips: [Trip], source: Int) -> Int {
  trips.sum(trip => if trip.source == source { time_in_place(trip, trip.filling) } else { 0 })
}

spec fn hauled_below(trips: [Trip], source: Int) -> Int {
  trips.sum(trip => if trip.source < source { gallons_hauled(trip) } else { 0 })
}

proof fn filling_takes_time(site: Site, trips: [Trip], source: Int) {
  require every trip in trips {
    if trip.source == source { is_slow_enough(site, trip, trip.filling) }
  }

  claim 60 * hauled_from(trips, source) <= site.place_rate * filling_at(trips, source)

  if trips.size > 0 { filling_takes_time(site, trips[..trips.size - 1], source) }
}

proof fn one_more_source(trips: [Trip], source: Int) {
  claim hauled_below(trips, source + 1) == hauled_below(trips, source) + hauled_from(trips, source)
}

// The first `count` sources give no more than their ratings add up to.
proof fn within_sources(sources: [Site], trips: [Trip], count: Int) {
  require 0 <= count <= sources.size
  require every trip in trips {
    trip.source < sources.size and is_slow_enough(sources[trip.source], trip, trip.filling)
  }

  require every source, site in sources { rules.source_can_handle(site, source, trips) }
  claim 60 * hauled_below(trips, count) <= period * sources[..count].sum(site => rating(site))

  if count > 0 {
    last = count - 1
    within_sources(sources, trips, last)
    one_more_source(trips, last)
    filling_takes_time(sources[last], trips, last)

    // The source that's added is bounded in the same way as the dump.
    within_rating(sources[last], hauled_from(trips, last), filling_at(trips, last))
  }
}

// A flow that can be kept up is allowed by the dump, and by just the sources that it uses.
pub proof fn flow_is_allowed(
  property: Property,
  reserves: Reserves,
  tankers: [Tanker],
  trips: [Trip],
  flow: Int,
) {
  require rules.can_keep_up(property, reserves, tankers, trips, flow)
  claim rules.sites_allow(property, reserves, trips, flow)

  unfold rules.can_keep_up(property, reserves, tankers, trips, flow)
  within_allowed(property, reserves, trips, property.sources.size)
}

// The first `count` sources give no more than they allow.
proof fn within_allowed(property: Property, reserves: Reserves, trips: [Trip], count: Int) {
  require 0 <= count <= property.sources.size, rules.water_lasts(property, reserves, trips)
  require every source, site in property.sources { rules.source_can_handle(site, source, trips) }
  claim 60 * hauled_below(trips, count)
    <= period * rules.allowed_by_first(property, reserves, trips, count)

  if count > 0 {
    last = count - 1
    within_allowed(property, reserves, trips, last)
    one_more_source(trips, last)
    unfold rules.water_lasts(property, reserves, trips)
    hauled_is_drawn(trips, last)
  }
}

// Whole trips haul no more than is drawn when part of a trip counts too.
proof fn hauled_is_drawn(trips: [Trip], source: Int) {
  claim hauled_from(trips, source) <= trips.sum(trip => rules.drawn_at(trip, source))

  if trips.last() is some(trip) {
    hauled_is_drawn(trips[..trips.size - 1], source)
    prove gallons_hauled(trip) * trip.seconds <= period * trip.gallons
  }
}

// Shows that a sound shuttle is still sound once it's numbered as the caller listed its tankers.

import ./lineup { Lineup }
import ./property { Property, Tanker }
import ./reserves { Reserves }
import ./rules { can_give, drawn_at, gallons_hauled, tanker_rating, time_in_place }
import ./schedule { Idle, Shuttle }
import ./trips { Trip }

// Each listed tanker is in the lineup just once, along with its position.
pub spec fn is_lineup_of(lineup: Lineup, listed: [Tanker]) -> Bool {
  lineup.tankers.size == listed.size
    and lineup.positions.size == listed.size
    and (every i, at in lineup.positions { at < listed.size and lineup.tankers[i] == listed[at] })
    and (every i in 0..listed.size {
      every j in 0..i { lineup.positions[i] != lineup.positions[j] }
    })
    and every at in 0..listed.size {
      any position in lineup.positions { position == at }
    }
}

spec fn position(lineup: Lineup, tanker: Int) -> Size { lineup.positions.get(tanker) else 0 }

spec fn moved_trips(lineup: Lineup, trips: [Trip]) -> [Trip] {
  trips.map(trip => Trip { ..trip, tanker: position(lineup, trip.tanker) })
}

spec fn moved_idle(lineup: Lineup, idle: [Idle]) -> [Idle] {
  idle.map(entry => Idle { ..entry, tanker: position(lineup, entry.tanker) })
}

// Only the tankers' numbers have changed, and the order in which they're given.
pub spec fn is_renumbered(lineup: Lineup, before: Shuttle, after: Shuttle) -> Bool {
  after.flow == before.flow
    and is_permutation(after.trips, moved_trips(lineup, before.trips))
    and is_permutation(after.idle, moved_idle(lineup, before.idle))
    and every i in 1..after.trips.size { after.trips[i - 1].tanker <= after.trips[i].tanker }
}

pub proof fn renumbering_is_sound(
  property: Property,
  listed: [Tanker],
  lineup: Lineup,
  before: Shuttle,
  after: Shuttle,
) {
  require is_lineup_of(lineup, listed), is_renumbered(lineup, before, after)
  require rules.is_sound(property, lineup.tankers, before)
  require rules.are_true_reasons(property, lineup.tankers, before.idle)
  claim rules.is_sound(property, listed, after)
  claim rules.are_true_reasons(property, listed, after.idle)

  trips_stay_true(property, listed, lineup, before.trips, after.trips)
  each_stays_listed_once(listed, lineup, before, after)
  none_is_repeated(listed.size, after.trips, after.idle)
  loads_stay_the_same(property, lineup, before.trips, after.trips, before.flow)
}

proof fn trips_stay_true(
  property: Property,
  listed: [Tanker],
  lineup: Lineup,
  before: [Trip],
  after: [Trip],
) {
  require is_lineup_of(lineup, listed), is_permutation(after, moved_trips(lineup, before))
  require every trip in before { rules.is_true_trip(property, lineup.tankers, trip) }
  claim every trip in after { rules.is_true_trip(property, listed, trip) }
}

proof fn each_stays_listed_once(listed: [Tanker], lineup: Lineup, before: Shuttle, after: Shuttle) {
  require is_lineup_of(lineup, listed), is_renumbered(lineup, before, after)
  require rules.lists_each_once(listed.size, before.trips, before.idle)
  claim rules.lists_each_once(listed.size, after.trips, after.idle)

  prove every trip in before.trips { trip.tanker < listed.size }

  prove every entry in before.idle { entry.tanker < listed.size }

  prove every at: Size {
    after.trips.count(trip => trip.tanker == at) + after.idle.count(entry => entry.tanker == at)
      == if at < listed.size { 1 } else { 0 }
  } by {
    prove after.trips.count(trip => trip.tanker == at)
      == before.trips.count(trip => position(lineup, trip.tanker) == at)
    prove after.idle.count(entry => entry.tanker == at)
      == before.idle.count(entry => position(lineup, entry.tanker) == at)
    if lineup.positions.find(at) is some(i) {
      count_same(
        before.trips,
        trip => position(lineup, trip.tanker) == at,
        trip => trip.tanker == i,
      )
      count_same(
        before.idle,
        entry => position(lineup, entry.tanker) == at,
        entry => entry.tanker == i,
      )
    }
  }
}

proof fn none_is_repeated(tankers: Int, trips: [Trip], idle: [Idle]) {
  require rules.lists_each_once(tankers, trips, idle)
  claim every i in 1..trips.size { trips[i - 1].tanker != trips[i].tanker }
}

proof fn loads_stay_the_same(
  property: Property,
  lineup: Lineup,
  before: [Trip],
  after: [Trip],
  flow: Int,
) {
  require is_permutation(after, moved_trips(lineup, before))
  require rules.is_sustainable(property, before, flow),
    rules.is_within_ratings(property, before, flow)
  claim rules.is_sustainable(property, after, flow), rules.is_within_ratings(property, after, flow)

  sum_stays(lineup, before, after, trip => gallons_hauled(trip))
  sum_stays(lineup, before, after, trip => time_in_place(trip, trip.dumping))
  sum_stays(lineup, before, after, trip => tanker_rating(trip))
  prove every source, site in property.sources { rules.source_can_handle(site, source, after) } by {
    sum_stays(lineup, before, after, trip => if trip.source == source {
      gallons_hauled(trip)
    } else {
      0
    })

    sum_stays(lineup, before, after, trip => if trip.source == source {
      time_in_place(trip, trip.filling)
    } else {
      0
    })
  }
}

proof fn sum_stays(lineup: Lineup, before: [Trip], after: [Trip], amount: fn(Trip) -> Int) {
  require is_permutation(after, moved_trips(lineup, before))
  require every trip in before {
    amount(Trip { ..trip, tanker: position(lineup, trip.tanker) }) == amount(trip)
  }

  claim after.sum(amount) == before.sum(amount)

  permutation_sum(after, moved_trips(lineup, before), amount)
}

pub proof fn water_still_lasts(
  property: Property,
  reserves: Reserves,
  lineup: Lineup,
  before: [Trip],
  after: [Trip],
) {
  require is_permutation(after, moved_trips(lineup, before))
  require rules.water_lasts(property, reserves, before)
  claim rules.water_lasts(property, reserves, after)

  prove every source in 0..property.sources.size {
    can_give(reserves, source, after.sum(trip => drawn_at(trip, source)))
  } by {
    sum_stays(lineup, before, after, trip => drawn_at(trip, source))
  }
}

// Trips can also be numbered by a longer list, from which their tankers were picked in order.
pub proof fn picking_is_sound(
  property: Property,
  reserves: Reserves,
  listed: [Tanker],
  picked: Lineup,
  before: Shuttle,
  after: [Trip],
) {
  require picked.tankers.size == picked.positions.size
  require every i, at in picked.positions { at < listed.size and picked.tankers[i] == listed[at] }
  require is_rising(picked.positions)
  require after == moved_trips(picked, before.trips)
  require rules.is_sound(property, picked.tankers, before)
  require rules.water_lasts(property, reserves, before.trips)
  claim rules.can_keep_up(property, reserves, listed, after, before.flow)
  claim every trip in after { picked.positions.has(trip.tanker) }

  prove every trip in before.trips { trip.tanker < picked.positions.size }
  prove every trip in after { rules.is_true_trip(property, listed, trip) }
  prove every i in 1..after.size { after[i - 1].tanker < after[i].tanker }

  loads_stay_the_same(property, picked, before.trips, after, before.flow)
  water_still_lasts(property, reserves, picked, before.trips, after)
}

pub spec fn is_rising(positions: [Size]) -> Bool {
  every i, at in positions {
    every j in 0..i { positions[j] < at }
  }
}

pub proof fn none_is_listed_twice<T: Exact>(items: [T], number: fn(T) -> Size) {
  require every i in 1..items.size { number(items[i - 1]) < number(items[i]) }
  claim every tanker: Size { items.count(item => number(item) == tanker) <= 1 }
  claim every item in items { number(item) <= number(items[items.size - 1]) }

  if items.size > 0 { none_is_listed_twice(items[..items.size - 1], number) }
}

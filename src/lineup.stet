// Puts the tankers in an order of the planner's own, and a finished shuttle back in the caller's.
//
// The drill and the search both break ties by position, and that can change the flow. So they're
// only ever given a lineup, which is the same however the caller lists the tankers.

import ./property { Property, Tanker }
import ./renumbering { is_lineup_of, is_renumbered, renumbering_is_sound }
import ./rules
import ./schedule { Idle, Shuttle }
import ./trips { Trip }

pub data Lineup {
  tankers: List<Tanker>,
  // Where each of them is in the caller's list.
  positions: List<Size>,
}

// The largest go first. This has every field, so that only tankers that are just alike can tie.
fn rank(tanker: Tanker) -> (Int, Int, Int, Int, Int) {
  // If there's work for only one of two, a pinned tanker gets it before its like that isn't pinned.
  pin: Int = tanker.pinned_to else Int.max_value()
  (-tanker.capacity, -tanker.fill_rate, -tanker.dump_rate, tanker.empty_weight, pin)
}

// Tankers that are just alike keep their order.
pub fn Lineup.new(listed: [Tanker]) -> Lineup {
  claim is_lineup_of(result, listed)
  claim is_permutation(result.tankers, listed)
  claim result.tankers.sorted((a, b) => rank(a) < rank(b))

  positions = List<Size>.filled_by(listed.size, i => i).sorted_by(i => rank(listed[i]))
  Lineup { tankers: positions.map(i => listed[i]), positions }
}

// Numbers and orders a shuttle of this lineup's tankers as the caller listed them.
pub fn Lineup.as_listed(self, shuttle: Shuttle) -> Shuttle {
  claim is_renumbered(self, shuttle, result)
  claim every property: Property, listed: List<Tanker> {
    if is_lineup_of(self, listed)
        and rules.is_sound(property, @tankers, shuttle)
        and rules.are_true_reasons(property, @tankers, shuttle.idle) {
      rules.is_sound(property, listed, result)
        and rules.are_true_reasons(property, listed, result.idle)
    }
  } by {
    if is_lineup_of(self, listed)
        and rules.is_sound(property, @tankers, shuttle)
        and rules.are_true_reasons(property, @tankers, shuttle.idle) {
      renumbering_is_sound(property, listed, self, shuttle, result)
    }
  }

  trips = shuttle.trips.map(trip => Trip { ..trip, tanker: @positions[trip.tanker] })
  idle = shuttle.idle.map(entry => Idle { ..entry, tanker: @positions[entry.tanker] })
  Shuttle {
    flow: shuttle.flow,
    trips: trips.sorted_by(trip => trip.tanker),
    idle: idle.sorted_by(entry => entry.tanker),
  }
}

// The same tankers in any order make the same lineup.
pub proof fn lineups_agree(a: [Tanker], b: [Tanker]) {
  require is_permutation(a, b)
  claim Lineup(a).tankers == Lineup(b).tankers
}

// Builds the shuttle that the caller sees, with every trip and its waits.

import ./drill { average_waits }
import ./lemmas { waits_end_overloads, waits_make_water_last }
import ./property { Property, Tanker }
import ./queues { Run, Wait, settle }
import ./ratings { flow_is_within_ratings }
import ./rules
import ./scene { Scene }
import ./search { Assignment, Choices }
import ./survey { Survey }
import ./trips { Trip, round_trip, stop_at }

pub type IdleReason =
  // It can't get to any source empty and back full, or if it's pinned, to that source.
  | no_route
  // It could, but it would add no flow.
  | not_needed

// A tanker that stays out of the shuttle, by its position in the caller's list.
pub data Idle { tanker: Size, reason: IdleReason }

pub type Flow = Int where it >= 0

pub data Shuttle {
  // The estimated steady flow at the fire, in gallons a minute, rounded down.
  flow: Flow,
  // One for each tanker that takes part, in the caller's order.
  trips: List<Trip>,
  idle: List<Idle>,
}

// Waits are rounded up to a second, and the flow down to a gallon. So at a full site a change
// may seem to add this much, just because the rounding falls differently.
pub fn Shuttle.rounding_margin(self) -> Int {
  claim every gain: Int { rules.beats_rounding(self, gain) == (gain > result) }

  shortest = @trips.map(trip => trip.seconds).min() else return 0
  1 + @flow / shortest
}

// If no tanker brings any water, the least gain is worth a tanker.
pub const any_flow = 1

// The gallons a minute that the average working tanker brings, rounded up. A gain that's as large
// is worth a tanker.
pub fn Shuttle.tankers_share(self) -> Int {
  if @flow == 0 { any_flow } else { @flow.ceil_div(@trips.size) }
}

// Only the assignment's sources are taken on trust. The trips and waits are worked out here, so
// that no slip in the search can make a plan unsafe.
pub fn schedule(survey: Survey, assignment: Assignment) -> Shuttle {
  claim rules.is_sound(survey.scene.property, survey.tankers, result)
  claim rules.water_lasts(survey.scene.property, survey.scene.reserves, result.trips)
  claim rules.are_true_reasons(survey.scene.property, survey.tankers, result.idle)

  Survey { scene, tankers, fleet } = survey
  Scene { property, reserves } = scene
  var trips = List<Trip>(), idle = List<Idle>()
  for tanker in 0..tankers.size {
    invariant rules.are_true_trips(property, tankers, trips)
    invariant every trip in trips { trip.tanker < tanker }
    invariant every trip in trips { rules.has_gallons_for(reserves, trip) }
    invariant rules.lists_each_once(tanker, trips, idle)

    if assignment[tanker] is some(run) {
      trip =
        round_trip(property, tankers, tanker, run.source) else panic("its survey found a route")
      if not reserves.can_supply(trip.source, trip.gallons) {
        panic("the search skips this source")
      }

      trips.push(trip)
    } else {
      idle.push(staying_out(tanker, fleet[tanker]))
    }
  }

  // The drill's waits are an estimate, so `settle` adds whatever more it takes to overload no site.
  waits = average_waits(scene, trips.map(run_of))
  slowed = List.filled_by(trips.size, i => with_waits(trips[i], waits[i].filling, waits[i].dumping))
  runs = slowed.map(run_of)
  queues = settle(scene, runs)
  timed = slowed.map(trip => with_waits(trip, queues.fill_wait(trip.source), queues.dump_wait))
  proof waits_end_overloads(property, runs, queues, timed)
  proof waits_make_water_last(property, reserves, runs, queues, timed)
  flow = queues.flow(runs)
  proof flow_is_within_ratings(property, tankers, timed, flow)
  Shuttle { flow, trips: timed, idle }
}

pub fn staying_out(tanker: Size, choices: Choices) -> Idle {
  Idle { tanker, reason: if choices.is_empty() { :no_route } else { :not_needed } }
}

pub fn run_of(trip: Trip) -> Run {
  Run {
    source: trip.source,
    gallons: trip.gallons,
    out: trip.out.seconds(),
    filling: trip.filling.seconds_in_place(),
    dumping: trip.dumping.seconds_in_place(),
    seconds: trip.seconds,
  }
}

// A tanker's run after the property's sites have changed. This saves searching the roads again.
pub fn retimed(property: Property, tanker: Tanker, run: Run) -> Run {
  filling = stop_at(property.sources[run.source], run.gallons, tanker.fill_rate).seconds_in_place()
  dumping = stop_at(property.dump, run.gallons, tanker.dump_rate).seconds_in_place()
  driving = run.seconds - run.filling - run.dumping
  Run { ..run, filling, dumping, seconds: driving + filling + dumping }
}

fn with_waits(take trip: Trip, to_fill: Wait, to_dump: Wait) -> Trip {
  trip.filling.waiting += to_fill
  trip.dumping.waiting += to_dump
  trip.seconds += to_fill + to_dump
  trip
}

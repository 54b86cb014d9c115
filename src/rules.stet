// The rules of NOTES.md, in the terms that claims use. They call none of the planner's code, so
// that one slip can't change both.

import ./arrivals { Arrival, Responder }
import ./bottleneck { Bottleneck }
import ./goals { Goal }
import ./neighbors { Help }
import ./property { Junction, Property, Road, Site, Tanker }
import ./reserves { Reserves }
import ./response { Verdict }
import ./routes { Drive, Leg }
import ./schedule { Idle, Shuttle }
import ./stages { Stage }
import ./trips { Stop, Trip }

// The drive follows a real road in a direction that's allowed, takes that road's time, and crosses
// no bridge that's too weak.
pub spec fn is_safe_drive(roads: [Road], drive: Drive, weight: Int) -> Bool {
  road = roads.get(drive.road) else return false
  is_forward = drive.from == road.from and drive.to == road.to
  is_backward = drive.from == road.to and drive.to == road.from
  is_too_heavy = road.bridge_limit is some(limit) and weight > limit
  (is_forward or (is_backward and not road.is_one_way))
    and drive.seconds == road.seconds
    and not is_too_heavy
}

// The drives join up from `start` to `end`, and each is safe at this weight.
pub spec fn is_safe_leg(
  roads: [Road],
  leg: Leg,
  start: Junction,
  end: Junction,
  weight: Int,
) -> Bool {
  leg.weight == weight
    and every drive in leg.drives { is_safe_drive(roads, drive, weight) }
    and every i, drive in leg.drives { drive.from == position(leg.drives, start, i) }
    and position(leg.drives, start, leg.drives.size) == end
}

// Where a tanker is after the first `count` drives.
pub spec fn position(drives: [Drive], start: Junction, count: Int) -> Junction {
  if 1 <= count <= drives.size { drives[count - 1].to } else { start }
}

spec fn full_weight(tanker: Tanker) -> Int {
  tanker.empty_weight + (835 * tanker.capacity + 99) / 100
}

// The tanker drives out at its empty weight, and back with 8.35 pounds more for each gallon.
pub spec fn has_safe_legs(property: Property, tanker: Tanker, trip: Trip) -> Bool {
  source = property.sources.get(trip.source) else return false
  fire = property.dump.junction
  is_safe_leg(property.roads, trip.out, fire, source.junction, tanker.empty_weight)
    and is_safe_leg(property.roads, trip.back, source.junction, fire, full_weight(tanker))
}

pub spec fn has_way(roads: [Road], start: Junction, end: Junction, weight: Int) -> Bool {
  any leg: Leg { is_safe_leg(roads, leg, start, end, weight) }
}

// The tanker is pinned to this source, or to none.
pub spec fn may_fill_at(tanker: Tanker, source: Int) -> Bool {
  if tanker.pinned_to is some(pin) { source == pin } else { true }
}

// The tanker may fill at the source, some safe way leads there, and some safe way leads back with a
// full load.
pub spec fn can_use(property: Property, tanker: Tanker, source: Int) -> Bool {
  site = property.sources.get(source) else return false
  fire = property.dump.junction
  may_fill_at(tanker, source)
    and has_way(property.roads, fire, site.junction, tanker.empty_weight)
    and has_way(property.roads, site.junction, fire, full_weight(tanker))
}

pub spec fn has_route(property: Property, tanker: Tanker) -> Bool {
  any source in 0..property.sources.size { can_use(property, tanker, source) }
}

// The stop takes the site's handling time, and then the fewest whole seconds in which the tanker,
// the place and any site that stores no water can all move the load.
pub spec fn is_true_stop(stop: Stop, site: Site, gallons: Int, tanker_rate: Int) -> Bool {
  at_place = min(tanker_rate, site.place_rate)
  rate = if site.stores_water { at_place } else { min(at_place, site.max_flow) }
  stop.waiting >= 0
    and stop.handling == site.handling
    and stop.pumping >= 1
    and (stop.pumping - 1) * rate < 60 * gallons <= stop.pumping * rate
}

// The stop moves no water that isn't there: the site either stores some, or supplies it in time.
spec fn has_water_for(stop: Stop, site: Site, gallons: Int) -> Bool {
  site.stores_water or 60 * gallons <= stop.pumping * site.max_flow
}

pub spec fn has_true_stops(property: Property, tanker: Tanker, trip: Trip) -> Bool {
  source = property.sources.get(trip.source) else return false
  is_true_stop(trip.filling, source, tanker.capacity, tanker.fill_rate)
    and is_true_stop(trip.dumping, property.dump, tanker.capacity, tanker.dump_rate)
    and has_water_for(trip.filling, source, tanker.capacity)
    and has_water_for(trip.dumping, property.dump, tanker.capacity)
}

pub spec fn adds_up(trip: Trip) -> Bool {
  trip.seconds
    == trip.out.drives.sum(drive => drive.seconds)
      + trip.filling.waiting
      + trip.filling.handling
      + trip.filling.pumping
      + trip.back.drives.sum(drive => drive.seconds)
      + trip.dumping.waiting
      + trip.dumping.handling
      + trip.dumping.pumping
}

// The trip is made by one of these tankers, with a full load from a source at which it may fill.
pub spec fn is_true_trip(property: Property, tankers: [Tanker], trip: Trip) -> Bool {
  tanker = tankers.get(trip.tanker) else return false
  trip.gallons == tanker.capacity
    and may_fill_at(tanker, trip.source)
    and has_safe_legs(property, tanker, trip)
    and has_true_stops(property, tanker, trip)
    and adds_up(trip)
}

// Every trip is true, and no tanker makes two.
pub spec fn are_true_trips(property: Property, tankers: [Tanker], trips: [Trip]) -> Bool {
  (every trip in trips { is_true_trip(property, tankers, trip) })
    and every i in 1..trips.size { trips[i - 1].tanker < trips[i].tanker }
}

// No pinned tanker has a trip to any other source.
pub spec fn keeps_pins(tankers: [Tanker], trips: [Trip]) -> Bool {
  every trip in trips {
    if tankers.get(trip.tanker)?.pinned_to is some(pin) { trip.source == pin }
  }
}

// Each of this many tankers either has a trip or stays out, just once, and no other is listed.
pub spec fn lists_each_once(tankers: Int, trips: [Trip], idle: [Idle]) -> Bool {
  every tanker: Size {
    trips.count(trip => trip.tanker == tanker) + idle.count(entry => entry.tanker == tanker)
      == if tanker < tankers { 1 } else { 0 }
  }
}

// A tanker that stays out is said to have no route just when it has none.
pub spec fn are_true_reasons(property: Property, tankers: [Tanker], idle: [Idle]) -> Bool {
  every entry in idle {
    tankers.get(entry.tanker) is some(tanker)
      and (entry.reason is :no_route) == not has_route(property, tanker)
  }
}

// Loads are compared over this many seconds, in which each tanker makes a whole number of trips.
pub const period = 3_675_672_000

pub spec fn times_round(seconds: Int) -> Int {
  claim result >= 0

  if seconds >= 1 { period / seconds } else { 0 }
}

pub spec fn gallons_hauled(trip: Trip) -> Int { times_round(trip.seconds) * trip.gallons }

pub spec fn time_in_place(trip: Trip, stop: Stop) -> Int {
  times_round(trip.seconds) * (stop.handling + stop.pumping)
}

// In one period, the site can move these gallons, and its places have this much time between them.
pub spec fn can_handle(site: Site, gallons: Int, place_seconds: Int) -> Bool {
  gallons * 60 <= site.max_flow * period and place_seconds <= site.places * period
}

pub spec fn source_can_handle(site: Site, source: Int, trips: [Trip]) -> Bool {
  can_handle(
    site,
    trips.sum(trip => if trip.source == source { gallons_hauled(trip) } else { 0 }),
    trips.sum(trip => if trip.source == source { time_in_place(trip, trip.filling) } else { 0 }),
  )
}

// The flow is what the tankers haul on their listed trips, and those trips overload no site.
pub spec fn is_sustainable(property: Property, trips: [Trip], flow: Int) -> Bool {
  gallons = trips.sum(trip => gallons_hauled(trip))
  flow == gallons * 60 / period
    and can_handle(property.dump, gallons, trips.sum(trip => time_in_place(trip, trip.dumping)))
    and every source, site in property.sources { source_can_handle(site, source, trips) }
}

// The most gallons a minute that could pass through a site, with every place pumping all the time.
pub spec fn rating(site: Site) -> Int { min(site.max_flow, site.places * site.place_rate) }

// A tanker's load over its round trip, in gallons a minute, rounded up.
pub spec fn tanker_rating(trip: Trip) -> Int {
  if trip.seconds >= 1 { (60 * trip.gallons).ceil_div(trip.seconds) } else { 0 }
}

// The check that a chief could make by hand. It owes nothing to the way that queues are modeled.
pub spec fn is_within_ratings(property: Property, trips: [Trip], flow: Int) -> Bool {
  flow <= property.sources.sum(site => rating(site))
    and flow <= trips.sum(trip => tanker_rating(trip))
    and flow <= rating(property.dump)
}

// The shuttle is safe, accounts for every tanker, and can keep up its flow.
pub spec fn is_sound(property: Property, tankers: [Tanker], shuttle: Shuttle) -> Bool {
  opaque
  are_true_trips(property, tankers, shuttle.trips)
    and lists_each_once(tankers.size, shuttle.trips, shuttle.idle)
    and is_sustainable(property, shuttle.trips, shuttle.flow)
    and is_within_ratings(property, shuttle.trips, shuttle.flow)
}

// What a tanker takes from its source in one period, counting part of a trip.
pub spec fn gallons_drawn(load: Int, seconds: Int) -> Int {
  if seconds >= 1 { period * load / seconds } else { 0 }
}

pub spec fn drawn_at(trip: Trip, source: Int) -> Int {
  if trip.source == source { gallons_drawn(trip.gallons, trip.seconds) } else { 0 }
}

// Taking this much in one period averages no more than the whole gpm that a source's gallons allow.
pub spec fn can_give(reserves: Reserves, source: Int, drawn: Int) -> Bool {
  some(some(gallons)) = reserves.gallons.get(source) else return true
  60 * drawn <= (60 * gallons / reserves.seconds) * period
}

// The trip's source holds its load, and comes to at least 1 gpm.
pub spec fn has_gallons_for(reserves: Reserves, trip: Trip) -> Bool {
  some(some(gallons)) = reserves.gallons.get(trip.source) else return true
  trip.gallons <= gallons and 60 * gallons >= reserves.seconds
}

// These trips could go on for the whole duration, and no source would run dry.
pub spec fn water_lasts(property: Property, reserves: Reserves, trips: [Trip]) -> Bool {
  opaque
  (every trip in trips { has_gallons_for(reserves, trip) })
    and every source in 0..property.sources.size {
      can_give(reserves, source, trips.sum(trip => drawn_at(trip, source)))
    }
}

// A source's gallons are only blamed if some were given.
pub spec fn is_in_reserves(reserves: Reserves, limit: Bottleneck) -> Bool {
  if limit is :source_gallons(source) {
    reserves.gallons.get(source) is some(some(_))
  } else {
    true
  }
}

// A caller can look up the road or source that's named, and such a road has a bridge.
pub spec fn is_on_property(property: Property, limit: Bottleneck) -> Bool {
  match limit {
    :bridge(road) => road < property.roads.size and property.roads[road].bridge_limit is not none
    :source_flow(source) | :filling_places(source) | :source_gallons(source) =>
      source < property.sources.size
    :tankers | :no_source | :dump_flow | :dumping_places => true
  }
}

// Rounding could add a gallon a minute, and the flow's share of one second of the shortest trip.
pub spec fn beats_rounding(alone: Shuttle, gain: Int) -> Bool {
  gain > 0 and every trip in alone.trips { gain > 1 + alone.flow / trip.seconds }
}

pub spec fn is_working(shuttle: Shuttle, tanker: Int) -> Bool {
  any trip in shuttle.trips { trip.tanker == tanker }
}

// This neighbor's tanker works in a sound shuttle whose flow is higher, by the gain that's stated.
pub spec fn is_true_help(
  property: Property,
  tankers: [Tanker],
  neighbors: [Tanker],
  alone: Shuttle,
  help: Help,
) -> Bool {
  neighbor = neighbors.get(help.neighbor) else return false
  is_sound(property, tankers + [neighbor], help.shuttle)
    and are_true_reasons(property, tankers + [neighbor], help.shuttle.idle)
    and is_working(help.shuttle, tankers.size)
    and beats_rounding(alone, help.gain)
    and help.shuttle.flow == alone.flow + help.gain
}

// A neighbor that could bring the flow to this wasn't wrongly passed over. If it ties with the one
// that's named, it's no earlier in the list. If nobody is named, it adds no more than rounding.
pub spec fn is_no_better(neighbor: Int, flow: Int, alone: Shuttle, help: Help?) -> Bool {
  named = help else return not beats_rounding(alone, flow - alone.flow)
  flow < named.shuttle.flow or (flow == named.shuttle.flow and named.neighbor <= neighbor)
}

// The tanker turns out and drives to the dump, safely at its full weight, or else has no such way.
pub spec fn is_true_arrival(property: Property, responder: Responder, arrival: Arrival?) -> Bool {
  (fire, weight) = (property.dump.junction, full_weight(responder.tanker))
  way = arrival else return not has_way(property.roads, responder.station, fire, weight)
  is_safe_leg(property.roads, way.leg, responder.station, fire, weight)
    and way.turnout == responder.turnout
    and way.at == way.turnout + way.leg.drives.sum(drive => drive.seconds)
}

// The trips are safe, and can keep up this flow for the whole duration.
pub spec fn can_keep_up(
  property: Property,
  reserves: Reserves,
  tankers: [Tanker],
  trips: [Trip],
  flow: Int,
) -> Bool {
  opaque
  are_true_trips(property, tankers, trips)
    and is_sustainable(property, trips, flow)
    and is_within_ratings(property, trips, flow)
    and water_lasts(property, reserves, trips)
}

// The tanker is one of ours or is called, and has arrived by this second.
pub spec fn is_there(
  ours: Int,
  called: [Size],
  arrivals: [Arrival?],
  tanker: Int,
  at: Int,
) -> Bool {
  some(some(arrival)) = arrivals.get(tanker) else return false
  arrival.at <= at and (tanker < ours or any neighbor in called { ours + neighbor == tanker })
}

// Each tanker that's there either has a trip or stays out, just once, and no other is listed.
pub spec fn lists_those_there(
  ours: Int,
  called: [Size],
  arrivals: [Arrival?],
  stage: Stage,
) -> Bool {
  every tanker: Size {
    times_listed(stage.shuttle, tanker)
      == if is_there(ours, called, arrivals, tanker, stage.at) { 1 } else { 0 }
  }
}

pub spec fn times_listed(shuttle: Shuttle, tanker: Int) -> Int {
  shuttle.trips.count(trip => trip.tanker == tanker)
    + shuttle.idle.count(entry => entry.tanker == tanker)
}

pub spec fn is_arrival_time(ours: Int, called: [Size], arrivals: [Arrival?], at: Int) -> Bool {
  any tanker, arrival in arrivals {
    arrival is some(way) and way.at == at and is_there(ours, called, arrivals, tanker, at)
  }
}

// There's one stage for each second at which any arrive, and they're in order.
pub spec fn has_each_stage(
  ours: Int,
  called: [Size],
  arrivals: [Arrival?],
  stages: [Stage],
) -> Bool {
  (every i, stage in stages {
    every j in 0..i { stages[j].at < stage.at }
  })
    and every at: Int {
      (any stage in stages { stage.at == at }) == is_arrival_time(ours, called, arrivals, at)
    }
}

pub spec fn never_loses_flow(stages: [Stage]) -> Bool {
  every i, stage in stages {
    every j in 0..i { stages[j].shuttle.flow <= stage.shuttle.flow }
  }
}

// A source that these trips use allows its `max_flow`, or the gpm that its gallons come to if
// that's less. Any other allows nothing.
pub spec fn allowed_by(property: Property, reserves: Reserves, trips: [Trip], source: Int) -> Int {
  site = property.sources.get(source) else return 0
  if every trip in trips { trip.source != source } { return 0 }
  some(some(gallons)) = reserves.gallons.get(source) else return site.max_flow
  min(site.max_flow, 60 * gallons / reserves.seconds)
}

// What the first `count` sources allow, added together.
pub spec fn allowed_by_first(
  property: Property,
  reserves: Reserves,
  trips: [Trip],
  count: Int,
) -> Int {
  range_list(0, count).sum(source => allowed_by(property, reserves, trips, source))
}

// The dump allows this flow, and so do the sources that these trips use, added together.
pub spec fn sites_allow(property: Property, reserves: Reserves, trips: [Trip], flow: Int) -> Bool {
  flow <= property.dump.max_flow
    and flow <= allowed_by_first(property, reserves, trips, property.sources.size)
}

// The shuttle has the flow that's needed, or its sites allow that and it's only short by rounding.
pub spec fn meets(property: Property, reserves: Reserves, shuttle: Shuttle, need: Int) -> Bool {
  shuttle.flow >= need
    or (not beats_rounding(shuttle, need - shuttle.flow)
      and sites_allow(property, reserves, shuttle.trips, need))
}

// Only the need has an allowance for rounding.
pub spec fn reaches(property: Property, reserves: Reserves, shuttle: Shuttle, goal: Goal) -> Bool {
  match goal {
    :need(flow) => meets(property, reserves, shuttle, flow)
    :stated(flow) => shuttle.flow >= flow
  }
}

// Some stage reaches this goal, by this second.
pub spec fn reaches_by(
  property: Property,
  reserves: Reserves,
  stages: [Stage],
  goal: Goal,
  at: Int,
) -> Bool {
  any stage in stages {
    stage.at <= at and reaches(property, reserves, stage.shuttle, goal)
  }
}

// The verdict names the first stage that meets the need, and only gives a shortfall if none does.
pub spec fn is_true_verdict(
  property: Property,
  reserves: Reserves,
  need: Int,
  stages: [Stage],
  verdict: Verdict,
) -> Bool {
  match verdict {
    :met_at(at) => (any stage in stages {
      stage.at == at and meets(property, reserves, stage.shuttle, need)
    })
      and every stage in stages {
        if stage.at < at { not meets(property, reserves, stage.shuttle, need) }
      }
    :short_by(gpm) => gpm > 0
      and gpm == need - (stages.last()?.shuttle.flow else 0)
      and every stage in stages { not meets(property, reserves, stage.shuttle, need) }
  }
}

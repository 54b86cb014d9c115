// Compares whole plans with a slow model, which uses floats and lengthens waits a second at a time.
// It gives every tanker a place of its own, and leaves lines for places and the sharing of a site
// that stores no water to long_drill.tests.

import ./drawn {
  Case, drawn_case, drawn_cases, drawn_network, storing_cases, with_and_without_pins,
}
import /shuttle { plan }
import /src/property { Property, Road, Site, Tanker }
import /src/scene { Scene }
import /src/schedule { Shuttle, schedule }
import /src/search { best_assignment }
import /src/survey { Survey }

data Lap { source: Size, gallons: F64, seconds: F64 }

// Tries every way from the last junction of `path` that doesn't come back to an earlier one.
pub fn drive_seconds(roads: [Road], path: [Int], end: Int, weight: F64) -> F64? {
  at = path[path.size - 1]
  if at == end { return 0.0 }

  ways = roads.filter_map(road => {
    can_enter = road.from == at or (road.to == at and not road.is_one_way)
    is_too_heavy = road.bridge_limit is some(limit) and F64(limit) < weight
    next = if road.from == at { road.to } else { road.from }
    if not can_enter or is_too_heavy or path.has(next) { return none }
    drive_seconds(roads, path + [next], end, weight).map(rest => F64(road.seconds) + rest)
  })

  ways.min()
}

fn seconds_at(site: Site, gallons: F64, rate: Int) -> F64 {
  for_place = 60.0 * gallons / F64(min(rate, site.place_rate))
  for_water = if site.stores_water { 0.0 } else { 60.0 * gallons / F64(site.max_flow) }
  F64(site.handling) + max(for_place, for_water).ceil()
}

fn lap(property: Property, tanker: Tanker, source: Size) -> Lap? {
  if tanker.pinned_to is not none and tanker.pinned_to != source { return none }

  site = try property.sources.get(source)
  gallons = F64(tanker.capacity)
  (fire, empty) = (property.dump.junction, F64(tanker.empty_weight))
  out = try drive_seconds(property.roads, [fire], site.junction, empty)
  back = try drive_seconds(property.roads, [site.junction], fire, empty + gallons * 835.0 / 100.0)
  filling = seconds_at(site, gallons, tanker.fill_rate)
  dumping = seconds_at(property.dump, gallons, tanker.dump_rate)
  Lap { source, gallons, seconds: out + filling + back + dumping }
}

fn gpm_of(laps: [Lap]) -> F64 { laps.sum(lap => 60.0 * lap.gallons / lap.seconds) }

fn is_overloaded(site: Site, laps: [Lap]) -> Bool { gpm_of(laps) > F64(site.max_flow) + 1e-9 }

// Tries each wait at the dump in turn, with the shortest line at each source that will do.
fn steady_flow(property: Property, laps: [Lap]) -> F64 {
  var waited = copy laps, lines = List.filled(property.sources.size, 0)
  for source, site in property.sources {
    while is_overloaded(site, waited.filter(lap => lap.source == source)) {
      lines[source] += 1
      for edit lap in waited {
        if lap.source == source { lap.seconds += 1.0 }
      }
    }
  }

  while is_overloaded(property.dump, waited) {
    for edit lap in waited {
      if lines[lap.source] <= 0 { lap.seconds += 1.0 }
    }

    for edit line in lines { line -= 1 }
  }

  gpm_of(waited)
}

fn best_flow(property: Property, tankers: [Tanker]) -> F64 {
  options = property.sources.size + 1
  var best = 0.0
  for code in 0..options.pow(tankers.size) {
    laps =
      List.filled_by(tankers.size, i => lap(property, tankers[i], code / options.pow(i) % options))
    best = max(best, steady_flow(property, laps.filter_map(lap => lap)))
  }

  best
}

// The plan counts only whole trips in its period, so it may fall just short of a whole gallon.
fn is_rounded_down(stated: Int, exact: F64) -> Bool { exact - 1.01 < F64(stated) <= exact + 1e-9 }

// The gain that NOTES.md puts down to rounding.
pub fn margin(shuttle: Shuttle) -> Int {
  shuttle.trips.map(trip => 1 + shuttle.flow / trip.seconds).max() else 0
}

test "plans on the drawn networks cross bridges in a row, share roads and go round loops" {
  var in_a_row = 0, sharing = 0, looping = 0
  for seed in 0..60 {
    case = drawn_network(seed, 3, 2)
    roads = case.property.roads
    trips = plan(case.property, case.tankers, []).shuttle.trips
    for trip in trips {
      back = trip.back.drives.map(drive => drive.road)
      others = trips.filter(other => other.source != trip.source)
      if back.count(road => roads[road].bridge_limit is not none) >= 2 { in_a_row += 1 }
      if others.any(other => other.back.drives.any(drive => back.has(drive.road))) { sharing += 1 }
      if back.any(road => roads[road].is_one_way) { looping += 1 }
    }
  }

  expect in_a_row >= 10 and sharing >= 10 and looping >= 10
}

fn expect_model_routes(property: Property, tankers: [Tanker], shuttle: Shuttle) {
  for trip in shuttle.trips {
    unhindered = trip.seconds - trip.filling.waiting - trip.dumping.waiting
    expect lap(property, tankers[trip.tanker], trip.source)?.seconds == F64(unhindered)
  }

  for idle in shuttle.idle {
    laps = List.filled_by(property.sources.size, at => lap(property, tankers[idle.tanker], at))
    expect idle.reason == if laps.all(lap => lap is none) { :no_route } else { :not_needed }
  }
}

test "trips take the model's time, and a tanker has no route just when the model finds none" {
  set_time_limit(120s)
  for case in with_and_without_pins(drawn_cases(150, seed => 1 + seed % 4, seed => 1 + seed % 3)) {
    result = plan(case.property, case.tankers, case.neighbors[..1])
    expect_model_routes(case.property, case.tankers, result.shuttle)
    if result.help is some(help) {
      expect_model_routes(case.property, case.tankers + case.neighbors[..1], help.shuttle)
    }
  }
}

test "the flow is the model's best, with and without the neighbor that's named" {
  set_time_limit(120s)
  var cases = with_and_without_pins(storing_cases(60, _ => 3, _ => 2))
  for edit case in cases {
    case.property.dump.places = 4
    for edit site in case.property.sources { site.places = 4 }

    result = plan(case.property, case.tankers, case.neighbors)
    alone = result.shuttle.flow
    expect is_rounded_down(alone, best_flow(case.property, case.tankers))

    flows = case.neighbors.map(neighbor => best_flow(case.property, case.tankers + [neighbor]))
    most = flows.max() else panic("there are three neighbors")
    if result.help is some(help) {
      expect is_rounded_down(help.shuttle.flow, flows[help.neighbor])
      expect is_rounded_down(help.shuttle.flow, most)
      expect help.shuttle.trips.any(trip => trip.tanker == 3)
    } else {
      expect most < F64(alone + margin(result.shuttle)) + 1.01
    }
  }
}

test "where tankers share places, no neighbor would add more than the one that's named" {
  set_time_limit(120s)
  for case in drawn_cases(60, _ => 3, _ => 2) {
    result = plan(case.property, case.tankers, case.neighbors)
    flows = case.neighbors.map(
      neighbor => plan(case.property, case.tankers + [neighbor], []).shuttle.flow
    )
    if result.help is some(help) {
      expect flows.find_max_by(flow => flow) == help.neighbor
        and flows[help.neighbor] == help.shuttle.flow
    } else {
      expect flows.all(flow => flow <= result.shuttle.flow + margin(result.shuttle))
    }
  }
}

fn expect_no_better_direct_plan(case: Case) {
  result = plan(case.property, case.tankers, case.neighbors)
  most = result.help?.shuttle.flow else (result.shuttle.flow + margin(result.shuttle))
  for neighbor in case.neighbors {
    expect plan(case.property, case.tankers + [neighbor], []).shuttle.flow <= most
  }
}

test "in a fleet too large to try every assignment, no neighbor does better if planned directly" {
  set_time_limit(120s)
  for case in drawn_cases(10, seed => 6 + seed % 2, _ => 3) { expect_no_better_direct_plan(case) }
}

test "a neighbor that only helps once the others change sources isn't missed" {
  set_time_limit(120s)

  // Climbing from the company's own plan understates the first, names the wrong neighbor in the
  // next two, and names nobody in the last.
  (seed, tankers, sources) = each((46, 6, 3), (92, 6, 3), (47, 7, 3), (27, 10, 5))
  expect_no_better_direct_plan(drawn_case(seed, tankers, sources))
}

test "a neighbor's plan that beats the direct one is kept" {
  case = drawn_case(12, 6, 3)
  neighbors = case.neighbors[..1]
  help = plan(case.property, case.tankers, neighbors).help else panic("the neighbor helps")
  expect help.shuttle.flow > plan(case.property, case.tankers + neighbors, []).shuttle.flow
}

test "a tanker that isn't needed would add no flow at any source, even in a large fleet" {
  set_time_limit(120s)
  var tried = 0
  cases = with_and_without_pins(drawn_cases(30, seed => 4 + seed % 6, _ => 3))
  for Case { property, tankers, .. } in cases {
    scene = Scene.never_dry(property)
    survey = Survey(scene, tankers)
    assignment = best_assignment(scene, survey.fleet)
    shuttle = schedule(survey, assignment)
    for idle in shuttle.idle {
      for run in survey.fleet[idle.tanker] {
        var joined = copy assignment
        joined[idle.tanker] = run
        expect schedule(survey, joined).flow <= shuttle.flow
        tried += 1
      }
    }
  }

  expect tried >= 30
}

// Lifelike properties and fleets, drawn from a seed.

import random
import ./fires { Fire }
import /src/arrivals { Responder }
import /src/property { Gallons, Property, Road, Site, Tanker }

pub data Case { property: Property, tankers: List<Tanker>, neighbors: List<Tanker> }

// Each source has a road to the fire that may have a weak bridge, and most have a longer one too.
pub fn drawn_case(seed: Int, tankers: Size, sources: Size) -> Case {
  var rng = random.new(seed)
  var roads = List<Road>()
  for junction in 1..=sources {
    road = Road { from: 0, to: junction, seconds: 60 + rng.below(400) }
    roads.push(Road { ..road, bridge_limit: 20_000 + rng.below(60_000) })
    if rng.below(4) > 0 {
      roads.push(Road { ..road, seconds: road.seconds + rng.below(300) })
    }
  }

  dump = drawn_site(edit rng, 0)
  Case {
    property: Property {
      dump,
      sources: List.filled_by(sources, i => drawn_site(edit rng, i + 1)),
      roads,
    },
    tankers: List.filled_by(tankers, _ => drawn_tanker(edit rng)),
    neighbors: List.filled_by(3, _ => drawn_tanker(edit rng)),
  }
}

// The same sites and tankers, on roads that branch out from the fire by way of three crossroads.
// So ways to the water share roads and have bridges in a row, and a one-way loop cuts across them.
pub fn drawn_network(seed: Int, tankers: Size, sources: Size) -> Case {
  var rng = random.new(-1 - seed)
  var junctions = List.filled_by(sources + 4, i => i)
  rng.shuffle(edit junctions[1..])

  var roads = List<Road>()
  for i in 1..junctions.size {
    var ends = [junctions[max(i - 1 - rng.below(3), 0)], junctions[i]]
    rng.shuffle(edit ends)
    roads.push(drawn_road(edit rng, ends[0], ends[1]))
  }

  rng.shuffle(edit junctions)
  corners = 3 + rng.below(3)
  for i in 0..corners {
    road = drawn_road(edit rng, junctions[i], junctions[(i + 1) % corners])
    roads.push(Road { ..road, is_one_way: true })
  }

  rng.shuffle(edit roads)
  var case = drawn_case(seed, tankers, sources)
  case.property.roads = roads
  case
}

// One source, three stretches from the fire. Each stretch has two roads, and most have a bridge.
pub fn drawn_crossings(seed: Int, tankers: Size) -> Case {
  var rng = random.new(-1 - seed)
  var case = drawn_case(seed, tankers, 1)
  case.property.roads.clear()
  for (from, to) in [(0, 2), (2, 3), (3, 1)] {
    for _ in 0..2 {
      var road = Road { from, to, seconds: 20 + rng.below(200) }
      if rng.below(5) > 0 { road.bridge_limit = 20_000 + rng.below(25_000) }
      case.property.roads.push(road)
    }
  }

  case
}

// A grid of nine junctions with the fire at one corner, and sources at the opposite one and beside
// it. So there are many ways to the water, and most roads have a bridge.
pub fn drawn_grid(seed: Int, tankers: Size, sources: Size) -> Case {
  var rng = random.new(-1 - seed)
  var case = drawn_case(seed, tankers, sources)
  for i, edit site in case.property.sources { site.junction = 8 - i }
  case.property.roads.clear()
  for at in 0..9 {
    if at % 3 > 0 { case.property.roads.push(drawn_road(edit rng, at - 1, at)) }
    if at >= 3 { case.property.roads.push(drawn_road(edit rng, at - 3, at)) }
  }

  for edit road in case.property.roads {
    if rng.below(2) == 0 { road.bridge_limit = 20_000 + rng.below(20_000) }
  }

  case
}

// A pond, a dump with one place, and a creek near the fire that few tankers are slow enough for. In
// half of the cases the tankers are all alike, so that they fall into a steady rhythm.
pub fn drawn_creek(seed: Int) -> Case {
  var rng = random.new(-1 - seed)
  var case = drawn_case(seed, 3 + rng.below(4), 2)
  if seed % 2 == 0 {
    case.tankers = List.filled(case.tankers.size, case.tankers[0])
  }

  edit property = case.property
  property.dump = Site { ..property.dump, places: 1, max_flow: 1500 }
  property.sources[0].max_flow = 800 + rng.below(700)
  property.sources[1].max_flow = 25 + rng.below(225)
  property.roads = [
    Road { from: 0, to: 1, seconds: 120 + rng.below(480) },
    Road { from: 0, to: 2, seconds: 30 + rng.below(210) },
  ]

  case
}

// A test that calls this runs with water stored at every site, and again with it stored at few.
pub fn drawn_cases(count: Size, tankers: fn(Int) -> Size, sources: fn(Int) -> Size) -> List<Case> {
  cases = storing_cases(count, tankers, sources)
  if each(true, false) { cases } else { with_little_storage(cases) }
}

// Leaves about one site in four storing water.
pub fn with_little_storage(take cases: List<Case>) -> List<Case> {
  var rng = random.new(0)
  for edit case in cases {
    case.property.dump.stores_water = rng.below(4) == 0
    for edit site in case.property.sources { site.stores_water = rng.below(4) == 0 }
  }

  cases
}

// A test that calls this runs once with straight roads, and once with networks.
pub fn storing_cases(
  count: Size,
  tankers: fn(Int) -> Size,
  sources: fn(Int) -> Size,
) -> List<Case> {
  if each(true, false) {
    List.filled_by(count, seed => drawn_case(seed, tankers(seed), sources(seed)))
  } else {
    List.filled_by(count, seed => drawn_network(seed, tankers(seed), sources(seed)))
  }
}

// A test that calls this runs with no pins, and again with about half of the tankers pinned.
pub fn with_and_without_pins(take cases: List<Case>) -> List<Case> {
  if each(true, false) { return cases }

  var rng = random.new(1)
  for edit case in cases {
    for edit tanker in case.tankers { tanker.pinned_to = drawn_pin(edit rng, case.property) }
    for edit tanker in case.neighbors { tanker.pinned_to = drawn_pin(edit rng, case.property) }
  }

  cases
}

pub fn drawn_pin(edit rng: random.Rng, property: Property) -> Size? {
  if rng.below(2) == 0 { none } else { rng.below(property.sources.size) }
}

// A fire at the case's property. About half of the sources can run dry. Some tankers arrive
// together, and some are stationed where no road goes.
pub fn drawn_fire(seed: Int, case: Case, neighbors: Size) -> Fire {
  var rng = random.new(1_000_000 + seed)
  roads = case.property.roads
  tankers = case.tankers + List.filled_by(neighbors, _ => drawn_tanker(edit rng))
  everyone = tankers.map(tanker => {
    station = match rng.below(20) {
      0 => -1
      1..=9 => 0
      else => roads[rng.below(roads.size)].to
    }

    Responder { tanker, station, turnout: 120 * rng.below(8) }
  })

  gallons = List<Gallons?>.filled_by(case.property.sources.size, _ => match rng.below(8) {
    0 => 1 + rng.below(4000)
    1..=3 => 5000 + rng.below(60_000)
    else => none
  })

  Fire {
    property: case.property,
    need: 150 + (137 * seed).floor_mod(900),
    seconds: 1800 + rng.below(9000),
    ours: everyone[..case.tankers.size],
    neighbors: everyone[case.tankers.size..],
    gallons,
  }
}

fn drawn_road(edit rng: random.Rng, from: Int, to: Int) -> Road {
  road = Road { from, to, seconds: 20 + rng.below(200) }
  if rng.below(2) == 0 { road } else { Road { ..road, bridge_limit: 20_000 + rng.below(45_000) } }
}

fn drawn_site(edit rng: random.Rng, junction: Int) -> Site {
  Site {
    junction,
    places: 1 + rng.below(2),
    place_rate: 500 + rng.below(2000),
    max_flow: 150 + rng.below(1500),
    handling: 20 + rng.below(60),
    stores_water: true,
  }
}

fn drawn_tanker(edit rng: random.Rng) -> Tanker {
  Tanker {
    capacity: 1000 + 250 * rng.below(11),
    empty_weight: 15_000 + rng.below(15_000),
    fill_rate: 500 + rng.below(700),
    dump_rate: 500 + rng.below(2000),
  }
}

// Lists the same tankers in different orders.

import random
import ./drawn { Case, drawn_cases, drawn_pin }
import /shuttle { Plan, plan }
import /src/bottleneck { Bottleneck }
import /src/property { Tanker }
import /src/samples { small_farm, tanker }

test "a large tanker gives the same flow whether it's listed first, second or last" {
  var property = small_farm()
  property.dump.place_rate = 1000
  property.sources[0].places = 2
  plans = [[2500, 1000, 1000], [1000, 2500, 1000], [1000, 1000, 2500]].map(loads => {
    result = plan(property, loads.map(capacity => Tanker { ..tanker, capacity }), [])
    expect result.shuttle.trips.map(trip => trip.tanker) == [0, 1, 2]
    expect result.shuttle.trips.all(trip => trip.gallons == loads[trip.tanker])
    (result.shuttle.flow, result.bottleneck)
  })

  expect plans == [plans[0]; 3]
}

test "tankers and a neighbor keep the caller's numbers, and of two alike the first one works" {
  var property = small_farm()
  property.roads[0].bridge_limit = 42_000
  small = Tanker { ..tanker, capacity: 1000 }
  heavy = Tanker { ..tanker, capacity: 3000 }
  tankers = [small, Tanker { ..tanker, empty_weight: 30_000 }, tanker, heavy]
  help = plan(property, tankers, [Tanker { ..tanker, capacity: 2500 }]).help else panic("it helps")
  expect help.shuttle.trips.map(trip => (trip.tanker, trip.gallons))
    == [(0, 1000), (2, 2000), (4, 2500)]
  expect help.shuttle.idle.map(idle => idle.tanker) == [1, 3]

  property.sources[0].max_flow = 200
  expect plan(property, [heavy, tanker, tanker], []).shuttle.trips.map(trip => trip.tanker) == [1]
}

// The flow and the bottleneck, and which neighbor is named for what gain.
fn answers(case: Case) -> (Int, Bottleneck, Size?, Int?) {
  Plan { shuttle, bottleneck, help } = plan(case.property, case.tankers, case.neighbors[..1])
  (shuttle.flow, bottleneck, help?.neighbor, help?.gain)
}

// Afterward the tankers come in two sizes, and some differ in just one other way, or in none.
fn make_alike(edit tankers: [Tanker], edit rng: random.Rng) {
  for edit truck in tankers {
    truck = Tanker {
      capacity: 1000 + 1500 * rng.below(2),
      empty_weight: 15_000 + 10_000 * rng.below(2),
      fill_rate: 600 + 400 * rng.below(2),
      dump_rate: 1000 + 1000 * rng.below(2),
    }
  }
}

test "no order of the tankers changes the answers, even in a fleet too large to try it all" {
  set_time_limit(120s)
  var rng = random.new(0)
  var cases = drawn_cases(24, seed => 2 + seed % 7, seed => 1 + seed % 3)
  for seed, edit case in cases {
    if seed % 2 == 0 { make_alike(edit case.tankers, edit rng) }
    first = answers(case)
    case.tankers.reverse()
    expect answers(case) == first
    rng.shuffle(edit case.tankers)
    expect answers(case) == first
  }
}

test "no order of tankers that differ only in their pins changes the answers" {
  set_time_limit(120s)
  var rng = random.new(0)
  var cases = drawn_cases(40, seed => 2 + seed % 7, seed => 2 + seed % 2)
  for edit case in cases {
    like = case.tankers[0]
    case.tankers =
      case.tankers.map(_ => Tanker { ..like, pinned_to: drawn_pin(edit rng, case.property) })
    first = answers(case)
    rng.shuffle(edit case.tankers)
    expect answers(case) == first
  }
}

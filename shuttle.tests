import ./src/property { Road, Site }
import ./src/samples { farm, roomy_site, small_farm, tanker }
import ./src/schedule { Idle }

test "each tanker adds its load over its round trip" {
  shuttle = plan(farm(), [tanker; 3], []).shuttle
  expect shuttle.flow == 600 and shuttle.idle.is_empty()
  expect shuttle.trips.map(trip => (trip.tanker, trip.seconds)) == [(0, 600), (1, 600), (2, 600)]
}

test "waits are steps of the round trip" {
  var property = farm()
  property.sources[0].max_flow = 300
  shuttle = plan(property, [tanker; 2], []).shuttle
  expect shuttle.flow == 300
  expect shuttle.trips.all(trip => trip.filling.waiting == 200 and trip.seconds == 800)
}

test "the wait behind a slow filler counts toward the wait that a creek needs" {
  var property = farm()
  property.sources[0].places = 1

  // Both go round in the slow one's 680 seconds, until the creek stretches that to 800.
  tankers = [tanker, Tanker { ..tanker, fill_rate: 600 }]
  (max_flow, flow, waits) = each((360, 352, [80, 0]), (300, 300, [200, 120]))
  property.sources[0].max_flow = max_flow
  shuttle = plan(property, tankers, []).shuttle
  expect shuttle.flow == flow and shuttle.trips.map(trip => trip.filling.waiting) == waits
}

test "a tanker that's too heavy for the near pond's bridge uses the far pond" {
  var property = farm()
  property.roads[0].bridge_limit = 30_000
  property.sources.push(roomy_site(2))
  property.roads.push(Road { from: 0, to: 2, seconds: 480 })
  light = Tanker { ..tanker, capacity: 1000 }
  expect plan(property, [tanker, light], []).shuttle.trips.map(trip => trip.source) == [1, 0]
}

test "each tanker goes as far along a shared road as its bridges allow, and home by the loop" {
  var property = farm()
  property.sources = [Site { ..roomy_site(1), max_flow: 100 }, roomy_site(2)]
  property.roads = [
    Road { from: 0, to: 1, seconds: 100, bridge_limit: 60_000 },
    Road { from: 2, to: 1, seconds: 100, bridge_limit: 30_000 },
    Road { from: 2, to: 0, seconds: 160, is_one_way: true },
  ]

  heavy = Tanker { ..tanker, empty_weight: 30_001 }
  shuttle = plan(property, [heavy, tanker], []).shuttle
  roads = shuttle.trips.map(trip => (trip.out.drives + trip.back.drives).map(drive => drive.road))
  expect roads[0] == [0, 0] and roads[1] == [0, 1, 2]
  expect shuttle.flow == 100 + 200
}

test "a tanker that stays out is told why" {
  var property = farm()
  property.roads[0].bridge_limit = 40_000
  property.sources[0].max_flow = 200
  heavy = Tanker { ..tanker, capacity: 3000 }
  expect plan(property, [heavy, tanker, tanker], []).shuttle.idle
    == [Idle { tanker: 0, reason: :no_route }, Idle { tanker: 2, reason: :not_needed }]
}

test "with no tankers, no sources or no roads, there's no flow" {
  expect plan(farm(), [], []).shuttle == Shuttle { flow: 0, trips: [], idle: [] }
  expect plan(Property { ..farm(), sources: [] }, [tanker], []).shuttle.flow == 0
  expect plan(Property { ..farm(), roads: [] }, [tanker], []).shuttle.flow == 0
}

test "the most useful neighbor is the biggest that the bridge can carry" {
  var property = farm()
  property.roads[0].bridge_limit = 40_000
  neighbors = [1000, 3000, 2000, 2000].map(capacity => Tanker { ..tanker, capacity })
  help = plan(property, [tanker], neighbors).help else panic("a neighbor helps")
  expect help.neighbor == 2 and help.gain == 200 and help.shuttle.flow == 400
  expect help.shuttle.trips.map(trip => trip.tanker) == [0, 1]
}

test "a neighbor helps a company with no tankers, or with too many to try every assignment" {
  tankers = List.filled(each(0, 20), tanker)
  expect plan(farm(), tankers, [tanker]).help?.gain == 200
}

test "no neighbor is recommended at a creek that's full, however the rounding falls" {
  var property = farm()
  property.sources[0].max_flow = each(150..200)
  neighbors = List.filled_by(10, i => Tanker { ..tanker, capacity: 1000 + 217 * i })
  expect plan(property, [tanker], neighbors).help is none
}

test "a neighbor is named for a gain that's too small to blame the tankers" {
  var property = small_farm()
  property.dump.max_flow = 404
  result = plan(property, [tanker; 2], [tanker])
  expect result.shuttle.flow == 400 and result.help?.gain == 3
  expect result.bottleneck == :dump_flow
}

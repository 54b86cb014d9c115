import ./samples { farm }

const run = Run { source: 0, gallons: 2000, out: 180, filling: 150, dumping: 90, seconds: 600 }

fn with_filling_places(places: Int) -> Scene {
  var property = farm()
  property.sources[0].places = places
  Scene.never_dry(property)
}

test "matching tankers spread out, and only wait once the place is full" {
  expect average_waits(with_filling_places(1), [run; 4]).all(waits => waits.filling == 0)
  expect average_waits(with_filling_places(1), [run; 5]).all(waits => waits.filling == 150)
}

test "a quick tanker is stuck behind a slow one unless there's a second place" {
  runs = [run, Run { ..run, filling: 200, seconds: 650 }]
  expect average_waits(with_filling_places(1), runs).map(waits => waits.filling) == [50, 0]
  expect average_waits(with_filling_places(2), runs).map(waits => waits.filling) == [0, 0]
}

// The seconds that each tanker loses, when all arrive together with 120 seconds of pumping to do.
fn waits_at_pump(max_flow: Int, loads: [Int]) -> List<Int> {
  var pump = SiteInUse(Site { junction: 1, places: 3, place_rate: 1000, max_flow, handling: 30 }, 9)
  loads.map(gallons => pump.serve(0, 150, gallons))
}

test "with no storage, a tanker pumps with what those before it leave" {
  expect waits_at_pump(3000, [2000, 2000, 2000]) == [0, 0, 0]
  expect waits_at_pump(1000, [2000, 2000, 2000]) == [0, 120, 240]
  expect waits_at_pump(1000, [1000, 1000, 2000]) == [0, 0, 120]

  // Each has 500 gpm while the one before it has 1,000.
  expect waits_at_pump(1500, [2000, 2000, 2000]) == [0, 60, 150]
}

test "a tanker keeps its place while it waits for water" {
  expect waits_at_pump(1000, [2000; 5]) == [0, 120, 240, 360, 480]
  expect waits_at_pump(3000, [2000; 5]) == [0, 0, 0, 150, 150]
}

import ./samples { farm }

const run = Run { source: 0, gallons: 2000, out: 180, filling: 150, dumping: 90, seconds: 600 }

fn with_filling_places(places: Int) -> Property {
  var property = farm()
  property.sources[0].places = places
  property
}

test "matching tankers spread out, and only wait once the place is full" {
  expect average_waits(with_filling_places(1), [run; 4]).all(waits => waits.filling == 0)
  expect average_waits(with_filling_places(1), [run; 5]).all(waits => waits.filling == 150)
}

test "a quick tanker is stuck behind a slow one unless there's a second place" {
  runs = [run, Run { ..run, filling: 200, seconds: 650 }]
  expect average_waits(with_filling_places(1), runs).map(waits => waits.filling) == [50, 0]
  expect average_waits(with_filling_places(2), runs).map(waits => waits.filling) == [0, 0]
}

import ./property { Road }
import ./samples { farm, tanker }

fn trip_to_pond(property: Property) -> Trip {
  round_trip(property, [tanker], 0, 0) else panic("the pond can be reached")
}

test "a round trip is both drives and both stops" {
  trip = trip_to_pond(farm())
  expect trip.filling == Stop { waiting: 0, handling: 30, pumping: 120 }
  expect trip.dumping == Stop { waiting: 0, handling: 30, pumping: 60 }
  expect trip.seconds == 600
}

test "water moves at the slower of the tanker's rate and the place's, rounded up to a second" {
  var property = farm()
  property.sources[0].place_rate = 700
  property.dump.place_rate = 1999
  trip = trip_to_pond(property)
  expect trip.filling.pumping == 172 and trip.dumping.pumping == 61
}

test "a tanker crosses a weak bridge empty, and comes back the long way" {
  var property = farm()
  property.roads.push(Road { from: 0, to: 1, seconds: 60, bridge_limit: 36_699 })
  trip = trip_to_pond(property)
  expect trip.out.drives.map(drive => drive.road) == [1]
  expect trip.back.drives.map(drive => drive.road) == [0]
  expect trip.seconds == 480
}

test "a tanker isn't sent where it couldn't come back from" {
  var property = farm()
  property.roads[0].bridge_limit = 36_699
  expect round_trip(property, [tanker], 0, 0) is none
}

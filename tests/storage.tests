// Plans at sites that store no water, which is any site whose caller doesn't say that it does.

import /shuttle { plan }
import /src/property { Property, Site, Tanker }
import /src/samples { small_farm, tanker }
import /src/trips { Stop }

fn with_pump(places: Int, place_rate: Int, max_flow: Int) -> Property {
  pump = Site { junction: 1, places, place_rate, max_flow, handling: 30 }
  Property { ..small_farm(), sources: [pump] }
}

test "a tanker fills no faster than the source's pump" {
  shuttle = plan(with_pump(places: 1, place_rate: 1000, max_flow: 250), [tanker], []).shuttle
  expect shuttle.trips.map(trip => (trip.filling.pumping, trip.seconds)) == [(480, 960)]
  expect shuttle.flow == 125
}

test "a pool lets a tanker fill faster than the source's pump" {
  var property = with_pump(places: 1, place_rate: 1000, max_flow: 250)
  property.sources[0].stores_water = true
  shuttle = plan(property, [tanker], []).shuttle
  expect shuttle.trips.map(trip => (trip.filling.pumping, trip.seconds)) == [(120, 600)]
  expect shuttle.flow == 200
}

test "a tanker dumps no faster than the dump takes water" {
  dump = Site { junction: 0, places: 1, place_rate: 2000, max_flow: 500, handling: 30 }
  shuttle = plan(Property { ..small_farm(), dump }, [tanker], []).shuttle
  expect shuttle.trips.map(trip => (trip.dumping.pumping, trip.seconds)) == [(240, 780)]
  expect shuttle.flow == 153
}

test "a tanker that's alone has the whole pump, however many places there are" {
  shuttle = plan(with_pump(places: 2, place_rate: 1000, max_flow: 1000), [tanker], []).shuttle
  expect shuttle.trips.map(trip => trip.filling)
    == [Stop { waiting: 0, handling: 30, pumping: 120 }]
  expect shuttle.flow == 200
}

test "tankers share a pump, and the time that they lose is listed as waiting" {
  tankers = [1000, 3000].map(capacity => Tanker { ..tanker, capacity })
  shuttle = plan(with_pump(places: 2, place_rate: 250, max_flow: 250), tankers, []).shuttle
  expect shuttle.trips.map(trip => trip.filling.pumping) == [240, 720]
  expect shuttle.trips.any(trip => trip.filling.waiting > 0)
  expect 185 <= shuttle.flow <= 200
}

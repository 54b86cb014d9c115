import ./planning { best_shuttle }
import ./property { Property, Road, Site, Tanker, max_quantity }
import ./samples { small_farm, tanker }
import ./scene { Scene }
import ./schedule { Idle }

// The first source holds these gallons, which have to last for this long.
fn with_cistern(property: Property, gallons: Gallons, seconds: PositiveSeconds = 7200) -> Scene {
  Scene { property, reserves: Reserves { gallons: [gallons], seconds } }
}

test "gallons are spread over the duration in whole gallons a minute, rounded down" {
  reserves = Reserves { gallons: [12_000, 11_999, 119, none], seconds: 7200 }
  expect List.filled_by(5, source => reserves.ration(source)) == [100, 99, 0, none, none]
}

test "a source's gallons add waiting and never slow pumping, whether or not it stores water" {
  var property = small_farm()
  property.sources[0].stores_water = each(true, false)
  shuttle = best_shuttle(with_cistern(property, 12_000), [tanker])
  expect shuttle.flow == 100
  expect shuttle.trips.map(trip => (trip.filling.waiting, trip.filling.pumping, trip.seconds))
    == [(600, 120, 1200)]
}

test "a source that holds less than a load, or comes to 0 gpm, isn't used but has a route" {
  (gallons, seconds) = each((1999, 7200), (2000, 120_001))
  shuttle = best_shuttle(with_cistern(small_farm(), gallons, seconds), [tanker])
  expect shuttle.flow == 0 and shuttle.idle == [Idle { tanker: 0, reason: :not_needed }]
}

test "a source that holds just one tanker's load is used by that one" {
  tankers = [Tanker { ..tanker, capacity: 2001 }, tanker]
  shuttle = best_shuttle(with_cistern(small_farm(), 2000), tankers)
  expect shuttle.trips.map(trip => (trip.tanker, trip.seconds)) == [(1, 7500)]
  expect shuttle.flow == 15  // It's exactly 16, but the flow counts only whole trips.
}

test "tankers go past a cistern to a pond, even if they're too many to try every assignment" {
  var property = small_farm()
  property.dump.places = 9
  property.sources.push(Site { ..property.sources[0], junction: 2 })
  property.roads.push(Road { from: 0, to: 2, seconds: 480 })
  count = each(2, 9)
  shuttle = best_shuttle(with_cistern(property, 24_000), List.filled(count, tanker))
  expect shuttle.trips.count(trip => trip.source == 0) == 1 and shuttle.flow == 100 + 100 * count
}

test "a round trip of many years still leaves the source its average" {
  most = max_quantity
  site = Site { junction: 0, places: 1, place_rate: most, max_flow: most, handling: 0 }
  huge = Tanker { ..tanker, capacity: most, fill_rate: most, dump_rate: most }
  var property = small_farm()
  (property.dump, property.sources[0]) = (site, site)
  shuttle = best_shuttle(with_cistern(property, most, most), [huge])
  expect shuttle.trips.map(trip => trip.seconds) == [most]
}

// Lists the same tankers in different orders.

import /shuttle { plan }
import /src/property { Tanker }
import /src/samples { small_farm, tanker }

test "a large tanker gives the same flow whether it's listed first, second or last" {
  var property = small_farm()
  property.dump.place_rate = 1000
  property.sources[0].places = 2
  plans = [[2500, 1000, 1000], [1000, 2500, 1000], [1000, 1000, 2500]].map(loads => {
    result = plan(property, loads.map(capacity => Tanker { ..tanker, capacity }), [])
    expect result.shuttle.trips.map(trip => trip.tanker) == [0, 1, 2]
    expect result.shuttle.trips.all(trip => trip.gallons == loads[trip.tanker])
    (result.shuttle.flow, result.bottleneck)
  })

  expect plans == [plans[0]; 3]
}

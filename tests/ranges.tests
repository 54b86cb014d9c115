// Asks for plans and responses with any quantities that are in range, however unlikely.

import ./fires { Fire }
import /shuttle { plan, respond }
import /src/arrivals { Responder }
import /src/property { Gallons, Property, Road, Site, Tanker, max_quantity }
import /src/response { Need }

// Moves any generated pin to one of this many sources, since a pin to another is refused.
fn with_pin_below(tanker: Tanker, sources: Size) -> Tanker {
  pin = tanker.pinned_to else return tanker
  Tanker { ..tanker, pinned_to: pin % sources }
}

test "any input in range gets a plan that accounts for each tanker once" (
  sites: [Site; 3],
  roads: List<Road>,
  drawn: [Tanker; 3],
) {
  tankers = drawn.map(tanker => with_pin_below(tanker, 2))
  property = Property { dump: sites[0], sources: sites[1..], roads }
  shuttle = plan(property, tankers, tankers[..1]).shuttle
  listed = shuttle.trips.map(trip => trip.tanker) + shuttle.idle.map(idle => idle.tanker)
  expect listed.sorted() == [0, 1, 2]
}

test "every mix of the smallest and largest quantities gets a plan" {
  most = max_quantity
  site = Site {
    junction: 0,
    places: each(1, most),
    place_rate: each(1, most),
    max_flow: each(1, most),
    handling: each(0, most),
    stores_water: each(true, false),
  }

  tanker = Tanker {
    capacity: each(1, most),
    empty_weight: most,
    fill_rate: each(1, most),
    dump_rate: most,
  }

  result = plan(Property { dump: site, sources: [site, site], roads: [] }, [tanker; 3], [tanker])
  expect result.shuttle.flow <= site.max_flow
}

test "any input in range gets a response" (
  sites: [Site; 3],
  roads: List<Road>,
  need: Need,
  drawn: [Responder; 3],
  gallons: [Gallons?; 2],
) {
  everyone = drawn.map(one => Responder { ..one, tanker: with_pin_below(one.tanker, 2) })
  property = Property { dump: sites[0], sources: sites[1..], roads }
  expect respond(property, need, everyone[..1], everyone[1..], gallons).arrivals.size == 3
}

test "every mix of the smallest and largest quantities gets a response" {
  set_time_limit(120s)
  most = max_quantity
  rate = each(1, most)
  site = Site {
    junction: 0,
    places: 1,
    place_rate: rate,
    max_flow: each(1, most),
    handling: each(0, most),
    stores_water: each(true, false),
  }

  tanker = Tanker { capacity: each(1, most), empty_weight: most, fill_rate: rate, dump_rate: most }
  roads = [Road { from: 1, to: 0, seconds: most }]
  property = Property { dump: site, sources: [site, site], roads }
  near = Responder { tanker, station: 0, turnout: 0 }
  far = Responder { tanker, station: 1, turnout: most }
  fire = Fire {
    property,
    need: each(1, most),
    seconds: each(1, most),
    ours: [near],
    neighbors: [far, near],
    gallons: [each(1, most), most],
  }

  response = fire.response()
  expect response.arrivals[1]?.at == 2 * most
  expect response.stages.all(stage => stage.shuttle.flow <= site.max_flow)
}

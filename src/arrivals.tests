import ./property { Road }
import ./samples { small_farm, tanker }

const responder = Responder { tanker, station: 2, turnout: 120 }

fn with_ways_in(bridge_limit: Int, is_one_way: Bool) -> Property {
  var property = small_farm()
  property.roads.push(Road { from: 2, to: 0, seconds: 100, bridge_limit })
  property.roads.push(Road { from: 0, to: 2, seconds: 250, is_one_way })
  property
}

test "a tanker comes in by the quickest road that carries it full" {
  (bridge_limit, road, at) = each((36_699, 2, 370), (36_700, 1, 220))
  arrival = arrival_of(with_ways_in(bridge_limit, false), responder) else panic("a way is open")
  expect arrival.leg.drives.map(drive => drive.road) == [road] and arrival.at == at
}

test "a road that only leads away from the fire is no way in" {
  expect arrival_of(with_ways_in(36_699, true), responder) is none
}

test "a tanker that's stationed at the dump only has to turn out" {
  expect arrival_of(small_farm(), Responder { ..responder, station: 0 })?.at == 120
}

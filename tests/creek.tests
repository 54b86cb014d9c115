// Plans with a source near the fire that can't keep up with even one tanker.

import ./fires { Fire }
import /shuttle { plan }
import /src/property { Gallons, Site, Tanker }
import /src/samples { arriving, pond_farm, tanker, with_creek }
import /src/schedule { Shuttle }

fn is_within(percent: Int, flow: Int, delivered: Int) -> Bool {
  100 * (flow - delivered).abs() <= percent * delivered
}

fn sources(shuttle: Shuttle) -> List<Size> { shuttle.trips.map(trip => trip.source).sorted() }

test "a tanker that a creek puts out of step holds up the others at a slow dump" {
  var property = with_creek(pond_farm(), seconds: 60, max_flow: 150)
  property.roads[0].seconds = 510
  property.dump = Site { ..property.dump, place_rate: 750, handling: 60 }
  expect is_within(3, plan(property, [tanker; 5], []).shuttle.flow, 450)
}

test "a tanker that waits at a creek leaves the dump to the others, so it's used" {
  property = with_creek(pond_farm(), seconds: 30, max_flow: 50)
  sixth = Tanker { ..tanker, pinned_to: each(none, some(1)) }
  shuttle = plan(property, List.filled(5, tanker) + [sixth], []).shuttle
  expect sources(shuttle) == [0, 0, 0, 0, 0, 1] and is_within(1, shuttle.flow, 1050)
}

test "a neighbor is named for what it would bring from a creek" {
  property = with_creek(pond_farm(), seconds: 30, max_flow: 50)
  help = plan(property, [tanker; 5], [tanker]).help
  expect help is some(named) and named.neighbor == 0 and is_within(1, named.shuttle.flow, 1050)
}

test "a neighbor is called for what it would bring from a creek, or a cistern that gives as much" {
  (max_flow, held): (Int, Gallons?) = each((50, none), (1000, some(6000)))
  property = with_creek(pond_farm(), seconds: 30, max_flow)
  fire = Fire { property, need: 1040, ours: [arriving(60); 5], neighbors: [arriving(600)] }
  response = Fire { ..fire, gallons: [none, held] }.response()
  expect response.called == [0] and response.verdict == :met_at(600)
  expect is_within(1, response.stages[1].shuttle.flow, 1050)
}

test "the pond's tankers don't wait for one that comes from a creek every other round" {
  var property = with_creek(pond_farm(), seconds: 210, max_flow: 100)
  property.sources[0].places = 4
  expect is_within(1, plan(property, [tanker; 6], []).shuttle.flow, 1100)
}

// Shows the limits that README.md warns of, in cases where an answer is worse than it might be.

import ./drawn { Case, drawn_case }
import ./fires { Fire, flows }
import /shuttle { plan }
import /src/property { Gallons, Gpm, Road, Site, Tanker }
import /src/samples { arriving, pond_farm, tanker }

// There are two sources just like the pond, and any that's given gallons is a cistern.
fn at_two_sources(need: Gpm, first: Gallons?, second: Gallons?) -> Fire {
  var property = pond_farm()
  property.sources.push(property.sources[0])
  Fire { property, need, gallons: [first, second] }
}

test "each cistern is rounded down alone, so two that hold just enough can be short" {
  ours = List.filled(2, arriving(60))
  even = Fire { ..at_two_sources(250, 15_000, 15_000), ours }.response()
  expect flows(even.stages) == [(60, 250)] and even.verdict == :met_at(60)

  uneven = Fire { ..at_two_sources(250, 10_000, 20_000), ours }.response()
  expect flows(uneven.stages) == [(60, 248)] and uneven.verdict == :short_by(2)
}

test "a tanker never moves on from an empty cistern to a full one" {
  response = at_two_sources(200, 12_000, 12_000).response()
  expect flows(response.stages) == [(60, 100)] and response.verdict == :short_by(100)
  expect response.bottleneck == :source_gallons(0)
}

test "gallons are averaged, so a cistern with one whole load meets a need for nearly two" {
  ours = [arriving(60, capacity: 3000)]
  fire = Fire { property: pond_farm(), need: 190, seconds: 1800, ours, gallons: [5900] }
  response = fire.response()
  expect flows(response.stages) == [(60, 195)] and response.verdict == :met_at(60)
}

test "the order of the sources can decide a verdict that rests on rounding" {
  cistern_first = at_two_sources(201, 24_000, none).response()
  expect flows(cistern_first.stages) == [(60, 200)] and cistern_first.verdict == :short_by(1)

  pond_first = at_two_sources(201, none, 24_000).response()
  expect flows(pond_first.stages) == [(60, 200)] and pond_first.verdict == :met_at(60)
}

test "a flow can rest on a lucky rhythm, so a pond with more places can get less" {
  (places, flow) = each((3, 1086), (4, 1000))
  var property = pond_farm()
  property.roads[0].seconds = 60
  property.dump = Site { ..property.dump, places: 2, handling: 45 }
  property.sources[0] = Site { ..property.sources[0], places, max_flow: 1500, handling: 45 }
  slow_dumpers = [3000, 3000, 1000].map(capacity => Tanker { ..tanker, capacity, dump_rate: 1000 })
  slow_filler = Tanker { ..tanker, capacity: 3000, fill_rate: 500 }
  expect plan(property, slow_dumpers + [slow_filler], []).shuttle.flow == flow
}

test "nobody is called if ours meet the need, even an hour after a neighbor would" {
  ours = [arriving(60), arriving(3600)]
  response = Fire { property: pond_farm(), need: 400, ours, neighbors: [arriving(120)] }.response()
  expect response.called.is_empty() and response.verdict == :met_at(3600)
}

test "a source that nobody uses can make a plan too large to try in full, and lower its flow" {
  Case { property, tankers, .. } = drawn_case(8, 6, 3)
  expect plan(property, tankers, []).shuttle.flow == 713

  var with_far_pond = copy property
  with_far_pond.sources.push(Site { ..property.sources[0], junction: 9 })
  with_far_pond.roads.push(Road { from: 0, to: 9, seconds: 3600 })
  shuttle = plan(with_far_pond, tankers, []).shuttle
  expect shuttle.flow == 678 and shuttle.trips.all(trip => trip.source != 3)
}

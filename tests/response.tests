// Asks whom to call, in cases that can be worked out by hand.

import ./fires { Fire, flows }
import /shuttle { plan }
import /src/arrivals { Responder }
import /src/bottleneck { Bottleneck }
import /src/property { Road, Site }
import /src/samples { arriving, pond_farm, tanker }
import /src/schedule { Idle }

fn arriving_at(times: [Int]) -> List<Responder> { times.map(at => arriving(at)) }

// Our second tanker is a pound too heavy for its short way in.
fn with_second_station() -> Fire {
  var fire = Fire { need: 400, neighbors: [arriving(30)] }
  fire.ours.push(Responder { tanker, station: 2, turnout: 120 })
  fire.property.roads.push(Road { from: 2, to: 0, seconds: 100, bridge_limit: 36_699 })
  fire.property.roads.push(Road { from: 0, to: 2, seconds: 250 })
  fire
}

test "nobody is called if ours are enough, even if a neighbor would be there sooner" {
  var fire = with_second_station()
  (bridge_limit, road, at) = each((36_699, 2, 370), (36_700, 1, 220))
  fire.property.roads[1].bridge_limit = bridge_limit
  response = fire.response()
  expect response.arrivals.map(arrival => arrival?.at) == [60, at, 30]
  expect response.arrivals[1]?.leg.drives.map(drive => drive.road) == some([road])
  expect response.called.is_empty() and response.unable.is_empty()
  expect flows(response.stages) == [(60, 200), (at, 400)] and response.verdict == :met_at(at)
}

test "a neighbor stands in for a tanker of ours that can't get there" {
  var fire = with_second_station()
  fire.property.roads[2].is_one_way = true
  response = fire.response()
  expect response.unable == [1] and response.arrivals[1] is none and response.called == [0]
  expect flows(response.stages) == [(30, 200), (60, 400)] and response.verdict == :met_at(60)
}

test "the soonest are called and listed by arrival, and a tie goes to the first in the list" {
  response = Fire { need: 600, neighbors: arriving_at([900, 600, 300, 600]) }.response()
  expect response.called == [2, 1] and flows(response.stages) == [(60, 200), (300, 400), (600, 600)]
  expect response.verdict == :met_at(600) and response.bottleneck == :tankers
  expect response.stages[2].shuttle.trips.map(trip => trip.tanker) == [0, 2, 3]
}

test "two small tankers are called if they're sooner than a large one, but not if they tie" {
  small = [300, 400].map(at => arriving(at, capacity: 1000))
  response = Fire { need: 380, neighbors: small + [arriving(500)] }.response()
  expect response.called == [0, 1] and flows(response.stages) == [(60, 200), (300, 300), (400, 400)]
  expect Fire { need: 380, neighbors: small + [arriving(400)] }.response().called == [2]
}

test "of groups that are as soon and as few, the one with the most flow is called" {
  neighbors = [arriving(300, capacity: 1000), arriving(300)]
  expect Fire { need: 250, neighbors }.response().called == [1]
}

test "of twelve neighbors, the fewest that are there soonest are called" {
  neighbors = List.filled(8, arriving(300, capacity: 1000)) + arriving_at([301, 300, 300, 300])
  response = Fire { need: each(600, 602), neighbors }.response()
  expect response.called == [9, 10] and response.verdict == :met_at(300)
}

test "of forty that arrive together, the largest are called, and of those the first in the list" {
  neighbors =
    List.filled_by(40, i => arriving(300, capacity: if i % 10 == 9 { 2000 } else { 1000 }))
  response = Fire { need: 600, neighbors }.response()
  expect response.called == [9, 19] and response.verdict == :met_at(300)
}

test "if no group meets the need, only those that add to the flow are called" {
  response = Fire { need: 1000, neighbors: arriving_at([100, 200, 300, 400, 500]) }.response()
  expect response.called == [0, 1, 2] and flows(response.stages).last() == (300, 800)
  expect response.verdict == :short_by(200) and response.bottleneck == :filling_places(0)
}

test "a neighbor is only called for the last 2% if that meets the need" {
  var fire = Fire { need: 500, ours: arriving_at([60, 60]), neighbors: [arriving(300)] }
  fire.property.dump.max_flow = 404
  short = fire.response()
  expect short.goal == 395 and short.called.is_empty() and flows(short.stages) == [(60, 400)]
  expect short.verdict == :short_by(100) and short.bottleneck == :dump_flow

  met = Fire { ..fire, need: 403 }.response()
  expect met.called == [0] and met.verdict == :met_at(300)
}

test "a cistern is made to last by waiting, and nobody is called to share it" {
  var fire = Fire { need: 200, neighbors: [arriving(300)], gallons: [12_000] }
  fire.property.sources[0].stores_water = each(true, false)
  response = fire.response()
  expect flows(response.stages) == [(60, 100)] and response.called.is_empty()
  expect response.stages[0].shuttle.trips.map(trip => (trip.filling.pumping, trip.seconds))
    == [(120, 1200)]
  expect response.verdict == :short_by(100) and response.bottleneck == :source_gallons(0)
  expect Fire { ..fire, seconds: 3600 }.response().verdict == :met_at(60)

  dry = Fire { ..fire, gallons: [1999] }.response()
  expect flows(dry.stages) == [(60, 0)] and dry.called.is_empty()
  expect dry.stages[0].shuttle.idle == [Idle { tanker: 0, reason: :not_needed }]
  expect dry.verdict == :short_by(200) and dry.bottleneck == :source_gallons(0)
  expect plan(fire.property, [tanker], [tanker]).shuttle.flow == 200
}

test "a neighbor is called to haul from the far pond, since the near one wouldn't last" {
  var fire = Fire { need: 400, ours: arriving_at([60, 60]), neighbors: arriving_at([300, 600]) }
  fire.property.sources.push(Site { ..fire.property.sources[0], junction: 2 })
  fire.property.roads.push(Road { from: 0, to: 2, seconds: 480 })
  expect fire.response().called.is_empty() and fire.response().verdict == :met_at(60)

  response = Fire { ..fire, gallons: [24_000, none] }.response()
  expect response.called == [0] and flows(response.stages) == [(60, 300), (300, 400)]
  sources = response.stages.map(stage => stage.shuttle.trips.map(trip => trip.source).sorted())
  expect sources[0] == [0, 1] and sources[1] == [0, 1, 1]
}

test "the bottleneck is that of the stage that meets the need, and not of a later one" {
  fire = Fire { need: 200, ours: arriving_at([60, 900, 900, 900]) }
  expect fire.response().bottleneck == :tankers
  expect Fire { ..fire, need: 201 }.response().bottleneck == :tankers
  expect Fire { ..fire, need: 202 }.response().bottleneck == :filling_places(0)
}

test "if nobody arrives, the whole need is short for want of tankers" {
  cut_off = Responder { tanker, station: 9, turnout: 0 }
  fire =
    each(Fire { need: 750, ours: [] }, Fire { need: 750, ours: [cut_off], neighbors: [cut_off] })

  response = fire.response()
  expect response.stages.is_empty() and response.called.is_empty()
  expect response.verdict == :short_by(750) and response.bottleneck == :tankers
}

test "a neighbor that would bring no flow is called if we have no tankers" {
  response = Fire { need: 750, ours: [], neighbors: [arriving(60)], gallons: [1999] }.response()
  expect response.called == [0] and flows(response.stages) == [(60, 0)]
  expect response.verdict == :short_by(750)
}

test "if none of ours can get there and nobody would bring any flow, the first to arrive is called" {
  cut_off = Responder { tanker, station: 9, turnout: 60 }
  var fire = Fire { property: pond_farm(), need: 400, ours: [cut_off], gallons: [1500] }
  fire.neighbors = arriving_at([300, 120, 120]) + List.filled(each(0, 20), arriving(120))
  if each(false, true) { fire.ours.clear() }
  response = fire.response()
  expect response.called == [1] and flows(response.stages) == [(120, 0)]
  expect response.goal == 0 and response.verdict == :short_by(400)
  expect response.bottleneck == :source_gallons(0)

  expect Fire { ..fire, ours: [arriving(60)] }.response().called.is_empty()
}

// Our three tankers turn out behind a bridge that can't carry them full.
fn behind_a_bridge() -> Fire {
  ours = List.filled(3, Responder { tanker, station: 2, turnout: 60 })
  var fire = Fire { property: pond_farm(), need: 400, ours }
  fire.property.roads.push(Road { from: 2, to: 0, seconds: 60, bridge_limit: 30_000 })
  fire
}

test "a bridge that keeps tankers from coming in is blamed, unless they'd add too little" {
  var fire = behind_a_bridge()
  response = fire.response()
  expect response.stages.is_empty() and response.unable == [0, 1, 2]
  expect response.verdict == :short_by(400) and response.bottleneck == :bridge(1)

  fire.ours.push(arriving(60))
  (max_flow, limit) =
    each((200, Bottleneck.source_flow(0)), (399, Bottleneck.tankers), (400, Bottleneck.bridge(1)))
  fire.property.sources[0].max_flow = max_flow
  expect fire.response().bottleneck == limit
}

test "a bridge that keeps a neighbor from coming in is blamed, unless the need is met" {
  var fire = behind_a_bridge()
  (fire.ours, fire.neighbors) = ([arriving(60)], [fire.ours[0]])
  short = fire.response()
  expect short.unable == [1] and short.called.is_empty()
  expect short.verdict == :short_by(200) and short.bottleneck == :bridge(1)

  met = Fire { ..fire, need: 200 }.response()
  expect met.unable == [1] and met.called.is_empty()
  expect met.verdict == :met_at(60) and met.bottleneck == :tankers
}

test "a bridge that keeps every neighbor from the water is blamed, unless the need is met" {
  ours = [arriving(60, capacity: 1000)]
  var fire = Fire { property: pond_farm(), need: 500, ours, neighbors: [arriving(300); 3] }
  fire.property.roads[0].bridge_limit = 30_000
  short = fire.response()
  expect short.called.is_empty() and short.verdict == :short_by(383)
  expect short.bottleneck == :bridge(0)

  met = Fire { ..fire, need: 100 }.response()
  expect met.verdict == :met_at(60) and met.bottleneck == :tankers
}

test "a bridge that only delays an arrival isn't blamed, even on the way to two that prevent it" {
  var fire = behind_a_bridge()
  fire.property.roads.push(Road { from: 2, to: 0, seconds: 9000 })
  expect Fire { ..fire, need: 900 }.response().bottleneck == :tankers

  for edit ours in fire.ours { ours.station = 4 }
  fire.property.roads.push(Road { from: 4, to: 3, seconds: 60, bridge_limit: 30_000 })
  fire.property.roads.push(Road { from: 3, to: 2, seconds: 60, bridge_limit: 30_000 })
  expect fire.response().bottleneck == :bridge(3)
}

test "one bridge on a slower way in is named before either of two on the quickest" {
  var fire = behind_a_bridge()
  for edit ours in fire.ours { ours.station = 3 }
  fire.property.roads.push(Road { from: 3, to: 2, seconds: 60, bridge_limit: 30_000 })
  fire.property.roads.push(Road { from: 3, to: 0, seconds: 900, bridge_limit: 30_000 })
  expect fire.response().bottleneck == :bridge(3)
}

test "a tanker that arrives after the duration still counts" {
  response = Fire { need: 400, seconds: 100, neighbors: [arriving(300)] }.response()
  expect response.called == [0] and response.verdict == :met_at(300)

  later = Fire { need: 400, seconds: 1800, neighbors: [arriving(2400)] }.response()
  expect later.called == [0] and later.verdict == :met_at(2400)
}

// Our two tankers could haul far more than is needed.
fn with_two_of_ours() -> Fire {
  Fire { need: 250, ours: [arriving(60), arriving(60, capacity: 1800)], neighbors: [arriving(900)] }
}

test "a cistern that holds just enough meets the need, and nobody is called" {
  var fire = Fire { ..with_two_of_ours(), gallons: [30_000] }
  if each(false, true) { fire.neighbors.clear() }
  response = fire.response()
  expect response.called.is_empty() and flows(response.stages) == [(60, 249)]
  expect response.verdict == :met_at(60) and response.goal == 250
  expect response.bottleneck == :source_gallons(0)
}

test "a cistern that holds a gallon less than the need takes is short" {
  response = Fire { ..with_two_of_ours(), gallons: [29_999] }.response()
  expect response.called.is_empty() and flows(response.stages) == [(60, 248)]
  expect response.verdict == :short_by(2)
}

test "a source or a dump that's rated for just the need meets it" {
  var fire = with_two_of_ours()
  edit site = if each(true, false) { fire.property.sources[0] } else { fire.property.dump }
  site.max_flow = 250
  response = fire.response()
  expect response.called.is_empty() and flows(response.stages) == [(60, 249)]
  expect response.verdict == :met_at(60)
}

test "a second neighbor isn't called to make up for rounding" {
  ours = [3000, 1800, 2500].map(capacity => arriving(60, capacity))
  var fire = Fire { need: 750, ours, neighbors: arriving_at([300, 600]), gallons: [90_000] }
  fire.property.sources[0].places = 2
  response = fire.response()
  expect response.called == [0] and flows(response.stages) == [(60, 634), (300, 749)]
  expect response.verdict == :met_at(300)
}

test "a stage may be short by what rounding could add, and by no more" {
  within = Fire { need: 201, neighbors: [arriving(900)] }.response()
  expect within.called.is_empty() and flows(within.stages) == [(60, 200)]
  expect within.verdict == :met_at(60)

  beyond = Fire { need: 202, neighbors: [arriving(900)] }.response()
  expect beyond.called == [0] and flows(beyond.stages) == [(60, 200), (900, 400)]
  expect beyond.verdict == :met_at(900)
}

test "a shortfall isn't put down to rounding if the gallons or a site don't allow the need" {
  var fire = Fire { need: 201, neighbors: [arriving(900)] }
  match each(0..3) {
    0 => fire.gallons = [24_000]
    1 => fire.property.sources[0].max_flow = 200
    else => fire.property.dump.max_flow = 200
  }

  response = fire.response()
  expect response.called.is_empty() and flows(response.stages) == [(60, 200)]
  expect response.verdict == :short_by(1)
}

test "the goal of 98% has no allowance for rounding" {
  response = Fire { need: 500, neighbors: [arriving(300, capacity: 50)] }.response()
  expect flows(response.stages) == [(60, 200), (300, 205)]
  expect response.goal == 201 and response.called == [0]
}

test "a source that nobody uses allows nothing" {
  var fire = Fire { need: 201, gallons: [24_000] }
  fire.property.sources.push(Site { ..fire.property.sources[0], junction: 2 })
  fire.property.roads.push(Road { from: 0, to: 2, seconds: 480 })
  response = fire.response()
  expect flows(response.stages) == [(60, 200)] and response.verdict == :short_by(1)
}

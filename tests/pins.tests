// Pins tankers to sources, in cases that can be worked out by hand.

import ./fires { Fire, flows }
import /shuttle { Plan, plan }
import /src/arrivals { Responder }
import /src/property { Property, Road, Seconds, Site, Tanker }
import /src/samples { arriving, pond_farm, roomy_site, tanker }
import /src/schedule { Idle, Shuttle }

// The sample tanker brings 200 gallons a minute from source 0, and 100 from source 1.
fn two_ponds() -> Property {
  pond = Site { ..roomy_site(1), places: 4, place_rate: 1000, max_flow: 1000 }
  Property {
    dump: Site { ..roomy_site(0), places: 4, place_rate: 2000, max_flow: 1500 },
    sources: [pond, Site { ..pond, junction: 2 }],
    roads: [Road { from: 0, to: 1, seconds: 180 }, Road { from: 0, to: 2, seconds: 480 }],
  }
}

const small = Tanker { ..tanker, capacity: 1000 }

fn pinned(source: Size?) -> Tanker { Tanker { ..tanker, pinned_to: source } }

fn arriving_pinned(at: Seconds, source: Size) -> Responder {
  Responder { ..arriving(at), tanker: pinned(source) }
}

// The source and the seconds of each trip.
fn trips(shuttle: Shuttle) -> List<(Int, Int)> {
  shuttle.trips.map(trip => (trip.source, trip.seconds))
}

test "a pinned tanker is sent to its source, even where another would give more" {
  (pin, flow, trip) =
    each((some(1), 100, (1, 1200)), (some(0), 200, (0, 600)), (none, 200, (0, 600)))
  Plan { shuttle, bottleneck, .. } = plan(two_ponds(), [pinned(pin)], [])
  expect shuttle.flow == flow and trips(shuttle) == [trip] and bottleneck == :tankers
}

test "a tanker that isn't pinned is planned around one that is, and may share its source" {
  apart = plan(two_ponds(), [pinned(1), small], []).shuttle
  expect apart.flow == 217 and trips(apart) == [(1, 1200), (0, 510)]

  together = plan(two_ponds(), [each(tanker, pinned(0)), small], []).shuttle
  expect together.flow == 317 and trips(together) == [(0, 600), (0, 510)]
}

test "a tanker that isn't pinned leaves a full source to one that is" {
  var property = two_ponds()
  property.sources[0].max_flow = 200
  expect trips(plan(property, [tanker, pinned(0)], []).shuttle) == [(1, 1200), (0, 600)]
  expect trips(plan(property, [pinned(0), tanker], []).shuttle) == [(0, 600), (1, 1200)]
}

test "a pinned tanker stays out if its source is full" {
  var property = two_ponds()
  property.sources[1].max_flow = 100
  Plan { shuttle, bottleneck, .. } = plan(property, [pinned(1); 2], [])
  expect shuttle.flow == 100 and trips(shuttle) == [(1, 1200)]
  expect shuttle.idle == [Idle { tanker: 1, reason: :not_needed }]
  expect bottleneck == :source_flow(1)
}

test "if there's work for one of two that are otherwise alike, the pinned one gets it" {
  var property = two_ponds()
  property.dump.max_flow = 200
  expect plan(property, [tanker, pinned(0)], []).shuttle.trips.map(trip => trip.tanker) == [1]
  expect plan(property, [pinned(0), tanker], []).shuttle.trips.map(trip => trip.tanker) == [0]
}

test "the twin of a pinned tanker has the same pin" {
  var property = two_ponds()
  property.sources[0].max_flow = 200
  with_pin = plan(property, [pinned(0)], [])
  expect with_pin.shuttle.flow == 200 and with_pin.bottleneck == :source_flow(0)

  without = plan(property, [tanker], [])
  expect without.shuttle.flow == 200 and without.bottleneck == :tankers
}

test "a pin sends no tanker over a weak bridge, nor to another source instead" {
  var property = two_ponds()
  property.roads[1].bridge_limit = 36_699
  Plan { shuttle, bottleneck, .. } = plan(property, [pinned(1)], [])
  expect shuttle.trips.is_empty() and shuttle.idle == [Idle { tanker: 0, reason: :no_route }]
  expect bottleneck == :bridge(1)
}

test "a tanker that's pinned where no road goes has no source, and another's bridge isn't blamed" {
  var property = two_ponds()
  property.roads.truncate(1)
  property.roads[0].bridge_limit = each(36_699, 36_700)
  Plan { shuttle, bottleneck, .. } = plan(property, [pinned(1)], [])
  expect shuttle.idle == [Idle { tanker: 0, reason: :no_route }] and bottleneck == :no_source

  response = Fire { property, need: 400, ours: [arriving_pinned(60, 1)] }.response()
  expect response.stages.map(stage => stage.shuttle) == [shuttle]
    and response.bottleneck == :no_source
}

test "the most useful neighbor is chosen with its pin kept" {
  with_pin = plan(two_ponds(), [tanker], [pinned(1), small]).help
  expect with_pin?.neighbor == 1 and with_pin?.gain == 117

  without = plan(two_ponds(), [tanker], [tanker, small]).help
  expect without?.neighbor == 0 and without?.gain == 200
}

test "whom to call is chosen with the pins kept" {
  neighbors = [arriving_pinned(300, 1), arriving(600)]
  (need, called, at) = each((400, 1, 600), (300, 0, 300))
  response = Fire { property: two_ponds(), need, neighbors }.response()
  expect response.called == [called] and response.verdict == :met_at(at)
  expect flows(response.stages) == [(60, 200), (at, need)]
}

test "a neighbor that's pinned where no road goes is only called if nobody would bring any flow" {
  var fire = Fire { property: pond_farm(), need: 400, ours: [] }
  fire.property.sources.push(Site { ..fire.property.sources[0], junction: 2 })
  fire.neighbors = [arriving(300), arriving_pinned(120, 1)]
  one_pinned = fire.response()
  expect one_pinned.called == [0] and one_pinned.verdict == :short_by(200)

  fire.neighbors[0] = arriving_pinned(300, 1)
  both_pinned = fire.response()
  expect both_pinned.called == [1] and both_pinned.verdict == :short_by(400)
  expect both_pinned.bottleneck == :no_source
}

test "a tanker that's pinned to a small cistern makes it last" {
  fire = Fire { property: two_ponds(), need: 100, gallons: [6000] }
  with_pin = Fire { ..fire, ours: [arriving_pinned(60, 0)] }.response()
  expect with_pin.stages.map(stage => stage.shuttle.flow) == [50]
  expect with_pin.verdict == :short_by(50) and with_pin.bottleneck == :source_gallons(0)

  without = fire.response()
  expect trips(without.stages[0].shuttle) == [(1, 1200)] and without.verdict == :met_at(60)
}

test "a tanker that's pinned to a cistern that couldn't fill it stays out" {
  ours = [arriving_pinned(60, 0)]
  response = Fire { property: two_ponds(), need: 100, ours, gallons: [1999] }.response()
  expect response.stages[0].shuttle.idle == [Idle { tanker: 0, reason: :not_needed }]
  expect response.verdict == :short_by(100) and response.bottleneck == :source_gallons(0)
}

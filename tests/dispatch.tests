// Compares whole responses with a slow model, which plans every stage of every group separately.

import random
import ./drawn {
  drawn_cases, drawn_fire, drawn_grid, drawn_pin, storing_cases, with_little_storage,
  with_pin_below,
}
import ./fires { Fire, flows }
import ./model { drive_seconds }
import ./repairs { adds_a_tankers_share, every_road, is_a_tankers_share, with_mended }
import /shuttle { plan, respond }
import /src/arrivals { Responder }
import /src/property { Gallons, Gpm, Property, Road, Site, Tanker, max_quantity }
import /src/response { Need, Response }
import /src/schedule { Shuttle, best_shuttle }
import /src/stages { Stage }
import /src/trips { Trip }

fn arrives_at(fire: Fire, responder: Responder) -> Int? {
  weight = F64(responder.tanker.empty_weight) + F64(responder.tanker.capacity) * 835.0 / 100.0
  driving = try drive_seconds(fire.property.roads, [responder.station], 0, weight)
  responder.turnout + (driving.to_int() else panic("it's a time"))
}

fn numbers_there(fire: Fire, called: [Size], at: Int) -> List<Size> {
  everyone = fire.ours + fire.neighbors
  var numbers = List<Size>.filled_by(fire.ours.size, i => i)
  for neighbor in called.sorted() { numbers.push(fire.ours.size + neighbor) }
  numbers.filter(i => arrives_at(fire, everyone[i]) is some(second) and second <= at)
}

fn tankers_there(fire: Fire, called: [Size], at: Int) -> List<Tanker> {
  everyone = fire.ours + fire.neighbors
  numbers_there(fire, called, at).map(i => everyone[i].tanker)
}

// The most that the dump and the sources in use allow.
fn flow_allowed(fire: Fire, trips: [Trip]) -> Int {
  var total = 0
  for source in Set.of(trips.map(trip => trip.source)) {
    var limits: List<Int> = [fire.property.sources[source].max_flow]
    if fire.gallons.get(source) is some(some(gallons)) { limits.push(gallons * 60 / fire.seconds) }

    total += (limits.min() else panic("it has a max_flow"))
  }

  min(total, fire.property.dump.max_flow)
}

fn model_meets(fire: Fire, shuttle: Shuttle) -> Bool {
  need = fire.need
  if shuttle.flow >= need { return true }
  shortest = shuttle.trips.map(trip => trip.seconds).min() else return false
  need - shuttle.flow <= 1 + shuttle.flow / shortest and need <= flow_allowed(fire, shuttle.trips)
}

// Each shuttle's tankers are numbered among those that it was planned for.
fn model_stages(fire: Fire, called: [Size]) -> List<Stage> {
  coming = fire.ours + called.map(neighbor => fire.neighbors[neighbor])
  var stages = List<Stage>()
  for at in Set.of(coming.filter_map(responder => arrives_at(fire, responder))).keys().sorted() {
    var shuttle = best_shuttle(fire.property, tankers_there(fire, called, at), fire.reserves())
    if shuttle.flow < last_flow(stages) { shuttle = stages[stages.size - 1].shuttle }
    stages.push(Stage { at, shuttle })
  }

  stages
}

fn last_flow(stages: [Stage]) -> Int { stages.last()?.shuttle.flow else 0 }

fn met_at(fire: Fire, stages: [Stage]) -> Int? {
  stages.first_where(stage => model_meets(fire, stage.shuttle))?.at
}

fn reached_at(fire: Fire, stages: [Stage], goal: Int) -> Int {
  if goal == fire.need { return met_at(fire, stages) else Int.max_value() }
  stages.first_where(stage => stage.shuttle.flow >= goal)?.at else Int.max_value()
}

// The goal and the group. A higher code has the earliest neighbor that a lower one lacks.
fn model_call(fire: Fire) -> (Int, List<Size>) {
  count = fire.neighbors.size
  groups = List.filled_by(1 << count, code => {
    List<Size>.filled_by(count, i => i).filter(i => ((code >> (count - 1 - i)) & 1) == 1)
  })

  stages = groups.map(group => model_stages(fire, group))
  most = stages.map(last_flow).max() else panic("calling nobody is a group")
  is_met = stages.any(of_group => met_at(fire, of_group) is not none)
  goal = if is_met { fire.need } else { most - 2 * most / 100 }
  times = stages.map(of_group => reached_at(fire, of_group, goal))
  if times[0] < Int.max_value() { return (goal, []) }

  if goal == 0 {
    comers = groups[groups.size - 1].filter_map(i => (try arrives_at(fire, fire.neighbors[i]), i))
    return (goal, if comers.min() is some((_, first)) { [first] } else { [] })
  }

  best = List.filled_by(groups.size, code => code).min_by(code => {
    (times[code], groups[code].size, -last_flow(stages[code]), -code)
  })

  (goal, groups[best else panic("there are groups")])
}

// Checks everything but the choice of neighbors and the bottleneck.
fn expect_true_response(fire: Fire, response: Response) {
  arrivals = (fire.ours + fire.neighbors).map(responder => arrives_at(fire, responder))
  expect response.arrivals.map(arrival => arrival?.at) == arrivals
  expect response.called
    .map(i => (arrivals[fire.ours.size + i] else panic("it can come"), i))
    .is_sorted()

  expect response.stages.is_empty() == arrivals.all(at => at is none)
  stages = model_stages(fire, response.called)
  expect flows(response.stages) == flows(stages)
  short = fire.need - last_flow(stages)
  expect response.verdict
    == if met_at(fire, stages) is some(at) { :met_at(at) } else { :short_by(short) }

  reached = reached_at(fire, stages, response.goal)
  for neighbor in response.called {
    without = model_stages(fire, response.called.filter(other => other != neighbor))
    expect reached_at(fire, without, response.goal) > reached
  }

  for stage in response.stages { expect_water_to_last(fire, stage.shuttle.trips) }
}

fn gallons_drawn(fire: Fire, trips: [Trip]) -> F64 {
  trips.sum(trip => F64(trip.gallons) * F64(fire.seconds) / F64(trip.seconds))
}

fn expect_water_to_last(fire: Fire, trips: [Trip]) {
  for source, gallons in fire.gallons {
    held = gallons else continue
    visits = trips.filter(trip => trip.source == source)
    expect gallons_drawn(fire, visits) <= F64(held) + 1e-4
    expect visits.all(trip => trip.gallons <= held)
  }
}

test "with up to six neighbors, the response is the model's" {
  set_time_limit(120s)
  var met = 0, short = 0, unable = 0
  for seed, case in drawn_cases(70, seed => seed % 4, seed => 1 + seed % 3 / 2) {
    fire = drawn_fire(seed, case, seed % 7)
    response = fire.response()
    expect (response.goal, response.called.sorted()) == model_call(fire)
    expect_true_response(fire, response)
    unable += response.unable.size
    if response.called.size < 2 { continue }
    if response.verdict is :met_at(_) { met += 1 } else { short += 1 }
  }

  expect met >= 2 and short >= 5 and unable >= 10
}

test "with about half of the tankers pinned, the response is the model's" {
  set_time_limit(120s)
  var rng = random.new(0), other_calls = 0
  for seed, case in drawn_cases(60, seed => seed % 4, seed => 2 + seed % 3 / 2) {
    var fire = drawn_fire(seed, case, seed % 5)
    with_no_pins = fire.response().called
    for edit one in fire.ours { one.tanker.pinned_to = drawn_pin(edit rng, case.property) }
    for edit one in fire.neighbors { one.tanker.pinned_to = drawn_pin(edit rng, case.property) }

    response = fire.response()
    expect (response.goal, response.called.sorted()) == model_call(fire)
    expect_true_response(fire, response)
    if response.called != with_no_pins { other_calls += 1 }
  }

  expect other_calls >= 5
}

type Limit = gallons | source_flow | dump_flow

// Sets one kind of limit to just this flow. The sources have a share each.
fn limited_to(take fire: Fire, limit: Limit, flow: Gpm) -> Fire {
  count = fire.property.sources.size
  shares = List.filled_by(count, source => (flow + source) / count)
  seconds = fire.seconds
  match limit {
    :gallons => fire.gallons = shares.map(share => (share * seconds).ceil_div(60))
    :source_flow => {
      for source, edit site in fire.property.sources { site.max_flow = shares[source] }
    }
    :dump_flow => fire.property.dump.max_flow = flow
  }

  fire
}

test "with a limit at the need or a gallon a minute from it, the response is the model's" {
  set_time_limit(120s)
  limit = each(Limit.all)
  var by_rounding = 0, just_short = 0
  for seed, case in drawn_cases(40, seed => 1 + seed % 3, seed => 1 + seed % 2) {
    drawn = drawn_fire(seed, case, seed % 5)
    flow = drawn.need / 2
    var fire = limited_to(drawn, limit, flow)
    for need in flow - 1..=flow + 1 {
      fire.need = need
      response = fire.response()
      expect (response.goal, response.called.sorted()) == model_call(fire)
      expect_true_response(fire, response)
      match response.verdict {
        :met_at(_) => if last_flow(response.stages) < need { by_rounding += 1 }
        :short_by(gpm) => if gpm <= 2 { just_short += 1 }
      }
    }
  }

  expect by_rounding >= 5 and just_short >= 5
}

test "with more, nobody is called for nothing, and the need is met if calling everyone meets it" {
  set_time_limit(120s)
  for seed, case in drawn_cases(12, seed => seed % 3, seed => 1 + seed % 2) {
    var fire = drawn_fire(seed, case, 8 + seed % 4)
    with_everyone = model_stages(fire, fire.every_neighbor())
    most = last_flow(with_everyone)
    for need in [fire.need, max(most, 1), most + 1] {
      fire.need = need
      response = fire.response()
      expect_true_response(fire, response)
      expect response.verdict is :met_at(_) or met_at(fire, with_everyone) is none
    }
  }
}

test "that holds of a long list that arrives all at once, too" {
  set_time_limit(120s)
  for seed, case in drawn_cases(4, seed => seed % 3, _ => 1) {
    var fire = drawn_fire(seed, case, 16 + seed)
    for edit one in fire.neighbors { (one.station, one.turnout) = (0, 300) }
    with_everyone = model_stages(fire, fire.every_neighbor())
    most = last_flow(with_everyone)
    for need in [most / 2 + 1, max(most, 1), most + 1] {
      fire.need = need
      response = fire.response()
      expect_true_response(fire, response)
      expect response.verdict is :met_at(_) or met_at(fire, with_everyone) is none
    }
  }
}

test "if six neighbors can meet the need, any number of later ones change nothing" {
  set_time_limit(120s)
  var calling = 0
  for seed, case in drawn_cases(30, seed => seed % 3, seed => 1 + seed % 2) {
    var fire = drawn_fire(seed, case, 6)
    fire.need /= 2
    first = fire.response()
    :met_at(at) = first.verdict else continue

    later = drawn_fire(-1 - seed, case, 40).neighbors
    fire.neighbors += later.map(one => Responder { ..one, turnout: at + 1 + one.turnout })
    second = fire.response()
    expect second.called == first.called and second.stages == first.stages
    if not first.called.is_empty() { calling += 1 }
  }

  expect calling >= 5
}

fn Fire.mended(self, is_mended: fn(Size) -> Bool) -> Fire {
  Fire { ..self, property: with_mended(@property, is_mended) }
}

// The flow of every listed tanker that can get there, called or not.
fn flow_of_all(fire: Fire) -> Int {
  tankers = tankers_there(fire, fire.every_neighbor(), Int.max_value())
  best_shuttle(fire.property, tankers, fire.reserves()).flow
}

// Whether these repairs would add to that as much as the last stage's average working tanker
// brings.
fn is_enough_for_all(fire: Fire, response: Response, is_mended: fn(Size) -> Bool) -> Bool {
  gain = flow_of_all(fire.mended(is_mended)) - flow_of_all(fire)
  is_a_tankers_share(gain, response.stages.last()?.shuttle)
}

fn is_short_for_bridges(fire: Fire, response: Response) -> Bool {
  response.verdict is :short_by(_) and is_enough_for_all(fire, response, _ => true)
}

test "if weight limits leave a response short, a bridge is named, and it's enough if any one is" {
  set_time_limit(120s)
  var on_the_way_in = 0, for_the_uncalled = 0, with_others = 0
  cases = List.filled_by(300, seed => drawn_grid(seed, seed % 3, 1 + seed % 2))
  for seed, case in with_little_storage(cases) {
    fire = Fire { ..drawn_fire(seed, case, 2), need: max_quantity }
    response = fire.response()
    if not is_short_for_bridges(fire, response) { continue }

    :bridge(named) = response.bottleneck else panic("seed {seed} blames {response.bottleneck}")
    roads = every_road(fire.property)
    enough = roads.filter(road => is_enough_for_all(fire, response, other => other == road))
    expect enough.is_empty() or enough.has(named)

    mended = fire.mended(road => road == named).response()
    if enough.is_empty() {
      with_others += 1
    } else if mended.unable != response.unable {
      on_the_way_in += 1
    } else if mended.called.size > response.called.size {
      for_the_uncalled += 1
    }

    var reversed = copy fire
    reversed.ours.reverse()
    expect reversed.response().bottleneck == response.bottleneck
  }

  expect on_the_way_in >= 10 and for_the_uncalled >= 10 and with_others >= 10
}

test "otherwise, with no gallons given, the bottleneck is that of a plan for the same tankers" {
  set_time_limit(120s)
  for seed, case in drawn_cases(40, seed => seed % 3, seed => 1 + seed % 2) {
    var fire = drawn_fire(seed, case, 3)
    fire.gallons.clear()
    response = fire.response()
    if is_short_for_bridges(fire, response) { continue }

    at = if response.verdict is :met_at(second) { second } else { Int.max_value() }
    there = tankers_there(fire, response.called, at)
    expect response.bottleneck == plan(fire.property, there, []).bottleneck
  }
}

test "gallons or a bridge are only blamed if they matter, and the tankers only if neither does" {
  set_time_limit(120s)
  var cisterns = 0, bridges = 0
  for seed in 0..600 {
    fire = Fire {
      ..drawn_fire(seed, drawn_grid(seed, 1 + seed % 3, 1 + seed % 2), 1),
      need: max_quantity,
    }

    response = fire.response()
    Response { stages, called, bottleneck, .. } = response
    shuttle = stages.last()?.shuttle else continue
    there = tankers_there(fire, called, Int.max_value())

    is_enough = every_road(fire.property).map(road => {
      mended = with_mended(fire.property, other => other == road)
      adds_a_tankers_share(best_shuttle(mended, there, fire.reserves()).flow, shuttle)
    })

    if is_enough.has(true) {
      expect bottleneck is :bridge(road)
        and (is_enough[road] or is_enough_for_all(fire, response, other => other == road))
      bridges += 1
    }

    for source, gallons in fire.gallons {
      held = gallons else continue
      var endless = copy fire.reserves()
      endless.gallons[source] = none
      eased = best_shuttle(fire.property, there, endless).flow
      if bottleneck is :tankers { expect not adds_a_tankers_share(eased, shuttle) }
      if bottleneck == :source_gallons(source) {
        visits = shuttle.trips.filter(trip => trip.source == source)
        expect eased > shuttle.flow or gallons_drawn(fire, visits) > F64(held) / 2.0
        cisterns += 1
      }
    }
  }

  expect cisterns >= 10 and bridges >= 10
}

test "at a source that stores water, gallons limit the flow just as a lower max_flow would" {
  set_time_limit(120s)
  var limited = 0
  for seed, case in storing_cases(100, seed => 1 + seed % 4, seed => 1 + seed % 3) {
    var reserves = drawn_fire(seed, case, 0).reserves(), lowered = copy case.property
    for source, edit gallons in reserves.gallons {
      held = 3500 + (gallons else continue)  // That's a load for any drawn tanker.
      gallons = held
      edit site = lowered.sources[source]
      site.max_flow = min(site.max_flow, held * 60 / reserves.seconds)
    }

    flow = best_shuttle(case.property, case.tankers, reserves).flow
    expect flow == best_shuttle(lowered, case.tankers).flow
    if flow < best_shuttle(case.property, case.tankers).flow { limited += 1 }
  }

  expect limited >= 10
}

test "a cistern of just the right size meets any need that the tankers could easily haul" {
  set_time_limit(120s)
  var hauled = 0
  for seed, case in drawn_cases(200, seed => 1 + seed % 5, _ => 1) {
    flow = best_shuttle(case.property, case.tankers).flow * (40 + seed % 50) / 100
    if flow < 30 { continue }  // Its gallons wouldn't fill the largest drawn tanker.

    ours = case.tankers.map(tanker => Responder { tanker, station: 0, turnout: 60 })
    response = Fire { property: case.property, need: flow, ours, gallons: [120 * flow] }.response()
    expect response.verdict == :met_at(60)
    hauled += 1
  }

  expect hauled >= 100
}

test "no order of our tankers changes a flow, the bottleneck or whom to call" {
  set_time_limit(120s)
  var rng = random.new(0)
  for seed, case in drawn_cases(14, seed => 2 + seed % 7, seed => 1 + seed % 3) {
    var fire = drawn_fire(seed, case, 2)
    fire.ours[1].tanker = fire.ours[0].tanker
    first = fire.response()
    rng.shuffle(edit fire.ours)
    second = fire.response()
    expect first.bottleneck == second.bottleneck and first.called == second.called
    expect flows(first.stages) == flows(second.stages)
  }
}

test "any input in range gets a response" (
  sites: [Site; 3],
  roads: List<Road>,
  need: Need,
  drawn: [Responder; 3],
  gallons: [Gallons?; 2],
) {
  everyone = drawn.map(one => Responder { ..one, tanker: with_pin_below(one.tanker, 2) })
  property = Property { dump: sites[0], sources: sites[1..], roads }
  expect respond(property, need, everyone[..1], everyone[1..], gallons).arrivals.size == 3
}

test "every mix of the smallest and largest quantities gets a response" {
  set_time_limit(120s)
  most = max_quantity
  rate = each(1, most)
  site = Site {
    junction: 0,
    places: 1,
    place_rate: rate,
    max_flow: each(1, most),
    handling: each(0, most),
    stores_water: each(true, false),
  }

  tanker = Tanker { capacity: each(1, most), empty_weight: most, fill_rate: rate, dump_rate: most }
  roads = [Road { from: 1, to: 0, seconds: most }]
  property = Property { dump: site, sources: [site, site], roads }
  near = Responder { tanker, station: 0, turnout: 0 }
  far = Responder { tanker, station: 1, turnout: most }
  fire = Fire {
    property,
    need: each(1, most),
    seconds: each(1, most),
    ours: [near],
    neighbors: [far, near],
    gallons: [each(1, most), most],
  }

  response = fire.response()
  expect response.arrivals[1]?.at == 2 * most
  expect response.stages.all(stage => stage.shuttle.flow <= site.max_flow)
}

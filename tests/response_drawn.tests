// Checks the responses to drawn fires, mostly against the slow model in response_model.tests.

import random
import ./drawn { drawn_cases, drawn_fire, drawn_pin, storing_cases }
import ./fires { Fire, flows }
import ./response_model {
  arrives_at, gallons_drawn, last_flow, met_at, model_call, model_stages, reached_at,
}
import /src/arrivals { Responder }
import /src/planning { best_shuttle }
import /src/property { Gpm }
import /src/response { Response }
import /src/samples { advance_shuttle }
import /src/trips { Trip }

// Checks everything but the choice of neighbors and the bottleneck.
fn expect_true_response(fire: Fire, response: Response) {
  arrivals = (fire.ours + fire.neighbors).map(responder => arrives_at(fire, responder))
  expect response.arrivals.map(arrival => arrival?.at) == arrivals
  expect response.called
    .map(i => (arrivals[fire.ours.size + i] else panic("it can come"), i))
    .is_sorted()

  expect response.stages.is_empty() == arrivals.all(at => at is none)
  stages = model_stages(fire, response.called)
  expect flows(response.stages) == flows(stages)
  short = fire.need - last_flow(stages)
  expect response.verdict
    == if met_at(fire, stages) is some(at) { :met_at(at) } else { :short_by(short) }

  reached = reached_at(fire, stages, response.goal)
  for neighbor in response.called {
    without = model_stages(fire, response.called.filter(other => other != neighbor))
    expect reached_at(fire, without, response.goal) > reached
  }

  for stage in response.stages { expect_water_to_last(fire, stage.shuttle.trips) }
}

fn expect_water_to_last(fire: Fire, trips: [Trip]) {
  for source, gallons in fire.gallons {
    held = gallons else continue
    visits = trips.filter(trip => trip.source == source)
    expect gallons_drawn(fire, visits) <= F64(held) + 1e-4
    expect visits.all(trip => trip.gallons <= held)
  }
}

test "with up to six neighbors, the response is the model's" {
  set_time_limit(120s)
  var met = 0, short = 0, unable = 0
  for seed, case in drawn_cases(70, seed => seed % 4, seed => 1 + seed % 3 / 2) {
    fire = drawn_fire(seed, case, seed % 7)
    response = fire.response()
    expect (response.goal, response.called.sorted()) == model_call(fire)
    expect_true_response(fire, response)
    unable += response.unable.size
    if response.called.size < 2 { continue }
    if response.verdict is :met_at(_) { met += 1 } else { short += 1 }
  }

  expect met >= 2 and short >= 5 and unable >= 10
}

test "with about half of the tankers pinned, the response is the model's" {
  set_time_limit(120s)
  var rng = random.new(0), other_calls = 0
  for seed, case in drawn_cases(60, seed => seed % 4, seed => 2 + seed % 3 / 2) {
    var fire = drawn_fire(seed, case, seed % 5)
    with_no_pins = fire.response().called
    for edit one in fire.ours { one.tanker.pinned_to = drawn_pin(edit rng, case.property) }
    for edit one in fire.neighbors { one.tanker.pinned_to = drawn_pin(edit rng, case.property) }

    response = fire.response()
    expect (response.goal, response.called.sorted()) == model_call(fire)
    expect_true_response(fire, response)
    if response.called != with_no_pins { other_calls += 1 }
  }

  expect other_calls >= 5
}

type Limit = gallons | source_flow | dump_flow

// Sets one kind of limit to just this flow. The sources have a share each.
fn limited_to(take fire: Fire, limit: Limit, flow: Gpm) -> Fire {
  count = fire.property.sources.size
  shares = List.filled_by(count, source => (flow + source) / count)
  seconds = fire.seconds
  match limit {
    :gallons => fire.gallons = shares.map(share => (share * seconds).ceil_div(60))
    :source_flow => {
      for source, edit site in fire.property.sources { site.max_flow = shares[source] }
    }
    :dump_flow => fire.property.dump.max_flow = flow
  }

  fire
}

test "with a limit at the need or a gallon a minute from it, the response is the model's" {
  set_time_limit(120s)
  limit = each(Limit.all)
  var by_rounding = 0, just_short = 0
  for seed, case in drawn_cases(40, seed => 1 + seed % 3, seed => 1 + seed % 2) {
    drawn = drawn_fire(seed, case, seed % 5)
    flow = drawn.need / 2
    var fire = limited_to(drawn, limit, flow)
    for need in flow - 1..=flow + 1 {
      fire.need = need
      response = fire.response()
      expect (response.goal, response.called.sorted()) == model_call(fire)
      expect_true_response(fire, response)
      match response.verdict {
        :met_at(_) => if last_flow(response.stages) < need { by_rounding += 1 }
        :short_by(gpm) => if gpm <= 2 { just_short += 1 }
      }
    }
  }

  expect by_rounding >= 5 and just_short >= 5
}

test "of over six neighbors, none is called for nothing, and the need is met if all would meet it" {
  set_time_limit(120s)
  for seed, case in drawn_cases(12, seed => seed % 3, seed => 1 + seed % 2) {
    var fire = drawn_fire(seed, case, 8 + seed % 4)
    with_everyone = model_stages(fire, fire.every_neighbor())
    most = last_flow(with_everyone)
    for need in [fire.need, max(most, 1), most + 1] {
      fire.need = need
      response = fire.response()
      expect_true_response(fire, response)
      expect response.verdict is :met_at(_) or met_at(fire, with_everyone) is none
    }
  }
}

test "of many that arrive at once, none is called for nothing, and the need is met if it can be" {
  set_time_limit(120s)
  for seed, case in drawn_cases(4, seed => seed % 3, _ => 1) {
    var fire = drawn_fire(seed, case, 16 + seed)
    for edit one in fire.neighbors { (one.station, one.turnout) = (0, 300) }
    with_everyone = model_stages(fire, fire.every_neighbor())
    most = last_flow(with_everyone)
    for need in [most / 2 + 1, max(most, 1), most + 1] {
      fire.need = need
      response = fire.response()
      expect_true_response(fire, response)
      expect response.verdict is :met_at(_) or met_at(fire, with_everyone) is none
    }
  }
}

test "if six neighbors can meet the need, any number of later ones change nothing" {
  set_time_limit(120s)
  var calling = 0
  for seed, case in drawn_cases(30, seed => seed % 3, seed => 1 + seed % 2) {
    var fire = drawn_fire(seed, case, 6)
    fire.need /= 2
    first = fire.response()
    :met_at(at) = first.verdict else continue

    later = drawn_fire(-1 - seed, case, 40).neighbors
    fire.neighbors += later.map(one => Responder { ..one, turnout: at + 1 + one.turnout })
    second = fire.response()
    expect second.called == first.called and second.stages == first.stages
    if not first.called.is_empty() { calling += 1 }
  }

  expect calling >= 5
}

test "at a source that stores water, gallons limit the flow just as a lower max_flow would" {
  set_time_limit(120s)
  var limited = 0
  for seed, case in storing_cases(100, seed => 1 + seed % 4, seed => 1 + seed % 3) {
    var fire = drawn_fire(seed, case, 0), lowered = copy case.property
    for source, edit gallons in fire.gallons {
      held = 3500 + (gallons else continue)  // That's a load for any drawn tanker.
      gallons = held
      edit site = lowered.sources[source]
      site.max_flow = min(site.max_flow, held * 60 / fire.seconds)
    }

    flow = best_shuttle(fire.scene(), case.tankers).flow
    expect flow == advance_shuttle(lowered, case.tankers).flow
    if flow < advance_shuttle(case.property, case.tankers).flow { limited += 1 }
  }

  expect limited >= 10
}

test "a cistern of just the right size meets any need that the tankers could easily haul" {
  set_time_limit(120s)
  var hauled = 0
  for seed, case in drawn_cases(200, seed => 1 + seed % 5, _ => 1) {
    flow = advance_shuttle(case.property, case.tankers).flow * (40 + seed % 50) / 100
    if flow < 30 { continue }  // Its gallons wouldn't fill the largest drawn tanker.

    ours = case.tankers.map(tanker => Responder { tanker, station: 0, turnout: 60 })
    response = Fire { property: case.property, need: flow, ours, gallons: [120 * flow] }.response()
    expect response.verdict == :met_at(60)
    hauled += 1
  }

  expect hauled >= 100
}

test "no order of our tankers changes a flow, the bottleneck or whom to call" {
  set_time_limit(120s)
  var rng = random.new(0)
  for seed, case in drawn_cases(14, seed => 2 + seed % 7, seed => 1 + seed % 3) {
    var fire = drawn_fire(seed, case, 2)
    fire.ours[1].tanker = fire.ours[0].tanker
    first = fire.response()
    rng.shuffle(edit fire.ours)
    second = fire.response()
    expect first.bottleneck == second.bottleneck and first.called == second.called
    expect flows(first.stages) == flows(second.stages)
  }
}

// Checks the bottleneck of a response to a drawn fire by lifting limits, and planning again.

import ./drawn { drawn_cases, drawn_fire, drawn_grid, with_little_storage }
import ./fires { Fire }
import ./repairs { adds_a_tankers_share, every_road, is_a_tankers_share, with_mended }
import ./response_model { gallons_drawn, tankers_there }
import /shuttle { plan }
import /src/planning { best_shuttle }
import /src/property { max_quantity }
import /src/response { Response }

fn Fire.mended(self, is_mended: fn(Size) -> Bool) -> Fire {
  Fire { ..self, property: with_mended(@property, is_mended) }
}

// The flow of every listed tanker that can get there, called or not.
fn flow_of_all(fire: Fire) -> Int {
  tankers = tankers_there(fire, fire.every_neighbor(), Int.max_value())
  best_shuttle(fire.scene(), tankers).flow
}

// Whether these repairs would add to that as much as the last stage's average working tanker
// brings.
fn is_enough_for_all(fire: Fire, response: Response, is_mended: fn(Size) -> Bool) -> Bool {
  gain = flow_of_all(fire.mended(is_mended)) - flow_of_all(fire)
  is_a_tankers_share(gain, response.stages.last()?.shuttle)
}

fn is_short_for_bridges(fire: Fire, response: Response) -> Bool {
  response.verdict is :short_by(_) and is_enough_for_all(fire, response, _ => true)
}

test "if weight limits leave a response short, a bridge is named, and it's enough if any one is" {
  set_time_limit(120s)
  var on_the_way_in = 0, for_the_uncalled = 0, with_others = 0
  cases = List.filled_by(300, seed => drawn_grid(seed, seed % 3, 1 + seed % 2))
  for seed, case in with_little_storage(cases) {
    fire = Fire { ..drawn_fire(seed, case, 2), need: max_quantity }
    response = fire.response()
    if not is_short_for_bridges(fire, response) { continue }

    :bridge(named) = response.bottleneck else panic("seed {seed} blames {response.bottleneck}")
    roads = every_road(fire.property)
    enough = roads.filter(road => is_enough_for_all(fire, response, other => other == road))
    expect enough.is_empty() or enough.has(named)

    mended = fire.mended(road => road == named).response()
    if enough.is_empty() {
      with_others += 1
    } else if mended.unable != response.unable {
      on_the_way_in += 1
    } else if mended.called.size > response.called.size {
      for_the_uncalled += 1
    }

    var reversed = copy fire
    reversed.ours.reverse()
    expect reversed.response().bottleneck == response.bottleneck
  }

  expect on_the_way_in >= 10 and for_the_uncalled >= 10 and with_others >= 10
}

test "with no gallons given, a response has a plan's bottleneck, unless bridges leave it short" {
  set_time_limit(120s)
  for seed, case in drawn_cases(40, seed => seed % 3, seed => 1 + seed % 2) {
    var fire = drawn_fire(seed, case, 3)
    fire.gallons.clear()
    response = fire.response()
    if is_short_for_bridges(fire, response) { continue }

    at = if response.verdict is :met_at(second) { second } else { Int.max_value() }
    there = tankers_there(fire, response.called, at)
    expect response.bottleneck == plan(fire.property, there, []).bottleneck
  }
}

test "gallons or a bridge are only blamed if they matter, and the tankers only if neither does" {
  set_time_limit(120s)
  var cisterns = 0, bridges = 0
  for seed in 0..600 {
    fire = Fire {
      ..drawn_fire(seed, drawn_grid(seed, 1 + seed % 3, 1 + seed % 2), 1),
      need: max_quantity,
    }

    response = fire.response()
    Response { stages, called, bottleneck, .. } = response
    shuttle = stages.last()?.shuttle else continue
    there = tankers_there(fire, called, Int.max_value())

    is_enough = every_road(fire.property).map(road => {
      mended = fire.mended(other => other == road)
      adds_a_tankers_share(best_shuttle(mended.scene(), there).flow, shuttle)
    })

    if is_enough.has(true) {
      expect bottleneck is :bridge(road)
        and (is_enough[road] or is_enough_for_all(fire, response, other => other == road))
      bridges += 1
    }

    for source, gallons in fire.gallons {
      held = gallons else continue
      var endless = copy fire
      endless.gallons[source] = none
      eased = best_shuttle(endless.scene(), there).flow
      if bottleneck is :tankers { expect not adds_a_tankers_share(eased, shuttle) }
      if bottleneck == :source_gallons(source) {
        visits = shuttle.trips.filter(trip => trip.source == source)
        expect eased > shuttle.flow or gallons_drawn(fire, visits) > F64(held) / 2.0
        cisterns += 1
      }
    }
  }

  expect cisterns >= 10 and bridges >= 10
}

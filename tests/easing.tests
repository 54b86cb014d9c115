// Checks the bottleneck by changing the limits, and planning again.

import ./drawn {
  Case, drawn_case, drawn_cases, drawn_crossings, drawn_grid, with_and_without_pins,
  with_little_storage,
}
import ./model { margin }
import ./repairs { adds_a_tankers_share, every_road, with_mended }
import /shuttle { Plan, plan }
import /src/bottleneck { Bottleneck }
import /src/property { Site }
import /src/samples { advance_shuttle }
import /src/schedule { Shuttle }

// Afterward they're neither too few nor too slow for any drawn fleet.
fn ease_places(edit site: Site) {
  site.places *= 10
  site.place_rate *= 10
}

// More than any drawn fleet could use, even all at once at a site that stores no water.
const ample_flow = 100_000

fn flow_if_eased(take case: Case, limit: Bottleneck) -> Int {
  match limit {
    :tankers => case.tankers += case.tankers
    :no_source => panic("there's nothing to ease")
    :source_gallons(_) => panic("no source runs dry in an advance plan")
    :bridge(road) => case.property = with_mended(case.property, other => other == road)
    :source_flow(source) => case.property.sources[source].max_flow = ample_flow
    :filling_places(source) => ease_places(edit case.property.sources[source])
    :dump_flow => case.property.dump.max_flow = ample_flow
    :dumping_places => ease_places(edit case.property.dump)
  }

  advance_shuttle(case.property, case.tankers).flow
}

fn shuttle_if_mended(case: Case, is_mended: fn(Size) -> Bool) -> Shuttle {
  advance_shuttle(with_mended(case.property, is_mended), case.tankers)
}

// One more tanker would add too little, and more would do better if this limit were eased.
fn holds_back_more_tankers(case: Case, before: Shuttle, limit: Bottleneck) -> Bool {
  doubled = Case { ..case, tankers: case.tankers + case.tankers }
  not is_worth_buying(flow_with_another_tanker(case), before)
    and flow_if_eased(doubled, limit) > flow_if_eased(case, :tankers) + margin(before)
}

// These cases have no bridges in a row, so lifting just the one that's named has to help.
test "easing the bottleneck raises the flow, or else makes room for more tankers" {
  set_time_limit(120s)
  for seed in 0..300 {
    case = drawn_case(seed, 2 + seed % 4, 1 + seed % 3)
    before = plan(case.property, case.tankers, [])
    if before.bottleneck is :no_source { continue }
    expect flow_if_eased(case, before.bottleneck) > before.shuttle.flow
      or holds_back_more_tankers(case, before.shuttle, before.bottleneck)
  }
}

// Mends each road in turn, wherever it is, and lists those that add a tanker's share.
fn bridges_enough_alone(case: Case, before: Shuttle) -> List<Size> {
  roads = every_road(case.property)
  roads.filter(road => adds_a_tankers_share(flow_if_eased(case, :bridge(road)), before))
}

fn expect_right_bridge(case: Case, before: Shuttle, named: Size) {
  legs = shuttle_if_mended(case, _ => true).trips.flat_map(trip => [trip.out, trip.back])
  wanted = every_road(case.property).filter(road => {
    limit = case.property.roads[road].bridge_limit else return false
    legs.any(leg => leg.weight > limit and leg.drives.any(drive => drive.road == road))
  })

  sufficient = bridges_enough_alone(case, before)
  enough = wanted.filter(road => sufficient.has(road))
  if enough.is_empty() and not sufficient.is_empty() {
    expect sufficient.max_by(road => flow_if_eased(case, :bridge(road))) == named
    return
  }

  rivals = if enough.is_empty() { wanted } else { enough }
  as_only_limit = shuttle_if_mended(case, other => other != named).flow
  expect rivals.has(named)
  expect rivals.all(road => as_only_limit <= shuttle_if_mended(case, other => other != road).flow)

  // Whatever the rule, mending it has to help, either now or once the others are mended.
  expect flow_if_eased(case, :bridge(named)) > before.flow
    or shuttle_if_mended(case, _ => true).flow > as_only_limit
}

// The most flow that easing any one limit of a site would give.
fn best_eased_flow(case: Case) -> Int {
  var best = max(flow_if_eased(case, :dump_flow), flow_if_eased(case, :dumping_places))
  for source in 0..case.property.sources.size {
    best = max(best, flow_if_eased(case, :source_flow(source)))
    best = max(best, flow_if_eased(case, :filling_places(source)))
  }

  best
}

test "no other bridge or site has a better case to be the bottleneck" {
  set_time_limit(120s)
  var bridges = 0
  for case in with_and_without_pins(drawn_cases(200, seed => 2 + seed % 4, seed => 1 + seed % 3)) {
    Plan { shuttle, bottleneck, .. } = plan(case.property, case.tankers, [])
    unlimited = shuttle_if_mended(case, _ => true).flow
    expect (bottleneck is :bridge(_)) == adds_a_tankers_share(unlimited, shuttle)
    match bottleneck {
      :bridge(road) => {
        expect_right_bridge(case, shuttle, road)
        bridges += 1
      }
      :no_source => panic("roads lead to every drawn source")
      :source_gallons(_) => panic("no source runs dry in an advance plan")
      :tankers => expect not adds_a_tankers_share(best_eased_flow(case), shuttle)
      :source_flow(_) | :filling_places(_) | :dump_flow | :dumping_places => {
        best = best_eased_flow(case)
        if best <= shuttle.flow + margin(shuttle) { continue }
        expect flow_if_eased(case, bottleneck) == best
          or (best <= flow_with_another_tanker(case) + margin(shuttle)
            and holds_back_more_tankers(case, shuttle, bottleneck))
      }
    }
  }

  expect bridges >= 10
}

fn flow_with_another_tanker(case: Case) -> Int {
  flows = case.tankers.map(twin => advance_shuttle(case.property, case.tankers + [twin]).flow)
  flows.max() else panic("a drawn case has tankers")
}

// Gives the dump or a source just a little more `max_flow` than the plan uses there.
fn nearly_full(take case: Case, is_dump: Bool, spare_gpm: Int) -> Case {
  trips = advance_shuttle(case.property, case.tankers).trips
  source = trips.first()?.source else return case
  visits = trips.filter(trip => is_dump or trip.source == source)
  edit site = if is_dump { case.property.dump } else { case.property.sources[source] }
  site.max_flow = visits.sum(trip => 60 * trip.gallons / trip.seconds) + spare_gpm
  case
}

// Whether a flow is higher by more than rounding, and by a quarter of an average tanker's share.
fn is_worth_buying(flow: Int, before: Shuttle) -> Bool {
  quarters = 4 * before.trips.size
  flow > before.flow + margin(before) and flow * quarters >= before.flow * (quarters + 1)
}

test "a chief isn't sent after tankers that add less than a better site, or the reverse" {
  set_time_limit(120s)
  cases = with_and_without_pins(drawn_cases(200, seed => 1 + seed % 4, seed => 1 + seed % 3))
  for seed, drawn in cases {
    for case in [
      drawn,
      nearly_full(drawn, seed % 7 < 2, seed % 5),
      nearly_full(drawn, seed % 7 < 3, 5 + seed % 60),
    ] {
      Plan { shuttle, bottleneck, .. } = plan(case.property, case.tankers, [])
      if bottleneck is :bridge(_) { continue }

      unchanged = shuttle.flow + margin(shuttle)
      with_tanker = flow_with_another_tanker(case)
      if bottleneck is :tankers {
        expect is_worth_buying(with_tanker, shuttle)
          and best_eased_flow(case) <= with_tanker + margin(shuttle)
        continue
      }

      eased = flow_if_eased(case, bottleneck)
      has_spare_tanker = shuttle.idle.any(idle => idle.reason is :not_needed)
      expect not is_worth_buying(with_tanker, shuttle)
        or eased > with_tanker + margin(shuttle)
        or adds_a_tankers_share(eased, shuttle)
        or (has_spare_tanker and eased > unchanged)
    }
  }
}

test "some repairs that add a tanker's share would fall short without the bridge that's named" {
  set_time_limit(120s)
  var needing_others = 0
  for seed in 0..300 {
    case = drawn_crossings(seed, 1 + seed % 3)
    Plan { shuttle, bottleneck, .. } = plan(case.property, case.tankers, [])
    :bridge(named) = bottleneck else continue

    // Each of these mends the roads whose bits are set.
    repairs = List.filled_by(1 << case.property.roads.size, roads => roads)
    is_enough = repairs.map(roads => {
      flow = shuttle_if_mended(case, road => ((roads >> road) & 1) == 1).flow
      adds_a_tankers_share(flow, shuttle)
    })

    expect repairs.any(others => is_enough[others | (1 << named)] and not is_enough[others])
    if not is_enough[1 << named] { needing_others += 1 }
  }

  expect needing_others >= 10
}

test "if mending any one bridge would be enough, mending the one that's named is" {
  set_time_limit(120s)
  var off_the_best_ways = 0
  cases = List.filled_by(300, seed => drawn_grid(seed, 1 + seed % 3, 1 + seed % 2))
  for case in with_and_without_pins(with_little_storage(cases)) {
    Plan { shuttle, bottleneck, .. } = plan(case.property, case.tankers, [])
    :bridge(named) = bottleneck else continue
    enough = bridges_enough_alone(case, shuttle)
    if enough.is_empty() { continue }

    expect enough.has(named)
    expect_right_bridge(case, shuttle, named)
    legs = shuttle_if_mended(case, _ => true).trips.flat_map(trip => [trip.out, trip.back])
    if not legs.any(leg => leg.drives.any(drive => drive.road == named)) { off_the_best_ways += 1 }
  }

  expect off_the_best_ways >= 10
}

import random
import ./property { Property, Site }
import ./reserves { Reserves }
import ./samples { farm, roomy_site }

const near = Run { source: 0, gallons: 2000, out: 180, filling: 150, dumping: 90, seconds: 600 }
const far = Run { ..near, source: 1, seconds: 1200 }

// The near source has one filling place, which four tankers keep busy.
fn near_and_far() -> Property {
  Property { ..farm(), sources: [Site { ..roomy_site(1), places: 1 }, roomy_site(2)] }
}

fn count_at(assignment: Assignment, source: Size) -> Int {
  assignment.count(run => run?.source == source)
}

fn by_each_search(property: Property, fleet: [Choices]) -> Assignment {
  scene = Scene.never_dry(property)
  if each(true, false) { try_all(scene, fleet) } else { climb_from_both_ends(scene, fleet) }
}

test "tankers use the near source until it's full, and then the far one" {
  assignment = by_each_search(near_and_far(), List<Choices>.filled(6, [near, far]))
  expect count_at(assignment, 0) == 4 and count_at(assignment, 1) == 2
}

test "a tanker with a choice makes room for one that has none" {
  quick = Run { ..near, seconds: 500, filling: 500 }
  only_near = Run { ..quick, gallons: 1900 }
  expect by_each_search(near_and_far(), [[quick, far], [only_near]]) == [some(far), some(only_near)]
}

test "a slow dumper that would hold up the rest stays out" {
  var property = farm()
  property.dump.places = 1
  slow = Run { ..near, gallons: 500, dumping: 400, seconds: 910 }
  assignment = by_each_search(property, List<Choices>.filled(6, [near]) + [[slow]])
  expect count_at(assignment, 0) == 6 and assignment[6] is none
}

test "a tanker that adds nothing stays out" {
  assignment = by_each_search(near_and_far(), List<Choices>.filled(5, [near]) + [[]])
  expect count_at(assignment, 0) == 4
}

test "every assignment is tried for the fleets that README.md names" {
  expect can_try_all(List<Choices>.filled(6, List.filled(3, near)))
  expect can_try_all(List<Choices>.filled(5, List.filled(4, near)))
  expect not can_try_all(List<Choices>.filled(100, [near]))
}

// A lifelike property with three sources, and a fleet in which some tankers can't reach them all.
fn drawn_choices(seed: Int, tankers: Size) -> (Scene, List<Choices>) {
  var rng = random.new(seed)
  sites = List.filled_by(4, _ => Site {
    ..roomy_site(0),
    places: 1 + rng.below(2),
    max_flow: 150 + rng.below(1000),
  })

  drives = List.filled_by(3, _ => 120 + rng.below(900))
  var fleet = List<Choices>()
  for _ in 0..tankers {
    gallons = 1000 + 250 * rng.below(11)
    dumping = 30 + gallons * 60 / (500 + rng.below(2000))
    var choices = Choices()
    for source, drive in drives {
      filling = 45 + gallons * 60 / (500 + rng.below(700))
      seconds = drive + filling + dumping
      if rng.below(5) > 0 {
        choices.push(Run { source, gallons, out: drive / 2, filling, dumping, seconds })
      }
    }

    fleet.push(choices)
  }

  (Scene.never_dry(Property { dump: sites[3], sources: sites[..3], roads: [] }), fleet)
}

test "no assignment beats the one that's found by trying them all" (seed: u16, picks: [u8; 4]) {
  (scene, fleet) = drawn_choices(seed, 4)
  other: Assignment = List.filled_by(4, tanker => fleet[tanker].get(picks[tanker] % 4))
  expect merit(scene, try_all(scene, fleet)) >= merit(scene, other)
}

test "no assignment's flow is above its ceiling" (seed: u16, picks: [u8; 4]) {
  (scene, fleet) = drawn_choices(seed, 4)
  assignment: Assignment = List.filled_by(4, tanker => fleet[tanker].get(picks[tanker] % 4))
  reserves = Reserves { gallons: [5000 + Int(seed), none, 20_000], seconds: 7200 }
  tried = each(scene, Scene { ..scene, reserves })
  expect flow_of(tried, assignment) <= flow_ceiling(tried, assignment)
}

test "of assignments that both reach the ceiling, fewer tankers win, and then shorter trips" {
  var property = near_and_far()
  property.dump.max_flow = 100
  half = Run { ..far, gallons: 1000 }
  expect by_each_search(property, [[half], [half], [far, near]]) == [none, none, some(near)]
}

test "of a fresh search and a climb from a known plan, the better comes first" {
  var differing = 0
  for seed in 0..30 {
    (scene, fleet) = drawn_choices(seed, 8)
    merits = best_by_both(scene, fleet, nobody(fleet)).map(found => merit(scene, found))
    expect merits.max() == merits[0]
    if merits.min() != merits[0] { differing += 1 }
  }

  expect differing > 0
}

test "climbing nearly always finds the best flow, and otherwise comes within 4%" {
  set_time_limit(120s)
  var exact = 0
  for seed in 0..200 {
    (scene, fleet) = drawn_choices(seed, 6)
    best = merit(scene, try_all(scene, fleet)).0
    climbed = merit(scene, climb_from_both_ends(scene, fleet)).0
    expect best * 96 <= climbed * 100 and climbed <= best
    if climbed == best { exact += 1 }
  }

  expect exact >= 180
}

test "drilling only the likeliest changes does as well on the whole, and is never 4% short" {
  set_time_limit(120s)
  var in_full = 0, by_guess = 0
  for seed in 0..40 {
    (scene, fleet) = drawn_choices(seed, 10)
    first = if seed % 2 == 0 { nobody(fleet) } else { fleet.map(quickest) }
    full = flow_of(scene, climb(scene, fleet, first))
    guessed = flow_of(scene, climb(scene, fleet, first, max_runs: 0))
    expect full * 96 <= guessed * 100
    (in_full, by_guess) = (in_full + full, by_guess + guessed)
  }

  expect in_full * 995 <= by_guess * 1000
}

test "after a climb by the likeliest changes, no tanker would add flow by moving or joining in" {
  set_time_limit(120s)
  for seed in 0..20 {
    (scene, fleet) = drawn_choices(seed, 10)
    found = climb(scene, fleet, nobody(fleet), max_runs: 0)
    for tanker, choices in fleet {
      for run in choices {
        var moved = copy found
        moved[tanker] = run
        expect flow_of(scene, moved) <= flow_of(scene, found)
      }
    }
  }
}

import /tests/drawn { drawn_fire, drawn_cases }

// The goal for a need of 500 gpm, if this is the best that any group supplies.
fn goal_after(supply: Supply) -> Goal {
  goal_for(500, [Trial { group: [], steps: [Step { at: 60, supply }] }])
}

test "the goal is the need, or else 98% of the most, rounded up" {
  expect goal_after(Supply { flow: each(500, 499), most_met: 500 }) == :need(500)
  expect [499, 403, 400, 49, 0].map(flow => goal_after(Supply { flow, most_met: 499 }))
    == [490, 395, 392, 49, 0].map(flow => Goal.stated(flow))
}

test "a plan that's passed over for the stage before doesn't meet the need" {
  first = Step { at: 60, supply: Supply { flow: 749, most_met: 749 } }
  weaker = Step { at: 300, supply: Supply { flow: 748, most_met: 750 } }
  equal = Step { at: 600, supply: Supply { flow: 749, most_met: 750 } }
  expect Trial { group: [], steps: [first, weaker, equal] }.reaches_at(:need(750)) == 600
}

test "the search nearly always calls the best group, and its goal is within 2% of the true one" {
  set_time_limit(120s)
  var exact = 0
  for seed, case in drawn_cases(25, seed => 1 + seed % 2, seed => 1 + seed % 3 / 2) {
    fire = drawn_fire(seed, case, 7)
    muster = Muster(fire.scene(), fire.ours, fire.neighbors)
    need = 300 + 137 * seed % 900
    found = whom_to_call(muster, need, max_exact: 0)
    best = whom_to_call(muster, need, max_exact: 7)
    expect 98 * best.goal.flow() <= 100 * found.goal.flow()
      and found.goal.flow() <= best.goal.flow()
    if found.group == best.group { exact += 1 }
  }

  expect exact >= 23
}

// The goal for a need of 500 gpm, if this is the best that any group supplies.
fn goal_after(supply: Supply) -> Goal {
  goal_for(500, [Trial { group: [], forecasts: [Forecast { at: 60, supply }] }])
}

test "the goal is the need, or else 98% of the most, rounded up" {
  expect goal_after(Supply { flow: each(500, 499), most_met: 500 }) == :need(500)
  expect [499, 403, 400, 49, 0].map(flow => goal_after(Supply { flow, most_met: 499 }))
    == [490, 395, 392, 49, 0].map(flow => Goal.stated(flow))
}

test "a plan that's passed over for the stage before doesn't meet the need" {
  first = Forecast { at: 60, supply: Supply { flow: 749, most_met: 749 } }
  weaker = Forecast { at: 300, supply: Supply { flow: 748, most_met: 750 } }
  equal = Forecast { at: 600, supply: Supply { flow: 749, most_met: 750 } }
  expect Trial { group: [], forecasts: [first, weaker, equal] }.reaches_at(:need(750)) == 600
}

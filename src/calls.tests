import /tests/drawn { drawn_alarm, drawn_cases }

test "the goal is the need, or else 98% of the most, rounded up" {
  expect [500, 499, 403, 400, 49, 0].map(most => goal_for(500, most)) == [500, 490, 395, 392, 49, 0]
}

test "the search nearly always calls the best group, and its goal is within 2% of the true one" {
  set_time_limit(120s)
  var exact = 0
  for seed, case in drawn_cases(25, seed => 1 + seed % 2, seed => 1 + seed % 3 / 2) {
    alarm = drawn_alarm(seed, case, 7)
    muster = Muster(alarm.property, alarm.reserves, alarm.ours, alarm.neighbors)
    need = 300 + 137 * seed % 900
    found = whom_to_call(muster, need, max_exact: 0)
    best = whom_to_call(muster, need, max_exact: 7)
    expect 98 * best.goal <= 100 * found.goal and found.goal <= best.goal
    if found.group == best.group { exact += 1 }
  }

  expect exact >= 23
}

import /tests/drawn { drawn_fire, drawn_cases }

test "the search nearly always calls the best group, and its goal is within 2% of the true one" {
  set_time_limit(120s)
  var exact = 0
  for seed, case in drawn_cases(25, seed => 1 + seed % 2, seed => 1 + seed % 3 / 2) {
    fire = drawn_fire(seed, case, 7)
    muster = Muster(fire.scene(), fire.ours, fire.neighbors)
    need = 300 + 137 * seed % 900
    found = whom_to_call(muster, need, max_exact: 0)
    best = whom_to_call(muster, need, max_exact: 7)
    expect 98 * best.goal.flow() <= 100 * found.goal.flow()
      and found.goal.flow() <= best.goal.flow()
    if found.group == best.group { exact += 1 }
  }

  expect exact >= 23
}

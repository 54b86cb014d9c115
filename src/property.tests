test "a full tanker's weight is rounded up" {
  tanker = Tanker { capacity: 2000, empty_weight: 20_000, fill_rate: 1000, dump_rate: 1000 }
  expect tanker.full_weight() == 36_700
  expect Tanker { ..tanker, capacity: 1 }.full_weight() == 20_009
}

// With so few times, many are tied.
type Time = Int where 0 <= it <= 3

test "a bracket's earliest time is the first that a plain search finds" (
  last: Time,
  rest: List<Time>,
  changes: List<(u8, Time)>,
) {
  var times = List.filled_by(rest.size + 1, i => Int(rest.get(i) else last))
  var bracket = Bracket(times)
  expect times.find_min_by(at => at) == bracket.earliest().index
  for (pick, time) in changes {
    index = Int(pick) % times.size
    times[index] = time
    bracket.set(index, time)
    earliest = bracket.earliest()
    expect times.find_min_by(at => at) == earliest.index and times.min() == earliest.at
  }
}

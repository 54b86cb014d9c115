import ./samples { farm, roomy_site }

// The sample tanker's run to the farm's pond.
const run = Run { source: 0, gallons: 2000, out: 180, filling: 150, dumping: 90, seconds: 600 }

fn settled(property: Property, runs: [Run]) -> Queues { settle(Scene.never_dry(property), runs) }

fn settled_flow(property: Property, runs: [Run]) -> Int { settled(property, runs).flow(runs) }

test "with room everywhere, nobody waits and the flows add up" {
  runs = [run, Run { ..run, gallons: 1000, seconds: 180 }]
  expect settled(farm(), runs) == Queues { delays: [0], dump_wait: 0 }
  expect settled_flow(farm(), runs) == 533
  expect settled_flow(farm(), []) == 0
}

test "one filling place serves four tankers, and a fifth only makes a line" {
  var property = farm()
  property.sources[0].places = 1
  expect settled(property, [run; 4]).fill_wait(0) == 0 and settled_flow(property, [run; 4]) == 800
  expect settled(property, [run; 5]).fill_wait(0) == 150 and settled_flow(property, [run; 5]) == 800
}

test "a creek gives no more than it can keep up, even to one tanker" {
  var property = farm()
  property.sources[0].max_flow = 100
  expect settled(property, [run]).fill_wait(0) == 600 and settled_flow(property, [run]) == 100
}

test "tankers from two sources share the dump" {
  var property = farm()
  property.sources.push(roomy_site(1))
  property.dump.places = 1
  runs = List.filled(4, run) + List.filled(4, Run { ..run, source: 1 })
  expect settled(property, runs) == Queues { delays: [0, 0], dump_wait: 120 }
  expect settled_flow(property, runs) == 1333
}

test "a line at the dump shortens the line at a source" {
  var property = farm()
  property.sources = [Site { ..roomy_site(1), max_flow: 100 }, roomy_site(1)]
  property.dump.max_flow = 250
  runs = [run, Run { ..run, source: 1 }]
  queues = settled(property, runs)
  expect queues.dump_wait == 200 and queues.fill_wait(0) == 400 and queues.fill_wait(1) == 0
  expect queues.flow(runs) == 250
}

test "the wait is the shortest that's enough" (needed: u32) {
  expect shortest_wait(wait => wait >= needed) == needed
}

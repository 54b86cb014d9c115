// Works out how long tankers wait for shared places, and the flow that results.
//
// A site is overloaded if tankers would need more time at its places than there is, or more water
// moved than it can keep up. A line then forms, and grows until it has slowed them enough. So each
// wait is the fewest whole seconds that ends the overload.

import ./property { Gallons, Property, Site }

// Tankers go round at different paces, so loads are counted in whole round trips over this many
// seconds. It's long enough that a part of a trip doesn't matter, and round times divide it
// exactly.
const period = 3_675_672_000

// What the queues need to know of a round trip. Its times are in seconds, and leave out waiting.
pub data Run { source: Size, gallons: Gallons, filling: Int, dumping: Int, seconds: Int }

pub type Overload = places | flow

// The waits that a set of runs settles to.
pub data Queues {
  // How much longer each source needs its tankers' trips to be, wherever they spend that time.
  delays: List<Int>,
  // The wait at the dump, which is the same for every tanker.
  dump_wait: Int,
}

// Time in line at the dump also spaces out the tankers at a source, which shortens the line there.
pub fn Queues.fill_wait(self, source: Size) -> Int { max(@delays[source] - @dump_wait, 0) }

// What a site is asked to do in one period.
data Load { place_seconds: i128, gallons: i128 }

fn overload(site: Site, load: Load) -> Overload? {
  if load.gallons * 60 > i128(site.max_flow) * period { return :flow }
  if load.place_seconds > i128(site.places) * period { :places } else { none }
}

fn Run.trips(self, wait: Int) -> i128 { period / (@seconds + wait) }

fn source_load(runs: [Run], source: Size, wait: Int) -> Load {
  var load = Load { place_seconds: 0, gallons: 0 }
  for run in runs {
    if run.source != source { continue }
    trips = run.trips(wait)
    load.place_seconds += trips * run.filling
    load.gallons += trips * run.gallons
  }

  load
}

fn dump_load(runs: [Run], delays: [Int], wait: Int) -> Load {
  var load = Load { place_seconds: 0, gallons: 0 }
  for run in runs {
    trips = run.trips(max(delays[run.source], wait))
    load.place_seconds += trips * run.dumping
    load.gallons += trips * run.gallons
  }

  load
}

// A longer wait never adds to a load, and one of a whole period leaves no load at all.
inline fn shortest_wait(is_enough: fn(Int) -> Bool) -> Int {
  var low = 0, high = 0
  while not is_enough(high) { (low, high) = (high + 1, 2 * high + 1) }
  while low < high {
    middle = (low + high) / 2
    if is_enough(middle) { high = middle } else { low = middle + 1 }
  }

  high
}

pub fn settle(property: Property, runs: [Run]) -> Queues {
  claim result.dump_wait >= 0

  var delays = List<Int>()
  for source, site in property.sources {
    delays.push(shortest_wait(wait => overload(site, source_load(runs, source, wait)) is none))
  }

  dump_wait = shortest_wait(wait => overload(property.dump, dump_load(runs, delays, wait)) is none)
  Queues { delays, dump_wait }
}

// The gallons a minute that reach the fire, rounded down.
pub fn Queues.flow(self, runs: [Run]) -> Int {
  Int(dump_load(runs, @delays, @dump_wait).gallons * 60 / period)
}

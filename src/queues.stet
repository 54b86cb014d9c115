// Lengthens the tankers' waits until no site is overloaded, and works out the flow that results.
//
// A site is overloaded if tankers would need more time at its places than there is, or more water
// moved than it can keep up or its gallons allow. A line then forms, and grows until it has slowed
// them enough. So each wait is the fewest whole seconds that ends the overload.

import ./property { Gallons, Gpm, Property, Site }
import ./reserves { Reserves }
import ./rules { can_give, can_handle, gallons_drawn, times_round }
import ./scene { Scene }
import ./trips { Span }

// Tankers go round at different paces, so loads are counted in whole round trips over this many
// seconds. It's long enough that a part of a trip doesn't matter, and round times divide it
// exactly.
const period = 3_675_672_000

// A round trip without its roads, which is cheap to copy. Its times are in seconds.
pub data Run {
  source: Size,
  gallons: Gallons,
  // The drive to the source.
  out: Int,
  // The time in a place at each end.
  filling: Span,
  dumping: Span,
  // The whole trip.
  seconds: Span,
}

pub type Wait = Int where it >= 0

// How much of a site's `max_flow` and of its places' time is used, rounded up.
pub data PercentUsed { flow: Int, places: Int }

// The waits that a set of runs settles to.
pub data Queues {
  // How much longer each source needs its tankers' trips to be, wherever they spend that time.
  delays: List<Wait>,
  // The wait at the dump, which is the same for every tanker.
  dump_wait: Wait,
}

// Time in line at the dump also spaces out the tankers at a source, which shortens the line there.
pub fn Queues.fill_wait(self, source: Size) -> Int { max(@delays[source] - @dump_wait, 0) }

// What a site is asked to do in one period.
data Load { gallons: i128, place_seconds: i128 }

fn Load.fits(self, site: Site) -> Bool {
  @gallons * 60 <= i128(site.max_flow) * period and @place_seconds <= i128(site.places) * period
}

fn Load.percent_of(self, site: Site) -> PercentUsed {
  PercentUsed {
    flow: percent(@gallons * 60, i128(site.max_flow) * period),
    places: percent(@place_seconds, i128(site.places) * period),
  }
}

fn percent(part: i128, whole: i128) -> Int { Int((100 * part + whole - 1) / whole) }

fn Run.trips(self, wait: Wait) -> i128 { period / (@seconds + wait) }

fn source_load(runs: [Run], source: Size, wait: Wait) -> Load {
  claim result.gallons == gallons_filled(runs, source, wait)
  claim result.place_seconds == time_filling(runs, source, wait)

  var load = Load { gallons: 0, place_seconds: 0 }
  for run in runs {
    if run.source != source { continue }
    trips = run.trips(wait)
    load.gallons += trips * run.gallons
    load.place_seconds += trips * run.filling
  }

  load
}

// The gallons that leave a source in one period. Unlike a load, this counts part of a trip, since
// leaving that out would let a source run dry a little early.
fn drawn_from(runs: [Run], source: Size, wait: Wait) -> i128 {
  claim result == gallons_drawn_by(runs, source, wait)

  var gallons: i128 = 0
  for run in runs {
    if run.source == source { gallons += period * run.gallons / (run.seconds + wait) }
  }

  gallons
}

fn lasts(reserves: Reserves, runs: [Run], source: Size, wait: Wait) -> Bool {
  claim result == can_give(reserves, source, gallons_drawn_by(runs, source, wait))

  ration = reserves.ration(source) else return true
  drawn_from(runs, source, wait) * 60 <= i128(ration) * period
}

fn dump_load(runs: [Run], delays: [Wait], wait: Wait) -> Load {
  claim result.gallons == gallons_dumped(runs, delays, wait)
  claim result.place_seconds == time_dumping(runs, delays, wait)

  var load = Load { gallons: 0, place_seconds: 0 }
  for at, run in runs {
    invariant load.gallons == gallons_dumped(runs[..at], delays, wait)
    invariant load.place_seconds == time_dumping(runs[..at], delays, wait)

    trips = run.trips(max(delays[run.source], wait))
    load.gallons += trips * run.gallons
    load.place_seconds += trips * run.dumping
  }

  load
}

// A longer wait never adds to a load, and one of a whole period leaves no load at all.
fn shortest_wait(is_enough: pure fn(Wait) -> Bool) -> Wait {
  claim is_enough(result)

  var low: Wait = 0, high: Wait = 0
  while not is_enough(high) { (low, high) = (high + 1, 2 * high + 1) }
  while low < high {
    invariant is_enough(high)

    middle = (low + high) / 2
    if is_enough(middle) { high = middle } else { low = middle + 1 }
  }

  high
}

pub fn settle(scene: Scene, runs: [Run]) -> Queues {
  claim result.delays.size == scene.property.sources.size
  claim every source, site in scene.property.sources {
    can_fill(site, runs, source, result.delays[source])
      and can_give(scene.reserves, source, gallons_drawn_by(runs, source, result.delays[source]))
  }

  claim can_dump(scene.property.dump, runs, result.delays, result.dump_wait)

  var delays = List<Wait>()
  for source, site in scene.property.sources {
    // The proof needs a long search without these.
    invariant delays.size == source
    invariant every done, delay in delays {
      can_fill(scene.property.sources[done], runs, done, delay)
    }

    invariant every done, delay in delays {
      can_give(scene.reserves, done, gallons_drawn_by(runs, done, delay))
    }

    delays.push(shortest_wait(wait => {
      source_load(runs, source, wait).fits(site) and lasts(scene.reserves, runs, source, wait)
    }))
  }

  dump_wait = shortest_wait(wait => dump_load(runs, delays, wait).fits(scene.property.dump))
  Queues { delays, dump_wait }
}

// The gallons a minute that reach the fire, rounded down.
pub fn Queues.flow(self, runs: [Run]) -> Int {
  claim result == gallons_dumped(runs, @delays, @dump_wait) * 60 / period

  Int(dump_load(runs, @delays, @dump_wait).gallons * 60 / period)
}

// What these runs would use of the dump, if no waits were added to them.
pub fn dump_percent_used(property: Property, runs: [Run]) -> PercentUsed {
  no_delays = List<Wait>.filled(property.sources.size, 0)
  dump_load(runs, no_delays, 0).percent_of(property.dump)
}

// The same for a source.
pub fn source_percent_used(property: Property, runs: [Run], source: Size) -> PercentUsed {
  source_load(runs, source, 0).percent_of(property.sources[source])
}

// The same for the flow that a source's gallons allow.
pub fn ration_percent_used(runs: [Run], source: Size, ration: Gpm) -> Int {
  percent(source_load(runs, source, 0).gallons * 60, i128(ration) * period)
}

pub spec fn gallons_filled(runs: [Run], source: Int, wait: Int) -> Int {
  runs.sum(run => if run.source == source {
    times_round(run.seconds + wait) * run.gallons
  } else {
    0
  })
}

pub spec fn gallons_drawn_by(runs: [Run], source: Int, wait: Int) -> Int {
  runs.sum(run => if run.source == source {
    gallons_drawn(run.gallons, run.seconds + wait)
  } else {
    0
  })
}

pub spec fn time_filling(runs: [Run], source: Int, wait: Int) -> Int {
  runs.sum(run => if run.source == source {
    times_round(run.seconds + wait) * run.filling
  } else {
    0
  })
}

pub spec fn can_fill(site: Site, runs: [Run], source: Int, wait: Int) -> Bool {
  can_handle(site, gallons_filled(runs, source, wait), time_filling(runs, source, wait))
}

pub spec fn seconds_with_waits(run: Run, delays: [Wait], wait: Int) -> Int {
  run.seconds + max(delays.get(run.source) else 0, wait)
}

pub spec fn gallons_dumped(runs: [Run], delays: [Wait], wait: Int) -> Int {
  runs.sum(run => times_round(seconds_with_waits(run, delays, wait)) * run.gallons)
}

pub spec fn time_dumping(runs: [Run], delays: [Wait], wait: Int) -> Int {
  runs.sum(run => times_round(seconds_with_waits(run, delays, wait)) * run.dumping)
}

pub spec fn can_dump(site: Site, runs: [Run], delays: [Wait], wait: Int) -> Bool {
  can_handle(site, gallons_dumped(runs, delays, wait), time_dumping(runs, delays, wait))
}

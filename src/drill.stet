// Estimates the waits for places and for water by driving the tankers round, first come first
// served.
//
// Averages alone would promise too much. Tankers wait whenever they arrive together, even at a
// site that's often empty, and a quick one can't get past a slow one where there's a single place.
// And one that a small creek holds back comes to the dump less often, and out of step.

import ./bracket { Bracket }
import ./property { Gallons, Site }
import ./queues { Run, Wait }
import ./scene { Scene }

// The drill's length, in stops for each tanker. The first ones aren't counted, since the tankers
// all leave the fire together and take a while to spread out.
const warm_up_stops = 20
const counted_stops = 80

// A tanker's average seconds of waiting on one round trip, rounded up.
pub data Waits { filling: Wait, dumping: Wait }

data Tally { stops: Int = 0, seconds: Int = 0 }

fn Tally.average(self) -> Wait {
  if @stops == 0 { 0 } else { @seconds.ceil_div(@stops) }
}

data Progress { is_full: Bool = false, filling: Tally = Tally {}, dumping: Tally = Tally {} }

// When a place is next free. At a site that stores no water, `gpm` is what its tanker would pump
// until then if it were alone.
data Place { free_at: Int = 0, gpm: Int = 0 }

type Places { site: Site, places: List<Place> }

fn Places.new(site: Site, tankers: Size) -> Places {
  Places { site, places: List.filled(min(site.places, tankers), Place {}) }
}

// Returns how long the tanker waits. Alone, it would hold its place for `seconds`. It keeps the
// place until the site has had the water for it.
fn Places.serve(
  edit self,
  arrival: Int,
  seconds: Int,
  gallons: Gallons,
  has_water_at: Int = 0,
) -> Int {
  first = @places.find_min_by(place => place.free_at) else panic("a site has a place")
  start = max(max(@places[first].free_at, arrival), has_water_at - seconds)

  // A tanker at the only place has nobody to share with.
  @places[first] = if @site.stores_water or @places.size == 1 {
    Place { free_at: start + seconds }
  } else {
    gpm = (60 * gallons).ceil_div(seconds - @site.handling)
    Place { free_at: @finish_sharing(start + @site.handling, gallons, gpm), gpm }
  }

  @places[first].free_at - seconds - arrival
}

// When a tanker that starts to pump has moved its load, with what those before it leave of
// `max_flow`. They've all started by then, so there's only more to spare as each one leaves.
fn Places.finish_sharing(self, start: Int, gallons: Gallons, gpm: Int) -> Int {
  // What's left is in sixtieths of a gallon, which is what 1 gpm moves in a second.
  var now = start, left = 60 * gallons
  loop {
    var spare: Int = @site.max_flow, next_leaves_at = Int.max_value()
    for place in @places {
      if place.free_at <= now { continue }
      spare -= place.gpm
      next_leaves_at = min(next_leaves_at, place.free_at)
    }

    if spare > 0 {
      rate = min(gpm, spare)
      done_at = now + left.ceil_div(rate)
      if done_at <= next_leaves_at { return done_at }
      left -= rate * (next_leaves_at - now)
    }

    now = next_leaves_at
  }
}

// The water at a source that tankers could pump faster than it can average. It starts with two of
// their largest loads, and gains `gpm`.
type Pool { gpm: Int, load: Gallons, drawn: Int = 0 }

// It's none if nobody uses the source, or if the pumping alone keeps it within its average.
fn pool_at(scene: Scene, runs: [Run], source: Size) -> Pool? {
  site = scene.property.sources[source]
  gpm = scene.most_from(source)
  if gpm == site.max_flow and not site.stores_water { return none }

  Pool { gpm, load: try runs.filter(run => run.source == source).map(run => run.gallons).max() }
}

// When it will have had this much more than has been drawn.
fn Pool.has_at(self, gallons: Gallons) -> Int {
  (60 * (@drawn + gallons - 2 * @load)).ceil_div(@gpm)
}

// Returns when it will have had these gallons.
fn Pool.draw(edit self, gallons: Gallons) -> Int {
  at = @has_at(gallons)
  @drawn += gallons
  at
}

// Returns the waits of each run. At a source that can't keep up, they leave some for `settle` to
// add.
pub fn average_waits(scene: Scene, runs: [Run]) -> List<Waits> {
  var dump = Places(scene.property.dump, runs.size)
  var sources = scene.property.sources.map(site => Places(site, runs.size))
  var pools = List.filled_by(sources.size, source => pool_at(scene, runs, source))
  var tankers = List.filled(runs.size, Progress {})
  var arrivals = Bracket(runs.map(run => run.out))
  for stop in 0..(warm_up_stops + counted_stops) * runs.size {
    next = arrivals.earliest()
    run = runs[next.index]
    edit tanker = tankers[next.index]
    wait = if tanker.is_full {
      dump.serve(next.at, run.dumping, run.gallons)
    } else {
      has_water_at = if edit pools[run.source] is some(pool) { pool.draw(run.gallons) } else { 0 }
      sources[run.source].serve(next.at, run.filling, run.gallons, has_water_at)
    }

    if stop >= warm_up_stops * runs.size {
      edit tally = if tanker.is_full { tanker.dumping } else { tanker.filling }
      tally.stops += 1
      tally.seconds += wait
    }

    dump_and_drive_out = run.dumping + run.out
    seconds = if tanker.is_full { dump_and_drive_out } else { run.seconds - dump_and_drive_out }
    arrivals.set(next.index, next.at + wait + seconds)
    tanker.is_full = not tanker.is_full
  }

  var waits = tankers.map(tanker => Waits {
    filling: tanker.filling.average(),
    dumping: tanker.dumping.average(),
  })

  for source, site in scene.property.sources {
    if pools[source] is some(pool) and pool.has_at(pool.load) > arrivals.earliest().at {
      drop_wait_for_water(edit waits, runs, source, site)
    }
  }

  waits
}

// A source that ends the drill with less than a load gives all that it can average. A rough wait
// could state less, so this leaves `settle` to find the exact one. Its tankers keep only what they
// lose to each other in a line for places.
fn drop_wait_for_water(edit waits: [Waits], runs: [Run], source: Size, site: Site) {
  visitors = List<Size>.filled_by(runs.size, i => i).filter(i => runs[i].source == source)
  least = visitors.map(i => waits[i].filling).min() else panic("a source with a pool is in use")
  for i in visitors {
    waits[i].filling = if visitors.size > site.places { waits[i].filling - least } else { 0 }
  }
}

pub fn slowed_by_waits(scene: Scene, runs: [Run]) -> List<Run> {
  waits = average_waits(scene, runs)
  List.filled_by(runs.size, i => Run {
    ..runs[i],
    seconds: runs[i].seconds + waits[i].filling + waits[i].dumping,
  })
}

// Estimates the waits for places and for water by driving the tankers round, first come first
// served.
//
// Averages alone would promise too much. Tankers wait whenever they arrive together, even at a
// site that's often empty, and a quick one can't get past a slow one where there's a single place.
// And one that a small creek holds back comes to the dump less often, and out of step.

import ./bracket { Bracket }
import ./property { Gallons, Site }
import ./queues { Run, Wait }
import ./scene { Scene }

// The drill's length, in stops for each tanker. The first ones aren't counted, since the tankers
// all leave the fire together and take a while to spread out.
const warm_up_stops = 20
const counted_stops = 80

// A tanker's average seconds of waiting on one round trip, rounded up.
pub data Waits { filling: Wait, dumping: Wait }

data Tally { stops: Int = 0, seconds: Int = 0 }

fn Tally.average(self) -> Wait {
  if @stops == 0 { 0 } else { @seconds.ceil_div(@stops) }
}

data Progress { is_full: Bool = false, filling: Tally = Tally {}, dumping: Tally = Tally {} }

// When a place is next free. At a site that stores no water, `gpm` is what its tanker would pump
// until then if it were alone.
data Place { free_at: Int = 0, gpm: Int = 0 }

// A site, and the tankers that are in its places.
type SiteInUse { site: Site, places: List<Place> }

fn SiteInUse.new(site: Site, tankers: Size) -> SiteInUse {
  SiteInUse { site, places: List.filled(min(site.places, tankers), Place {}) }
}

// Returns how long the tanker waits. Alone, it would hold its place for `seconds`. It keeps the
// place until the site has had the water for it.
fn SiteInUse.serve(
  edit self,
  arrival: Int,
  seconds: Int,
  gallons: Gallons,
  has_water_at: Int = 0,
) -> Int {
  first = @places.find_min_by(place => place.free_at) else panic("a site has a place")
  start = max(max(@places[first].free_at, arrival), has_water_at - seconds)

  // A tanker at the only place has nobody to share with.
  @places[first] = if @site.stores_water or @places.size == 1 {
    Place { free_at: start + seconds }
  } else {
    gpm = (60 * gallons).ceil_div(seconds - @site.handling)
    Place { free_at: @finish_sharing(start + @site.handling, gallons, gpm), gpm }
  }

  @places[first].free_at - seconds - arrival
}

// When a tanker that starts to pump has moved its load, with what those before it leave of
// `max_flow`. They've all started by then, so there's only more to spare as each one leaves.
fn SiteInUse.finish_sharing(self, start: Int, gallons: Gallons, gpm: Int) -> Int {
  // What's left is in sixtieths of a gallon, which is what 1 gpm moves in a second.
  var now = start, left = 60 * gallons
  loop {
    var spare: Int = @site.max_flow, next_leaves_at = Int.max_value()
    for place in @places {
      if place.free_at <= now { continue }
      spare -= place.gpm
      next_leaves_at = min(next_leaves_at, place.free_at)
    }

    if spare > 0 {
      rate = min(gpm, spare)
      done_at = now + left.ceil_div(rate)
      if done_at <= next_leaves_at { return done_at }
      left -= rate * (next_leaves_at - now)
    }

    now = next_leaves_at
  }
}

// Holds back the tankers of a source that they could pump faster than it can average, whether or
// not it stores water. It lets two of their largest loads go at once, and then `gpm`.
type Throttle { gpm: Int, load: Gallons, drawn: Int = 0 }

// It's none if nobody uses the source, or if the pumping alone keeps it within its average.
fn throttle_at(scene: Scene, runs: [Run], source: Size) -> Throttle? {
  site = scene.property.sources[source]
  gpm = scene.most_from(source)
  if gpm == site.max_flow and not site.stores_water { return none }

  Throttle { gpm, load: try runs.filter(run => run.source == source).map(run => run.gallons).max() }
}

// The second by which it allows this much more than has been drawn.
fn Throttle.allows_at(self, gallons: Gallons) -> Int {
  (60 * (@drawn + gallons - 2 * @load)).ceil_div(@gpm)
}

// Returns the second by which it allows these gallons.
fn Throttle.draw(edit self, gallons: Gallons) -> Int {
  at = @allows_at(gallons)
  @drawn += gallons
  at
}

// What was seen in a drill.
data Outcome {
  // By the run's position.
  tankers: List<Progress>,
  // By the source's position.
  throttles: List<Throttle?>,
  ends_at: Int,
}

fn drill(scene: Scene, runs: [Run]) -> Outcome {
  var dump = SiteInUse(scene.property.dump, runs.size)
  var sources = scene.property.sources.map(site => SiteInUse(site, runs.size))
  var throttles = List.filled_by(sources.size, source => throttle_at(scene, runs, source))
  var tankers = List.filled(runs.size, Progress {})
  var arrivals = Bracket(runs.map(run => run.out))
  for stop in 0..(warm_up_stops + counted_stops) * runs.size {
    next = arrivals.earliest()
    run = runs[next.index]
    edit tanker = tankers[next.index]
    wait = if tanker.is_full {
      dump.serve(next.at, run.dumping, run.gallons)
    } else {
      has_water_at = if edit throttles[run.source] is some(throttle) {
        throttle.draw(run.gallons)
      } else {
        0
      }

      sources[run.source].serve(next.at, run.filling, run.gallons, has_water_at)
    }

    if stop >= warm_up_stops * runs.size {
      edit tally = if tanker.is_full { tanker.dumping } else { tanker.filling }
      tally.stops += 1
      tally.seconds += wait
    }

    dump_and_drive_out = run.dumping + run.out
    seconds = if tanker.is_full { dump_and_drive_out } else { run.seconds - dump_and_drive_out }
    arrivals.set(next.index, next.at + wait + seconds)
    tanker.is_full = not tanker.is_full
  }

  Outcome { tankers, throttles, ends_at: arrivals.earliest().at }
}

// A source that ends the drill with less than a load to spare is giving all that it can average.
fn Outcome.is_drained(self, source: Size) -> Bool {
  @throttles[source] is some(throttle) and throttle.allows_at(throttle.load) > @ends_at
}

// What a tanker at a drained source loses to the others there, in a line for places. The shortest
// wait that any of them has is taken to be for water.
fn Outcome.wait_for_a_place(self, scene: Scene, runs: [Run], tanker: Size) -> Wait {
  source = runs[tanker].source
  if runs.count(run => run.source == source) <= scene.property.sources[source].places { return 0 }

  wait = @tankers[tanker].filling.average()
  var for_water = wait
  for other, run in runs {
    if run.source == source {
      for_water = min(for_water, @tankers[other].filling.average())
    }
  }

  wait - for_water
}

// Returns the waits of each run, apart from that for water at a drained source. `settle` finds that
// one exactly, where the drill's rough figure could state less flow than the source gives.
pub fn average_waits(scene: Scene, runs: [Run]) -> List<Waits> {
  outcome = drill(scene, runs)
  List.filled_by(runs.size, i => Waits {
    filling: if outcome.is_drained(runs[i].source) {
      outcome.wait_for_a_place(scene, runs, i)
    } else {
      outcome.tankers[i].filling.average()
    },
    dumping: outcome.tankers[i].dumping.average(),
  })
}

pub fn slowed_by_waits(scene: Scene, runs: [Run]) -> List<Run> {
  waits = average_waits(scene, runs)
  List.filled_by(runs.size, i => Run {
    ..runs[i],
    seconds: runs[i].seconds + waits[i].filling + waits[i].dumping,
  })
}

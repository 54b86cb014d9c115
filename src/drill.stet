// Estimates the waits for places by driving the tankers round, first come first served.
//
// Averages alone would promise too much. Tankers wait whenever they arrive together, even at a
// site that's often empty, and a quick one can't get past a slow one where there's a single place.

import ./bracket { Bracket }
import ./property { Property, Site }
import ./queues { Run, Wait }

// The drill's length, in stops for each tanker. The first ones aren't counted, since the tankers
// all leave the fire together and take a while to spread out.
const warm_up_stops = 20
const counted_stops = 80

// A tanker's average seconds in line on one round trip, rounded up.
pub data Waits { filling: Wait, dumping: Wait }

data Tally { stops: Int = 0, seconds: Int = 0 }

fn Tally.average(self) -> Wait {
  if @stops == 0 { 0 } else { @seconds.ceil_div(@stops) }
}

data Progress { is_full: Bool = false, filling: Tally = Tally {}, dumping: Tally = Tally {} }

// When each of a site's places is next free.
type Places { free_at: List<Int> }

fn Places.new(site: Site, tankers: Size) -> Places {
  Places { free_at: List.filled(min(site.places, tankers), 0) }
}

// Returns how long the tanker waits.
fn Places.serve(edit self, arrival: Int, seconds: Int) -> Int {
  edit free_at = @free_at.min_by(at => at) else panic("a site has a place")
  start = max(free_at, arrival)
  free_at = start + seconds
  start - arrival
}

// Returns the waits of each run.
pub fn average_waits(property: Property, runs: [Run]) -> List<Waits> {
  var dump = Places(property.dump, runs.size)
  var sources = property.sources.map(site => Places(site, runs.size))
  var tankers = List.filled(runs.size, Progress {})
  var arrivals = Bracket(runs.map(run => run.out))
  for stop in 0..(warm_up_stops + counted_stops) * runs.size {
    next = arrivals.earliest()
    run = runs[next.index]
    edit tanker = tankers[next.index]
    wait = if tanker.is_full {
      dump.serve(next.at, run.dumping)
    } else {
      sources[run.source].serve(next.at, run.filling)
    }

    if stop >= warm_up_stops * runs.size {
      edit tally = if tanker.is_full { tanker.dumping } else { tanker.filling }
      tally.stops += 1
      tally.seconds += wait
    }

    dump_and_drive_out = run.dumping + run.out
    seconds = if tanker.is_full { dump_and_drive_out } else { run.seconds - dump_and_drive_out }
    arrivals.set(next.index, next.at + wait + seconds)
    tanker.is_full = not tanker.is_full
  }

  tankers.map(tanker => Waits {
    filling: tanker.filling.average(),
    dumping: tanker.dumping.average(),
  })
}

pub fn slowed_by_waits(property: Property, runs: [Run]) -> List<Run> {
  waits = average_waits(property, runs)
  List.filled_by(runs.size, i => Run {
    ..runs[i],
    seconds: runs[i].seconds + waits[i].filling + waits[i].dumping,
  })
}

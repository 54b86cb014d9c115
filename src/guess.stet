// Guesses an assignment's flow from averages, which is some hundreds of times quicker than a drill.
// The guess is usually a little high. It only picks what's worth drilling, and is never stated.

import ./scene { Scene }
import ./search { Assignment }

// What one source's tankers would do if none of them waited.
data Demand {
  // For one round trip of each.
  gallons: F64 = 0.0,
  filling_seconds: F64 = 0.0,
  longest_trip: F64 = 0.0,
  // On average.
  gpm: F64 = 0.0,
  filling_places: F64 = 0.0,
  dumping_places: F64 = 0.0,
}

pub fn guessed_flow(scene: Scene, assignment: Assignment) -> Int {
  property = scene.property
  var demands = List.filled(property.sources.size, Demand {})
  for choice in assignment {
    run = choice else continue
    edit demand = demands[run.source]
    trips_a_second = 1.0 / F64(run.seconds)
    demand.gallons += F64(run.gallons)
    demand.filling_seconds += F64(run.filling)
    demand.longest_trip = max(demand.longest_trip, F64(run.seconds))
    demand.gpm += 60.0 * F64(run.gallons) * trips_a_second
    demand.filling_places += F64(run.filling) * trips_a_second
    demand.dumping_places += F64(run.dumping) * trips_a_second
  }

  var flow = 0.0, dumping_places = 0.0
  for source, demand in demands {
    if demand.gallons == 0.0 { continue }
    site = property.sources[source]

    // At a single place, they all go round at the pace of the slowest.
    by_places = if site.places == 1 {
      60.0 * demand.gallons / max(demand.longest_trip, demand.filling_seconds)
    } else {
      demand.gpm / max(1.0, demand.filling_places / F64(site.places))
    }

    gpm = min(by_places, F64(scene.most_from(source)))
    flow += gpm
    dumping_places += demand.dumping_places * gpm / demand.gpm
  }

  flow /= max(1.0, dumping_places / F64(property.dump.places))
  min(flow, F64(property.dump.max_flow)).to_int() else panic("it's from 0 to the dump's max_flow")
}

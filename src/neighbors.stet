// Finds the neighboring company's tanker that would add the most flow.

import ./planning { Draft, Planned, best_shuttle, shuttles_with_newcomer }
import ./property { Tanker }
import ./rules
import ./scene { Scene }
import ./schedule { Shuttle }
import ./survey { Survey }

pub data Help {
  // The tanker's position in the caller's list of neighbors.
  neighbor: Size,
  // The gallons a minute that it adds.
  gain: Int,
  // The whole shuttle once it has joined, in which the company's tankers may change sources. The
  // neighbor is numbered as if it came at the end of the company's list.
  shuttle: Shuttle,
}

// Returns the first of the most useful, or none if no neighbor would add more than rounding could.
pub fn most_useful(scene: Scene, tankers: [Tanker], neighbors: [Tanker], alone: Planned) -> Help? {
  claim if result is some(help) {
    rules.is_true_help(scene.property, tankers, neighbors, alone.shuttle, help)
  }

  claim every neighbor, tanker in neighbors {
    found = shuttles_with(scene, tankers, tanker, alone.draft)
    are_no_better(found, neighbor, alone.shuttle, result)
  }

  // One of those is the plan that a caller could have asked for directly.
  claim every neighbor, tanker in neighbors {
    direct = planned_directly(scene, tankers, tanker)
    if rules.is_working(direct, tankers.size) {
      rules.is_no_better(neighbor, direct.flow, alone.shuttle, result)
    }
  }

  shuttles = neighbors.map(tanker => shuttles_with(scene, tankers, tanker, alone.draft))
  best_help(shuttles, alone.shuttle)
}

// Chooses among the shuttles that were found with each neighbor.
fn best_help(found: [List<Shuttle>], alone: Shuttle) -> Help? {
  claim if result is some(help) { is_among(found, alone, help) }
  claim every neighbor, shuttles in found { are_no_better(shuttles, neighbor, alone, result) }

  var best: Help? = none
  for neighbor, shuttles in found {
    invariant if best is some(help) { help.neighbor < neighbor and is_among(found, alone, help) }

    for shuttle in shuttles {
      gain = shuttle.flow - alone.flow
      if gain > (best?.gain else alone.rounding_margin()) {
        best = Help { neighbor, gain, shuttle }
      }
    }
  }

  best
}

// Every shuttle that's found in which this neighbor works. If it stays out, any gain is just the
// search's luck. `alone` is the company's plan without it.
fn shuttles_with(scene: Scene, tankers: [Tanker], neighbor: Tanker, alone: Draft) -> List<Shuttle> {
  claim if planned_directly(scene, tankers, neighbor) returns direct {
    if rules.is_working(direct, tankers.size) { result.has(direct) }
  }

  claim every shuttle in result {
    rules.is_sound(scene.property, tankers + [neighbor], shuttle)
      and rules.are_true_reasons(scene.property, tankers + [neighbor], shuttle.idle)
      and rules.is_working(shuttle, tankers.size)
  }

  shuttles = shuttles_with_newcomer(Survey(scene, tankers + [neighbor]), alone)
  shuttles.filter(shuttle => shuttle.trips.any(trip => trip.tanker == tankers.size))
}

// What a caller gets by listing the neighbor as the company's last tanker. Only claims call this.
pub fn planned_directly(scene: Scene, tankers: [Tanker], neighbor: Tanker) -> Shuttle {
  best_shuttle(scene, tankers + [neighbor])
}

spec fn are_no_better(shuttles: [Shuttle], neighbor: Int, alone: Shuttle, help: Help?) -> Bool {
  every shuttle in shuttles { rules.is_no_better(neighbor, shuttle.flow, alone, help) }
}

spec fn is_among(found: [List<Shuttle>], alone: Shuttle, help: Help) -> Bool {
  shuttles = found.get(help.neighbor) else return false
  shuttles.has(help.shuttle)
    and help.shuttle.flow == alone.flow + help.gain
    and rules.beats_rounding(alone, help.gain)
}

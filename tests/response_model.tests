// A slow model of a response, which plans every stage of every group separately.

import ./fires { Fire }
import ./model { drive_seconds }
import /src/arrivals { Responder }
import /src/planning { best_shuttle }
import /src/property { Tanker }
import /src/schedule { Shuttle }
import /src/stages { Stage }
import /src/trips { Trip }

pub fn arrives_at(fire: Fire, responder: Responder) -> Int? {
  weight = F64(responder.tanker.empty_weight) + F64(responder.tanker.capacity) * 835.0 / 100.0
  driving = try drive_seconds(fire.property.roads, [responder.station], 0, weight)
  responder.turnout + (driving.to_int() else panic("it's a time"))
}

fn numbers_there(fire: Fire, called: [Size], at: Int) -> List<Size> {
  everyone = fire.ours + fire.neighbors
  var numbers = List<Size>.filled_by(fire.ours.size, i => i)
  for neighbor in called.sorted() { numbers.push(fire.ours.size + neighbor) }
  numbers.filter(i => arrives_at(fire, everyone[i]) is some(second) and second <= at)
}

pub fn tankers_there(fire: Fire, called: [Size], at: Int) -> List<Tanker> {
  everyone = fire.ours + fire.neighbors
  numbers_there(fire, called, at).map(i => everyone[i].tanker)
}

// The most that the dump and the sources in use allow.
fn flow_allowed(fire: Fire, trips: [Trip]) -> Int {
  var total = 0
  for source in Set.of(trips.map(trip => trip.source)) {
    var limits: List<Int> = [fire.property.sources[source].max_flow]
    if fire.gallons.get(source) is some(some(gallons)) { limits.push(gallons * 60 / fire.seconds) }

    total += (limits.min() else panic("it has a max_flow"))
  }

  min(total, fire.property.dump.max_flow)
}

fn model_meets(fire: Fire, shuttle: Shuttle) -> Bool {
  need = fire.need
  if shuttle.flow >= need { return true }
  shortest = shuttle.trips.map(trip => trip.seconds).min() else return false
  need - shuttle.flow <= 1 + shuttle.flow / shortest and need <= flow_allowed(fire, shuttle.trips)
}

// Each shuttle's tankers are numbered among those that it was planned for.
pub fn model_stages(fire: Fire, called: [Size]) -> List<Stage> {
  coming = fire.ours + called.map(neighbor => fire.neighbors[neighbor])
  var stages = List<Stage>()
  for at in Set.of(coming.filter_map(responder => arrives_at(fire, responder))).keys().sorted() {
    var shuttle = best_shuttle(fire.scene(), tankers_there(fire, called, at))
    if shuttle.flow < last_flow(stages) { shuttle = stages[stages.size - 1].shuttle }
    stages.push(Stage { at, shuttle })
  }

  stages
}

pub fn last_flow(stages: [Stage]) -> Int { stages.last()?.shuttle.flow else 0 }

pub fn met_at(fire: Fire, stages: [Stage]) -> Int? {
  stages.first_where(stage => model_meets(fire, stage.shuttle))?.at
}

pub fn reached_at(fire: Fire, stages: [Stage], goal: Int) -> Int {
  if goal == fire.need { return met_at(fire, stages) else Int.max_value() }
  stages.first_where(stage => stage.shuttle.flow >= goal)?.at else Int.max_value()
}

// The goal and the group. A higher code has the earliest neighbor that a lower one lacks.
pub fn model_call(fire: Fire) -> (Int, List<Size>) {
  count = fire.neighbors.size
  groups = List.filled_by(1 << count, code => {
    List<Size>.filled_by(count, i => i).filter(i => ((code >> (count - 1 - i)) & 1) == 1)
  })

  stages = groups.map(group => model_stages(fire, group))
  most = stages.map(last_flow).max() else panic("calling nobody is a group")
  is_met = stages.any(of_group => met_at(fire, of_group) is not none)
  goal = if is_met { fire.need } else { most - 2 * most / 100 }
  times = stages.map(of_group => reached_at(fire, of_group, goal))
  if times[0] < Int.max_value() { return (goal, []) }

  if goal == 0 {
    comers = groups[groups.size - 1].filter_map(i => (try arrives_at(fire, fire.neighbors[i]), i))
    return (goal, if comers.min() is some((_, first)) { [first] } else { [] })
  }

  best = List.filled_by(groups.size, code => code).min_by(code => {
    (times[code], groups[code].size, -last_flow(stages[code]), -code)
  })

  (goal, groups[best else panic("there are groups")])
}

pub fn gallons_drawn(fire: Fire, trips: [Trip]) -> F64 {
  trips.sum(trip => F64(trip.gallons) * F64(fire.seconds) / F64(trip.seconds))
}

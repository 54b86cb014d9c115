import ./reserves { Reserves }
import ./samples { advance_shuttle, arriving, small_farm }
import ./schedule { Idle }
import /tests/drawn { drawn_case }

fn outline(stage: Stage) -> (Int, Int, List<Size>) {
  (stage.at, stage.shuttle.flow, stage.shuttle.trips.map(trip => trip.tanker))
}

test "there's a stage for each second of arrivals, and tankers keep their places in the lists" {
  neighbors = [arriving(10), arriving(300), arriving(30)]
  muster = Muster(Scene.never_dry(small_farm()), [arriving(300), arriving(60)], neighbors)
  expect muster.stages([1, 2]).map(outline)
    == [(30, 200, [4]), (60, 400, [1, 4]), (300, 800, [0, 1, 3, 4])]
}

test "a tanker that can't get there is in no stage, and one that can't get to water stays out" {
  var property = small_farm()
  property.roads[0].bridge_limit = 40_000
  cut_off = Responder { ..arriving(0), station: 9 }
  muster = Muster(Scene.never_dry(property), [cut_off, arriving(60, capacity: 3000)], [cut_off])
  expect muster.unable() == [0, 2]
  idle = Idle { tanker: 1, reason: :no_route }
  expect muster.stages([0])
    == [Stage { at: 60, shuttle: Shuttle { flow: 0, trips: [], idle: [idle] } }]
}

test "each stage has a bottleneck of its own" {
  reserves = Reserves { gallons: [36_000], seconds: 7200 }
  muster = Muster(Scene { property: small_farm(), reserves }, [arriving(60)], [arriving(300)])
  expect muster.stages([0]).map(stage => muster.bottleneck_of([0], stage))
    == [:tankers, :source_gallons(0)]
}

test "where a fresh plan would have less flow, the trips of the stage before go on" {
  set_time_limit(120s)
  var kept = 0
  for seed in 0..20 {
    case = drawn_case(seed, 9, 3)
    ours = List.filled_by(9, i => Responder { tanker: case.tankers[i], station: 0, turnout: i })
    stages = Muster(Scene.never_dry(case.property), ours, []).stages([])
    for i in 1..9 {
      (before, shuttle) = (stages[i - 1].shuttle, stages[i].shuttle)
      fresh = advance_shuttle(case.property, case.tankers[..i + 1])
      if fresh.flow >= before.flow {
        expect shuttle == fresh
      } else {
        expect shuttle.flow == before.flow and shuttle.trips == before.trips
        expect shuttle.idle.map(idle => idle.tanker) == before.idle.map(idle => idle.tanker) + [i]
        kept += 1
      }
    }
  }

  expect kept > 0
}

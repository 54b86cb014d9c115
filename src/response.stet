// Puts together the answer for one fire.

import ./arrivals { Arrival }
import ./bottleneck { Bottleneck }
import ./calls { whom_to_call }
import ./property { Gpm, PositiveSeconds }
import ./rules
import ./stages { Muster, Stage }
import ./trials { Call }

// The flow that a fire needs, and for how long from the first tanker's arrival.
pub data Need { flow: Gpm, seconds: PositiveSeconds }

pub type Verdict =
  // The second at which the need is first met. Rounding may state that stage a little below it.
  | met_at(Int)
  // The gallons a minute by which the last stage falls short.
  | short_by(Int)

// Times are in seconds from the call. Except in `called`, a tanker's number is its position in the
// company's list, or for a neighbor, the size of that list plus its position in its own.
pub data Response {
  verdict: Verdict,
  // What limits the stage that first meets the need. If none does, it's a bridge that costs all the
  // listed tankers enough flow, or else what limits the last stage.
  bottleneck: Bottleneck,
  // The flow that neighbors are chosen for. It's the need, or else 98% of the most that was found.
  goal: Int,
  // The neighbors to call, by their positions in the list of neighbors, in order of arrival.
  called: List<Size>,
  // The tankers that have no way to the fire.
  unable: List<Size>,
  // Every tanker's way in, called or not, by its number. It's none for one that's unable.
  arrivals: List<Arrival?>,
  // The earliest comes first.
  stages: List<Stage>,
}

pub fn response_of(muster: Muster, need: Gpm) -> Response {
  // This carries the claims of `whom_to_call` over to the response.
  claim if whom_to_call(muster, need) returns call {
    result.goal == call.goal.flow()
      and is_permutation(result.called, call.group)
      and result.stages == muster.stages(call.group)
  }

  claim result.arrivals == muster.arrivals
  claim every tanker: Size {
    result.unable.has(tanker) == (result.arrivals.get(tanker) is some(none))
  }

  claim every stage in result.stages { muster.is_true_stage(result.called, stage) }
  claim rules.has_each_stage(muster.ours, result.called, muster.arrivals, result.stages)
  claim if muster.can_anyone_come() { result.stages.size > 0 }
  claim rules.never_loses_flow(result.stages)
  claim rules.is_true_verdict(
    muster.survey.scene.property, muster.survey.scene.reserves, need, result.stages, result.verdict,
  )
  claim rules.is_on_property(muster.survey.scene.property, result.bottleneck),
    rules.is_in_reserves(muster.survey.scene.reserves, result.bottleneck)

  Call { goal, group } = whom_to_call(muster, need)
  stages = muster.stages(group)
  meeting: read Stage? =
    stages.first_where(stage => muster.supply_of(stage.shuttle).reaches(:need(need)))
  last_flow = stages.last()?.shuttle.flow else 0
  Response {
    verdict: if meeting is some(stage) { :met_at(stage.at) } else { :short_by(need - last_flow) },
    bottleneck: if meeting is some(stage) {
      muster.bottleneck_of(group, stage)
    } else {
      muster.cause_of_shortfall(group, stages.last())
    },
    goal: goal.flow(),
    called: group.sorted_by(neighbor => muster.neighbor_arrives_at(neighbor)),
    unable: muster.unable(),
    arrivals: muster.arrivals,
    stages,
  }
}

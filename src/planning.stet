// Plans some tankers from start to finish. It lines them up, searches for an assignment, schedules
// that, and numbers the shuttle as the tankers were listed.

import ./lineup { Lineup }
import ./property { Tanker }
import ./renumbering { water_still_lasts }
import ./rules
import ./scene { Scene }
import ./schedule { Shuttle, schedule }
import ./search { Assignment, best_assignment, best_by_both }
import ./survey { Survey }

// A plan whose parts are all in the order of a lineup, so it's the same however the tankers were
// listed.
pub type Draft {
  pub readonly survey: Survey,
  pub readonly assignment: Assignment,
  pub readonly shuttle: Shuttle,
}

pub data Planned {
  // It's numbered as the tankers were listed.
  shuttle: Shuttle,
  // Any search for more flow starts from this.
  draft: Draft,
}

pub fn plan_for(listed: Survey) -> Planned {
  claim is_sound_for(listed, result.shuttle)
  claim rules.water_lasts(listed.scene.property, listed.scene.reserves, result.shuttle.trips)

  (lineup, survey) = line_up(listed)
  planned_as(lineup, survey, best_assignment(survey.scene, survey.fleet))
}

// The shuttle that's planned for these tankers, when they're all the company's own.
pub fn best_shuttle(scene: Scene, tankers: [Tanker]) -> Shuttle {
  plan_for(Survey(scene, tankers)).shuttle
}

// Plans afresh, and also starting from a draft for all but the last of these tankers. The better
// shuttle comes first.
pub fn shuttles_with_newcomer(listed: Survey, without: Draft) -> List<Shuttle> {
  claim every shuttle in result { is_sound_for(listed, shuttle) }
  claim if plan_for(listed) returns fresh { result.has(fresh.shuttle) }

  (lineup, survey) = line_up(listed)
  newcomer = without.survey.tankers.size
  var known = copy without.assignment
  known.insert(lineup.positions.find(newcomer) else panic("the newcomer is lined up"), none)
  assignments = best_by_both(survey.scene, survey.fleet, known)
  assignments.map(assignment => planned_as(lineup, copy survey, assignment).shuttle)
}

fn line_up(listed: Survey) -> (Lineup, Survey) {
  lineup = Lineup(listed.tankers)
  survey = listed.pick(lineup.positions)
  (lineup, survey)
}

fn planned_as(lineup: Lineup, take survey: Survey, take assignment: Assignment) -> Planned {
  from survey
  spec scene = (old survey).scene

  claim rules.water_lasts(scene.property, scene.reserves, result.shuttle.trips)

  lined_up = schedule(survey, assignment)
  shuttle = lineup.as_listed(lined_up)
  proof water_still_lasts(scene.property, scene.reserves, lineup, lined_up.trips, shuttle.trips)
  Planned { shuttle, draft: Draft { survey, assignment, shuttle: lined_up } }
}

pub spec fn is_sound_for(listed: Survey, shuttle: Shuttle) -> Bool {
  rules.is_sound(listed.scene.property, listed.tankers, shuttle)
    and rules.are_true_reasons(listed.scene.property, listed.tankers, shuttle.idle)
}

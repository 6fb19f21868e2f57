// Things about a map that its designer may not have meant.
import ./corridors { RoomId, Step }
import ./forecast { Forecast, Objective }
import ./race { Team }
import ./routes { spread_from }

pub type Problem =
  | starts_in_sight
  | out_of_reach(Team)
  | attackers_first
  | one_approach
  | defenders_exposed
  | pit
  | unused

pub data Warning { room: RoomId, problem: Problem }

// There are none until both teams are placed, since a map that's just been begun would be all
// warnings.
pub fn warnings_for(rooms: [RoomId], outlook: Forecast) -> List<Warning> {
  layout = outlook.layout
  (some(attackers), some(defenders)) = (layout.attackers, layout.defenders) else return []
  var found = List<Warning>()
  if layout.sightlines.any((_, line) => not line.is_blocked and line.joins(attackers, defenders)) {
    found.push(Warning { room: attackers, problem: :starts_in_sight })
  }

  found += outlook.objectives.flat_map(it => problems_of(outlook, it)
    .map(problem => Warning { room: it.room, problem }))
  with_way_out = rooms_that_lead_to(layout.objectives + [attackers, defenders], outlook.race.steps)
  for room in rooms {
    if outlook.race.first_arrival(room) is none {
      found.push(Warning { room, problem: :unused })
    } else if not with_way_out.has(room) {
      found.push(Warning { room, problem: :pit })
    }
  }

  found
}

fn problems_of(outlook: Forecast, objective: Objective) -> List<Problem> {
  var problems: List<Problem> = match outlook.race.head_start(objective.room) {
    :only(team) => [:out_of_reach(team.other())]
    :ahead(:attackers, _) => [:attackers_first]
    else => []
  }

  if objective.attackers.approaches.routes.size == 1 { problems.push(:one_approach) }
  if objective.defenders.cover is some(:uncovered(_)) { problems.push(:defenders_exposed) }

  problems
}

fn rooms_that_lead_to(goals: [RoomId], steps: [Step]) -> Set<RoomId> {
  backward = steps.map(step => Step { ..step, from: step.to, to: step.from })
  Set.of(goals.flat_map(goal => spread_from(backward, goal).routes.keys()))
}

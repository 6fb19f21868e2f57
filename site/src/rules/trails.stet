// The routes behind each figure in the report, for the board to trace.
import ./corridors { Hundredths, RoomId, Step }
import ./cover { Exposure }
import ./forecast { Forecast }
import ./meetings { Meeting, is_reverse }
import ./race { Race, Team }
import ./round_trips
import ./routes { Route }
import ./sightlines { SightlineId }

pub type Topic =
  | fastest(team: Team, objective: RoomId)
  | approaches(team: Team, objective: RoomId)
  | cover(team: Team, objective: RoomId)
  | round_trip(team: Team, objective: RoomId)
  | rotation(from: RoomId, to: RoomId)
  | chokepoint(RoomId)
  | meeting(index: Int)
  | sighting(SightlineId)

// A trail to a meeting may end partway along its last step.
pub data Trail { team: Team, steps: List<Step>, time: Hundredths, last_share: F64 = 1.0 }

// There are none if an edit has taken the topic away.
pub fn behind(outlook: Forecast, topic: Topic) -> List<Trail> {
  match topic {
    :fastest(team, objective) => {
      if not outlook.layout.objectives.has(objective) { return [] }
      along(team, outlook.race.route_to(team, objective))
    }
    :approaches(team, objective) => {
      found = (outlook.access(team, objective) else return []).approaches
      found.routes.flat_map(route => along(team, route))
    }
    :cover(team, objective) => along(team, (outlook.cover(team, objective) else return []).route())
    :round_trip(team, objective) => {
      trip = round_trips.to(outlook, team, objective) else return []
      along(team, trip.out) + along(team, trip.home.route())
    }
    :rotation(from, to) => {
      rotation = outlook.rotations.first_where(it => it.from == from and it.to == to) else return []
      along(:defenders, rotation.route)
    }
    :chokepoint(room) => {
      all = outlook.chokepoints()
      cuts = all.get(room) else return []
      cuts.flat_map(cut => along(cut.team, outlook.race.route_to(cut.team, cut.objective)))
    }
    :meeting(index) => to_meeting(outlook.race, outlook.meetings.get(index) else return [])
    :sighting(id) => {
      sighting = outlook.sightings.first_where(it => it.sightline == id) else return []
      Team.all.flat_map(team => along(team, outlook.race.route_to(team, sighting.post(team).room)))
    }
  }
}

pub fn gates(outlook: Forecast, topic: Topic) -> List<Step> {
  :approaches(team, objective) = topic else return []
  (outlook.access(team, objective) else return []).approaches.gates
}

pub fn exposure(outlook: Forecast, topic: Topic) -> Exposure? {
  :cover(team, objective) = topic else return none
  (try outlook.cover(team, objective)).exposure()
}

fn along(team: Team, route: read Route?) -> List<Trail> {
  found = route else return []
  if found.steps.is_empty() { [] } else { [Trail { team, steps: found.steps, time: found.time }] }
}

fn to_meeting(both: Race, meeting: Meeting) -> List<Trail> {
  match meeting.place {
    :room(room) => Team.all.flat_map(team => along(team, both.route_to(team, room)))
    :head_on(step, share) => {
      back = both.steps.first_where(it => is_reverse(it, step)) else panic("they meet head on")
      covered = F64(share.part) / F64(share.whole)
      [
        ending_with(both, :attackers, step, covered, meeting.time),
        ending_with(both, :defenders, back, 1.0 - covered, meeting.time),
      ]
    }
    :landing(step, team) => {
      holder = team.other()
      along(holder, both.route_to(holder, step.to))
        + [ending_with(both, team, step, 1.0, meeting.time)]
    }
  }
}

fn ending_with(both: Race, team: Team, step: Step, last_share: F64, time: Hundredths) -> Trail {
  before = both.route_to(team, step.from) else panic("the team gets to this meeting")
  Trail { team, steps: before.steps + [step], time, last_share }
}

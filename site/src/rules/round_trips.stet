// Each team's run out to an objective, and home again. It only reads the forecast, so it can change
// no other figure.
import ./corridors { Corridor, CorridorId, Hundredths, RoomId, Step }
import ./forecast { Forecast, Objective }
import ./race { Team }
import ./routes { Route }

// A team comes home the way it came, unless that would climb a drop.
pub type WayHome = same_way(Route) | other_way(Route) | no_way

pub data RoundTrip { team: Team, objective: RoomId, out: Route, home: WayHome }

pub fn WayHome.route(self) -> read Route? {
  match self {
    :same_way(route) | :other_way(route) => route
    :no_way => none
  }
}

// It's none if there's no way home.
pub fn RoundTrip.time(self) -> Hundredths? { @out.time + (try @home.route()).time }

pub fn all(outlook: Forecast) -> List<RoundTrip> {
  outlook.objectives.flat_map(
    objective => Team.all.filter_map(team => to(outlook, team, objective))
  )
}

// It's none if the team can't get to the objective, or starts there.
pub fn to(outlook: Forecast, team: Team, objective: Objective) -> RoundTrip? {
  start = try if team == :attackers { outlook.layout.attackers } else { outlook.layout.defenders }
  if start == objective.room { return none }
  out = try objective.access(team).route
  RoundTrip {
    team,
    objective: objective.room,
    out,
    home: way_home(outlook, out, start, objective.room),
  }
}

fn way_home(outlook: Forecast, out: Route, start: RoomId, end: RoomId) -> WayHome {
  if retraced(outlook.layout.corridors, out.steps) is some(back) { return :same_way(back) }
  :other_way(routes.fastest(outlook.race.steps, end, start) else return :no_way)
}

// It's none if the path goes down a drop.
fn retraced(by_id: Map<CorridorId, Corridor>, path: [Step]) -> Route? {
  var back = Route { steps: [], time: 0 }
  for step in reverse path {
    used = by_id.get(step.corridor) else panic("a route keeps to the map's corridors")
    time = if step.from == used.from { try used.time_back() } else { used.time }
    back.steps.push(Step {
      corridor: step.corridor,
      from: step.to,
      to: step.from,
      time: time.units,
    })

    back.time += time.units
  }

  back
}

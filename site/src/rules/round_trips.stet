// Each team's run out to an objective, and home again. It only reads the forecast, so it can change
// no other figure.
import ./corridors { Corridor, CorridorId, Hundredths, RoomId, Step }
import ./forecast { Forecast }
import ./race { Team }
import ./routes { Route, is_best, is_reachable, is_route, leads }
import ./ties

// A team comes home the way it came, unless that would climb a drop.
pub type WayHome = same_way(Route) | other_way(Route) | no_way

pub data RoundTrip { team: Team, objective: RoomId, out: Route, home: WayHome }

pub fn WayHome.route(self) -> read Route? {
  match self {
    :same_way(route) | :other_way(route) => route
    :no_way => none
  }
}

// It's none if there's no way home.
pub fn RoundTrip.time(self) -> Hundredths? { @out.time + (try @home.route()).time }

pub spec fn has_a_drop(by_id: Map<CorridorId, Corridor>, path: [Step]) -> Bool {
  any step in path {
    by_id.get(step.corridor) is some(used) and used.kind == :drop
  }
}

// `back` takes the very corridors of `path`, from the last to the first, each the other way.
pub spec fn retraces(back: [Step], path: [Step]) -> Bool {
  back.size == path.size and every at, step in back {
    there = path[path.size - 1 - at]
    step.corridor == there.corridor and step.from == there.to and step.to == there.from
  }
}

pub spec fn is_way_home(
  outlook: Forecast,
  home: WayHome,
  out: Route,
  start: RoomId,
  end: RoomId,
) -> Bool {
  steps = outlook.race.steps
  has_dropped = has_a_drop(outlook.layout.corridors, out.steps)
  match home {
    :same_way(back) =>
      not has_dropped and retraces(back.steps, out.steps) and is_route(steps, back, end, start)
    :other_way(back) => has_dropped and is_best(steps, back, end, start)
    :no_way => has_dropped and not is_reachable(steps, end, start)
  }
}

pub fn all(outlook: Forecast) -> List<RoundTrip> {
  claim every trip in result { to(outlook, trip.team, trip.objective) == trip }
  claim every room in outlook.layout.objectives {
    every team: Team {
      if to(outlook, team, room) is some(trip) { result.has(trip) }
    }
  }

  var trips = List<RoundTrip>()
  for room in outlook.layout.objectives {
    if to(outlook, :attackers, room) is some(trip) { trips.push(trip) }
    if to(outlook, :defenders, room) is some(trip) { trips.push(trip) }
  }

  trips
}

// It's none if the room isn't an objective, or the team can't get there, or starts there.
pub fn to(outlook: Forecast, team: Team, room: RoomId) -> RoundTrip? {
  claim (result is not none)
    == (outlook.layout.objectives.has(room)
      and outlook.layout.start(team) is some(from)
      and from != room
      and is_reachable(outlook.race.steps, from, room))
  claim if result is some(trip) {
    trip.team == team
      and trip.objective == room
      and outlook.layout.start(team) is some(from)
      and is_best(outlook.race.steps, trip.out, from, room)
      and outlook.race.route_to(team, room) == trip.out
      and is_way_home(outlook, trip.home, trip.out, from, room)
  }

  start = try outlook.layout.start(team)
  if start == room or not outlook.layout.objectives.has(room) { return none }
  out = try outlook.race.route_to(team, room)
  RoundTrip { team, objective: room, out, home: way_home(outlook, out, start, room) }
}

fn way_home(outlook: Forecast, out: Route, start: RoomId, end: RoomId) -> WayHome {
  proved require leads(outlook.race.steps, out.steps, start, end)
  claim is_way_home(outlook, result, out, start, end)

  if retraced(outlook, out.steps, start, end) is some(back) { return :same_way(back) }
  :other_way(routes.fastest(outlook.race.steps, end, start) else return :no_way)
}

// It's none if the path goes down a drop.
fn retraced(outlook: Forecast, path: [Step], start: RoomId, end: RoomId) -> Route? {
  proved require leads(outlook.race.steps, path, start, end)
  claim (result is none) == has_a_drop(outlook.layout.corridors, path)
  claim if result is some(found) {
    retraces(found.steps, path) and is_route(outlook.race.steps, found, end, start)
  }

  var back = Route { steps: [], time: 0 }
  for step in reverse path {
    spec left = path.size - back.steps.size
    spec here = back.steps.last()?.to else end

    invariant leads(outlook.race.steps, path[..left], start, here)
    invariant is_route(outlook.race.steps, back, end, here)
    invariant retraces(back.steps, path[left..])
    invariant not has_a_drop(outlook.layout.corridors, path[left..])

    time = try ties.time_back(outlook.layout.corridors, step)
    back.steps.push(Step { corridor: step.corridor, from: step.to, to: step.from, time })
    back.time += time
  }

  back
}

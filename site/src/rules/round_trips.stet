// Each team's run out to an objective, and home again. It only reads the forecast, so it can change
// no other figure.
import ./corridors { Hundredths, RoomId }
import ./forecast { Forecast }
import ./race { Team }
import ./retracing { has_a_drop, retraces, time_home }
import ./routes { Route, is_best, is_reachable, is_route, leads }

// A team comes home the way it came, unless that would climb a drop.
pub type WayHome = same_way(Route) | other_way(Route) | no_way

pub data RoundTrip { team: Team, objective: RoomId, out: Route, home: WayHome }

pub fn WayHome.route(self) -> read Route? {
  match self {
    :same_way(route) | :other_way(route) => route
    :no_way => none
  }
}

// It's none if there's no way home.
pub fn RoundTrip.time(self) -> Hundredths? { @out.time + (try @home.route()).time }

pub spec fn is_way_home(
  outlook: Forecast,
  home: WayHome,
  out: Route,
  start: RoomId,
  end: RoomId,
) -> Bool {
  steps = outlook.race.steps
  has_dropped = has_a_drop(outlook.layout.corridors, out.steps)
  match home {
    :same_way(back) =>
      not has_dropped and retraces(back.steps, out.steps) and is_route(steps, back, end, start)
    :other_way(back) => has_dropped and is_best(steps, back, end, start)
    :no_way => has_dropped and not is_reachable(steps, end, start)
  }
}

pub fn all(outlook: Forecast) -> List<RoundTrip> {
  claim every trip in result { to(outlook, trip.team, trip.objective) == trip }
  claim every room in outlook.layout.objectives {
    every team: Team {
      if to(outlook, team, room) is some(trip) { result.has(trip) }
    }
  }

  var trips = List<RoundTrip>()
  for room in outlook.layout.objectives {
    if to(outlook, :attackers, room) is some(trip) { trips.push(trip) }
    if to(outlook, :defenders, room) is some(trip) { trips.push(trip) }
  }

  trips
}

// It's none if the room isn't an objective, or the team can't get there, or starts there.
pub fn to(outlook: Forecast, team: Team, room: RoomId) -> RoundTrip? {
  claim (result is not none)
    == (outlook.layout.objectives.has(room)
      and outlook.layout.start(team) is some(from)
      and from != room
      and is_reachable(outlook.race.steps, from, room))
  claim if result is some(trip) {
    trip.team == team
      and trip.objective == room
      and outlook.layout.start(team) is some(from)
      and is_best(outlook.race.steps, trip.out, from, room)
      and outlook.race.route_to(team, room) == trip.out
      and is_way_home(outlook, trip.home, trip.out, from, room)
  }

  start = try outlook.layout.start(team)
  if start == room or not outlook.layout.objectives.has(room) { return none }
  out = try outlook.race.route_to(team, room)
  RoundTrip { team, objective: room, out, home: way_home(outlook, out, start, room) }
}

fn way_home(outlook: Forecast, out: Route, start: RoomId, end: RoomId) -> WayHome {
  proved require leads(outlook.race.steps, out.steps, start, end)
  claim is_way_home(outlook, result, out, start, end)

  proof routes.uses_only(outlook.race.steps, out.steps, start, end)
  match retracing.way_back(outlook.layout.corridors, out.steps) {
    :open(back) => {
      proof retracing.leads_back(outlook.race.steps, out.steps, back.steps, start, end)
      :same_way(back)
    }
    :up_a_drop => :other_way(routes.fastest(outlook.race.steps, end, start) else return :no_way)
  }
}

// The time by which a tie is broken is the time that the way home really takes.
pub proof fn home_as_weighed(
  outlook: Forecast,
  team: Team,
  out: Route,
  home: WayHome,
  start: RoomId,
  end: RoomId,
) {
  require outlook.layout.start(team) == start and is_route(outlook.race.steps, out, start, end)
  require outlook.race.time_to(team, end) == out.time
  require is_way_home(outlook, home, out, start, end)
  claim if home is :same_way(back) {
    time_home(outlook.layout.corridors, out.steps) == :retraced(back.time)
  } else {
    time_home(outlook.layout.corridors, out.steps) == :after_a_drop
  }

  spec by_id = outlook.layout.corridors
  routes.never_loops(outlook.race.steps, outlook.race.spread(team), out.steps, start, end)
  if home is :same_way(back) {
    routes.uses_only(outlook.race.steps, back.steps, end, start)
    retracing.retraced_in(by_id, out.steps, back.steps)
  } else {
    routes.uses_only(outlook.race.steps, out.steps, start, end)
    retracing.not_retraced(by_id, out.steps)
  }
}

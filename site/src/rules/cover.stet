// Whether a team can get to an objective without being seen on the way.
import ./corridors { Hundredths, RoomId, Step }
import ./race { Race, Team }
import ./routes { Deadlines, Route, Spread, arrives_by, duration, is_route, leads }
import ./sightings { Post }
import ./sightlines { Sightline, SightlineId }

// Where and when a team is seen, and the room that it's seen from.
pub data Exposure { room: RoomId, time: Hundredths, watcher: RoomId }

// The exposure is the fastest route's, and the delay is how much longer the covered one takes.
pub type Cover =
  | covered(Route)
  | detour(exposure: Exposure, route: Route, delay: Hundredths)
  | uncovered(Exposure)

// The fastest covered route.
pub fn Cover.route(self) -> Route? {
  match self {
    :covered(route) | :detour(_, route, _) => route
    :uncovered(_) => none
  }
}

pub fn Cover.exposure(self) -> Exposure? {
  match self {
    :covered(_) => none
    :detour(exposure, _, _) | :uncovered(exposure) => exposure
  }
}

// What a team has to hide from: the sightlines, and the other team's arrival times.
pub data Threat { lines: Map<SightlineId, Sightline>, enemy: Spread }

pub spec fn watches(threat: Threat, watcher: RoomId, room: RoomId, moment: Int) -> Bool {
  arrives_by(threat.enemy, watcher, moment)
    and any _, line in threat.lines { not line.is_blocked and line.joins(watcher, room) }
}

pub spec fn is_watched(threat: Threat, room: RoomId, moment: Int) -> Bool {
  any watcher: RoomId { watches(threat, watcher, room, moment) }
}

// The rule of cover. No room is watched as the path enters it, apart from its start and its goal.
pub spec fn is_covered(threat: Threat, path: [Step], start: RoomId, goal: RoomId) -> Bool {
  last = path.last() else return true
  is_covered(threat, path[..path.size - 1], start, goal)
    and (last.to == start or last.to == goal or not is_watched(threat, last.to, duration(path)))
}

// The route is covered and no covered path is quicker. If there's no route, no path is covered.
pub spec fn is_best_covered(
  steps: [Step],
  threat: Threat,
  found: Route?,
  start: RoomId,
  goal: RoomId,
) -> Bool {
  (if found is some(route) {
    is_route(steps, route, start, goal) and is_covered(threat, route.steps, start, goal)
  })
    and every path: List<Step> {
      if leads(steps, path, start, goal) and is_covered(threat, path, start, goal) {
        found is some(route) and route.time <= duration(path)
      }
    }
}

// The path is covered up to there, and the enemy gets to no other watching room sooner.
pub spec fn is_first_exposure(
  threat: Threat,
  path: [Step],
  start: RoomId,
  goal: RoomId,
  it: Exposure,
) -> Bool {
  watched_from = threat.enemy.time_to(it.watcher) else return false
  it.room != start
    and it.room != goal
    and watches(threat, it.watcher, it.room, it.time)
    and not is_watched(threat, it.room, watched_from - 1)
    and any at in 0..path.size {
      is_covered(threat, path[..at], start, goal)
        and path[at].to == it.room
        and duration(path[..at + 1]) == it.time
    }
}

pub spec fn is_cover(
  steps: [Step],
  threat: Threat,
  fastest: Route,
  start: RoomId,
  goal: RoomId,
  cover: Cover,
) -> Bool {
  match cover {
    :covered(route) =>
      is_best_covered(steps, threat, route, start, goal) and route.time == fastest.time
    :detour(exposure, route, delay) => is_best_covered(steps, threat, route, start, goal)
      and is_first_exposure(threat, fastest.steps, start, goal, exposure)
      and delay > 0
      and fastest.time + delay == route.time
    :uncovered(exposure) => is_best_covered(steps, threat, none, start, goal)
      and is_first_exposure(threat, fastest.steps, start, goal, exposure)
  }
}

// The team's cover on its way to each of the goals that it can reach. A map that has no sightlines
// has none to report.
pub fn covers(
  race: Race,
  lines: Map<SightlineId, Sightline>,
  team: Team,
  start: RoomId?,
  goals: [RoomId],
) -> Map<RoomId, Cover> {
  var found = Map<RoomId, Cover>()
  from = start else return found
  if lines.is_empty() { return found }

  // Getting to a room sooner never exposes a team, so one search serves for every goal.
  threat = Threat { lines, enemy: if team == :attackers { race.defenders } else { race.attackers } }
  watchers = soonest_watchers(threat)
  hidden = routes.spread_in_time(race.steps, from, deadlines_from(watchers, from))
  for goal in goals {
    fastest = race.route_to(team, goal) else continue
    found[goal] = cover_for(watchers, fastest, hidden.routes.get(goal), from, goal)
  }

  found
}

fn cover_for(
  watchers: Map<RoomId, Post>,
  fastest: Route,
  hidden: read Route?,
  start: RoomId,
  goal: RoomId,
) -> Cover {
  exposure = first_exposure(watchers, fastest.steps, start, goal) else return :covered(fastest)
  route = hidden else return :uncovered(exposure)
  delay = route.time - fastest.time
  if delay == 0 { :covered(route) } else { :detour(exposure, route, delay) }
}

// For each room that can be watched, the watching room that the enemy gets to first.
fn soonest_watchers(threat: Threat) -> Map<RoomId, Post> {
  var found = Map<RoomId, Post>()
  for _, line in threat.lines {
    if line.is_blocked { continue }
    add_watcher(edit found, threat.enemy, line.from, line.to)
    add_watcher(edit found, threat.enemy, line.to, line.from)
  }

  found
}

fn add_watcher(edit found: Map<RoomId, Post>, enemy: Spread, watcher: RoomId, room: RoomId) {
  time = enemy.time_to(watcher) else return
  if found.get(room) is some(other) and other.time <= time { return }
  found[room] = Post { room: watcher, time }
}

// A goal needs no exception, since a deadline only keeps a route from going on past its room.
fn deadlines_from(watchers: Map<RoomId, Post>, start: RoomId) -> Deadlines {
  var deadlines = Deadlines()
  for room, watcher in watchers {
    if room != start { deadlines[room] = watcher.time }
  }

  deadlines
}

fn first_exposure(
  watchers: Map<RoomId, Post>,
  path: [Step],
  start: RoomId,
  goal: RoomId,
) -> Exposure? {
  var time = 0
  for step in path {
    time += step.time
    if step.to == start or step.to == goal { continue }
    if watchers.get(step.to) is some(watcher) and watcher.time <= time {
      return Exposure { room: step.to, time, watcher: watcher.room }
    }
  }

  none
}

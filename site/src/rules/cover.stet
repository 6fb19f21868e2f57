// Whether a team can get to an objective without being seen on the way.
import ./corridors { Hundredths, RoomId, Step }
import ./race { Race, Team, is_fastest }
import ./routes { Deadlines, Route, Spread, arrives_by, duration, is_best, is_in_time, is_route }
import ./routes { is_too_late, is_unbeaten_in_time, leads }
import ./sightings { Post }
import ./sightlines { Sightline, SightlineId }

// Where and when a team is seen, and the room that it's seen from.
pub data Exposure { room: RoomId, time: Hundredths, watcher: RoomId }

// The exposure is the fastest route's, and the delay is how much longer the covered one takes.
pub type Cover =
  | covered(Route)
  | detour(exposure: Exposure, route: Route, delay: Hundredths)
  | uncovered(Exposure)

// The fastest covered route.
pub fn Cover.route(self) -> Route? {
  match self {
    :covered(route) | :detour(_, route, _) => route
    :uncovered(_) => none
  }
}

pub fn Cover.exposure(self) -> Exposure? {
  match self {
    :covered(_) => none
    :detour(exposure, _, _) | :uncovered(exposure) => exposure
  }
}

// What a team has to hide from: the sightlines, and the other team's arrival times.
pub data Threat { lines: Map<SightlineId, Sightline>, enemy: Spread }

pub spec fn watches(threat: Threat, watcher: RoomId, room: RoomId, moment: Int) -> Bool {
  arrives_by(threat.enemy, watcher, moment)
    and any _, line in threat.lines { not line.is_blocked and line.joins(watcher, room) }
}

pub spec fn is_watched(threat: Threat, room: RoomId, moment: Int) -> Bool {
  any watcher: RoomId { watches(threat, watcher, room, moment) }
}

// The rule of cover. No room is watched as the path enters it, apart from its start and its goal.
pub spec fn is_covered(threat: Threat, path: [Step], start: RoomId, goal: RoomId) -> Bool {
  last = path.last() else return true
  is_covered(threat, path[..path.size - 1], start, goal)
    and (last.to == start or last.to == goal or not is_watched(threat, last.to, duration(path)))
}

// The route is covered and no covered path is quicker. If there's no route, no path is covered.
pub spec fn is_best_covered(
  steps: [Step],
  threat: Threat,
  found: Route?,
  start: RoomId,
  goal: RoomId,
) -> Bool {
  (if found is some(route) {
    is_route(steps, route, start, goal) and is_covered(threat, route.steps, start, goal)
  })
    and every path: List<Step> {
      if leads(steps, path, start, goal) and is_covered(threat, path, start, goal) {
        found is some(route) and route.time <= duration(path)
      }
    }
}

// The path is covered up to there, and the enemy gets to no other watching room sooner.
pub spec fn is_first_exposure(
  threat: Threat,
  path: [Step],
  start: RoomId,
  goal: RoomId,
  it: Exposure,
) -> Bool {
  watched_from = threat.enemy.time_to(it.watcher) else return false
  it.room != start
    and it.room != goal
    and watches(threat, it.watcher, it.room, it.time)
    and not is_watched(threat, it.room, watched_from - 1)
    and any at in 0..path.size {
      is_covered(threat, path[..at], start, goal)
        and path[at].to == it.room
        and duration(path[..at + 1]) == it.time
    }
}

pub spec fn is_cover(
  steps: [Step],
  threat: Threat,
  fastest: Route,
  start: RoomId,
  goal: RoomId,
  cover: Cover,
) -> Bool {
  match cover {
    :covered(route) =>
      is_best_covered(steps, threat, route, start, goal) and route.time == fastest.time
    :detour(exposure, route, delay) => is_best_covered(steps, threat, route, start, goal)
      and is_first_exposure(threat, fastest.steps, start, goal, exposure)
      and delay > 0
      and fastest.time + delay == route.time
    :uncovered(exposure) => is_best_covered(steps, threat, none, start, goal)
      and is_first_exposure(threat, fastest.steps, start, goal, exposure)
  }
}

pub spec fn threat_to(race: Race, lines: Map<SightlineId, Sightline>, team: Team) -> Threat {
  Threat { lines, enemy: race.spread(team.other()) }
}

// There's a cover to report just if the map has a sightline and the team can get to the goal.
pub spec fn is_cover_to(
  race: Race,
  lines: Map<SightlineId, Sightline>,
  team: Team,
  start: RoomId,
  goal: RoomId,
  found: Cover?,
) -> Bool {
  cover = found else return lines.is_empty() or race.route_to(team, goal) is none
  not lines.is_empty()
    and race.route_to(team, goal) is some(fastest)
    and is_cover(race.steps, threat_to(race, lines, team), fastest, start, goal, cover)
}

// The team's cover on its way to each of the goals that it can reach. A map that has no sightlines
// has none to report.
pub fn covers(
  race: Race,
  lines: Map<SightlineId, Sightline>,
  team: Team,
  start: RoomId,
  goals: [RoomId],
) -> Map<RoomId, Cover> {
  proved require is_fastest(race.steps, start, race.spread(team))
  claim every goal in goals {
    is_cover_to(race, lines, team, start, goal, result.get(goal))
  }

  claim terminates

  var found = Map<RoomId, Cover>()
  if lines.is_empty() { return found }

  threat = Threat { lines, enemy: race.spread(team.other()) }
  hidden = covered_routes(race.steps, threat, start)
  for at, goal in goals {
    invariant every done, cover in found {
      goals.has(done)
        and race.route_to(team, done) is some(fastest)
        and is_cover(race.steps, threat, fastest, start, done, cover)
    }

    invariant every done in goals[..at] { found.has(done) or race.route_to(team, done) is none }

    fastest = race.route_to(team, goal) else continue
    cover = cover_for(threat, fastest, hidden.routes.get(goal), start, goal)
    prove is_best(race.steps, fastest, start, goal)
    prove is_best_covered(race.steps, threat, hidden.routes.get(goal), start, goal)
    prove is_cover(race.steps, threat, fastest, start, goal, cover)
    found[goal] = cover
  }

  found
}

fn cover_for(
  threat: Threat,
  fastest: Route,
  hidden: read Route?,
  start: RoomId,
  goal: RoomId,
) -> Cover {
  exposure = first_exposure(threat, fastest.steps, start, goal) else return :covered(fastest)
  route = hidden else return :uncovered(exposure)
  delay = route.time - fastest.time
  if delay == 0 { :covered(route) } else { :detour(exposure, route, delay) }
}

fn first_exposure(threat: Threat, path: [Step], start: RoomId, goal: RoomId) -> Exposure? {
  claim if result is some(it) {
    is_first_exposure(threat, path, start, goal, it)
  } else {
    is_covered(threat, path, start, goal)
  }

  watchers = soonest_watchers(threat)
  var time = 0
  for at, step in path {
    invariant time == duration(path[..at]) and is_covered(threat, path[..at], start, goal)

    time += step.time
    if step.to == start or step.to == goal { continue }
    if watchers.get(step.to) is some(watcher) and watcher.time <= time {
      return Exposure { room: step.to, time, watcher: watcher.room }
    }
  }

  none
}

// The fastest covered route to each room. Getting somewhere sooner never exposes a team, and a
// deadline only keeps a route from going on past its room, so one search serves for every goal.
fn covered_routes(steps: [Step], threat: Threat, start: RoomId) -> Spread {
  claim every goal: RoomId {
    is_best_covered(steps, threat, result.routes.get(goal), start, goal)
  }

  watchers = soonest_watchers(threat)
  var deadlines = Deadlines()
  for room, watcher in watchers {
    invariant every it: RoomId {
      deadlines.get(it) == if it == start or _rest.has(it) { none } else { watchers.get(it)?.time }
    }

    if room != start { deadlines[room] = watcher.time }
  }

  prove are_deadlines(deadlines, threat, start)
  hidden = routes.spread_in_time(steps, start, deadlines)
  prove every goal: RoomId {
    is_best_covered(steps, threat, hidden.routes.get(goal), start, goal)
  } by {
    hidden_is_best(steps, threat, deadlines, hidden, start, goal)
  }

  hidden
}

// For each room that can be watched, the watching room that the enemy gets to first.
fn soonest_watchers(threat: Threat) -> Map<RoomId, Post> {
  claim every room, it in result {
    threat.enemy.time_to(it.room) == it.time and watches(threat, it.room, room, it.time)
  }

  claim every _, line in threat.lines { is_counted(result, threat.enemy, line) }

  var found = Map<RoomId, Post>()
  for _, line in threat.lines {
    invariant every room, it in found {
      threat.enemy.time_to(it.room) == it.time and watches(threat, it.room, room, it.time)
    }

    invariant every id, done in threat.lines {
      _rest.has(id) or is_counted(found, threat.enemy, done)
    }

    if line.is_blocked { continue }
    add_watcher(edit found, threat.enemy, line.from, line.to)
    add_watcher(edit found, threat.enemy, line.to, line.from)
  }

  found
}

fn add_watcher(edit found: Map<RoomId, Post>, enemy: Spread, watcher: RoomId, room: RoomId) {
  time = enemy.time_to(watcher) else return
  if found.get(room) is some(other) and other.time <= time { return }
  found[room] = Post { room: watcher, time }
}

// Each end of the sightline has a watcher by the time that the enemy gets to its other end.
spec fn is_counted(watchers: Map<RoomId, Post>, enemy: Spread, line: Sightline) -> Bool {
  line.is_blocked
    or ((if enemy.time_to(line.from) is some(time) {
      watchers.get(line.to) is some(it) and it.time <= time
    })
      and if enemy.time_to(line.to) is some(time) {
        watchers.get(line.from) is some(it) and it.time <= time
      })
}

// Apart from the start, a room's deadline is the first moment at which it's watched.
spec fn are_deadlines(deadlines: Deadlines, threat: Threat, start: RoomId) -> Bool {
  (every room, deadline in deadlines { room != start and is_watched(threat, room, deadline) })
    and every room: RoomId {
      every watcher, route in threat.enemy.routes {
        room == start
          or not watches(threat, watcher, room, route.time)
          or is_too_late(deadlines, room, route.time)
      }
    }
}

proof fn hidden_is_best(
  steps: [Step],
  threat: Threat,
  deadlines: Deadlines,
  hidden: Spread,
  start: RoomId,
  goal: RoomId,
) {
  require are_deadlines(deadlines, threat, start)
  require routes.is_walkable(steps, start, hidden)
  require every _, route in hidden.routes { is_in_time(deadlines, route.steps) }
  require is_unbeaten_in_time(steps, start, deadlines, hidden)
  claim is_best_covered(steps, threat, hidden.routes.get(goal), start, goal)

  if hidden.routes.get(goal) is some(route) {
    in_time_is_covered(steps, threat, deadlines, route.steps, start, goal, goal)
  }

  prove every path: List<Step> {
    if leads(steps, path, start, goal) and is_covered(threat, path, start, goal) {
      arrives_by(hidden, goal, duration(path))
    }
  } by {
    covered_is_in_time(steps, threat, deadlines, hidden, path, start, goal, goal)
  }
}

proof fn in_time_is_covered(
  steps: [Step],
  threat: Threat,
  deadlines: Deadlines,
  path: [Step],
  start: RoomId,
  goal: RoomId,
  end: RoomId,
) {
  require are_deadlines(deadlines, threat, start)
  require leads(steps, path, start, end) and is_in_time(deadlines, path)
  require end == goal or not is_too_late(deadlines, end, duration(path))
  claim is_covered(threat, path, start, goal)

  if path.last() is some(last) {
    in_time_is_covered(steps, threat, deadlines, path[..path.size - 1], start, goal, last.from)
  }
}

// A covered path can miss a deadline only by going on past its goal, where it might have stopped.
proof fn covered_is_in_time(
  steps: [Step],
  threat: Threat,
  deadlines: Deadlines,
  hidden: Spread,
  path: List<Step>,
  start: RoomId,
  goal: RoomId,
  end: RoomId,
) {
  require are_deadlines(deadlines, threat, start)
  require is_unbeaten_in_time(steps, start, deadlines, hidden)
  require leads(steps, path, start, end) and is_covered(threat, path, start, goal)
  claim arrives_by(hidden, goal, duration(path))
    or (end != goal
      and is_in_time(deadlines, path)
      and not is_too_late(deadlines, end, duration(path)))

  if path.last() is some(last) {
    covered_is_in_time(
      steps,
      threat,
      deadlines,
      hidden,
      path[..path.size - 1],
      start,
      goal,
      last.from,
    )
  }
}

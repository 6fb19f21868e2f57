// The fastest route from one room to every other.
import ./corridors { Corridor, CorridorId, Hundredths, RoomId, Step, is_legal }

pub data Route { steps: List<Step>, time: Hundredths }

// Whether `path` leads from `start` to `end` without a gap, using only `allowed` steps.
pub spec fn leads(allowed: [Step], path: [Step], start: RoomId, end: RoomId) -> Bool {
  last = path.last() else return start == end
  last.to == end and allowed.has(last) and leads(allowed, path[..path.size - 1], start, last.from)
}

pub spec fn is_reachable(allowed: [Step], start: RoomId, end: RoomId) -> Bool {
  any path: List<Step> { leads(allowed, path, start, end) }
}

pub spec fn duration(path: [Step]) -> Int { path.sum(step => step.time) }

pub spec fn is_route(allowed: [Step], route: Route, start: RoomId, end: RoomId) -> Bool {
  leads(allowed, route.steps, start, end) and route.time == duration(route.steps)
}

// A route to each room that can be reached.
pub data Spread { routes: Map<RoomId, Route> = Map() }

pub fn Spread.time_to(self, room: RoomId) -> Hundredths? { @routes.get(room)?.time }

pub spec fn arrives_by(spread: Spread, room: RoomId, deadline: Int) -> Bool {
  spread.routes.get(room) is some(route) and route.time <= deadline
}

// Each route in the spread can really be walked, in just the time that it says.
pub spec fn is_walkable(allowed: [Step], start: RoomId, spread: Spread) -> Bool {
  every room, route in spread.routes { is_route(allowed, route, start, room) }
}

// Wherever any path leads, the spread gets there too, and no later.
pub spec fn is_unbeaten(allowed: [Step], start: RoomId, spread: Spread) -> Bool {
  every path: List<Step> {
    every room: RoomId {
      if leads(allowed, path, start, room) { arrives_by(spread, room, duration(path)) }
    }
  }
}

// The step isn't a shortcut to the room that it leads to.
pub spec fn is_settled(spread: Spread, step: Step) -> Bool {
  if spread.routes.get(step.from) is some(route) {
    arrives_by(spread, step.to, route.time + step.time)
  }
}

// A route is either empty, or goes one step further than another.
pub spec fn extends_another(allowed: [Step], spread: Spread, room: RoomId, route: Route) -> Bool {
  last = route.steps.last() else return route.time == 0
  allowed.has(last) and last.to == room and arrives_by(spread, last.from, route.time - last.time)
}

// The times of neighboring rooms agree with the steps between them.
pub spec fn is_consistent(allowed: [Step], spread: Spread) -> Bool {
  (every step in allowed { is_settled(spread, step) }) and every room, route in spread.routes {
    route.time >= 0 and extends_another(allowed, spread, room, route)
  }
}

pub fn spread_from(allowed: [Step], start: RoomId) -> Spread {
  claim is_walkable(allowed, start, result)
  claim is_unbeaten(allowed, start, result)
  claim is_consistent(allowed, result)
  claim terminates

  prove every path: List<Step> { is_in_time(Deadlines(), path) }
  spread_in_time(allowed, start, Deadlines())
}

// A route can go on from a room only if it gets there before that room's deadline.
pub type Deadlines = Map<RoomId, Hundredths>

pub spec fn is_too_late(deadlines: Deadlines, room: RoomId, time: Int) -> Bool {
  deadlines.get(room) is some(deadline) and deadline <= time
}

pub spec fn is_in_time(deadlines: Deadlines, path: [Step]) -> Bool {
  last = path.last() else return true
  before = path[..path.size - 1]
  is_in_time(deadlines, before) and not is_too_late(deadlines, last.from, duration(before))
}

// The step is no shortcut, or else it can't be taken in time.
spec fn is_spent(deadlines: Deadlines, spread: Spread, step: Step) -> Bool {
  is_settled(spread, step)
    or (spread.routes.get(step.from) is some(route)
      and is_too_late(deadlines, step.from, route.time))
}

// Wherever any path leads in time, the spread gets there too, and no later.
pub spec fn is_unbeaten_in_time(
  allowed: [Step],
  start: RoomId,
  deadlines: Deadlines,
  spread: Spread,
) -> Bool {
  every path: List<Step> {
    every room: RoomId {
      if leads(allowed, path, start, room) and is_in_time(deadlines, path) {
        arrives_by(spread, room, duration(path))
      }
    }
  }
}

// This is the Bellman-Ford search: it takes shortcuts until there are none left.
pub fn spread_in_time(allowed: [Step], start: RoomId, deadlines: Deadlines) -> Spread {
  claim is_walkable(allowed, start, result)
  claim every _, route in result.routes { is_in_time(deadlines, route.steps) }
  claim is_unbeaten_in_time(allowed, start, deadlines, result)
  claim if deadlines.is_empty() { is_consistent(allowed, result) }
  claim terminates

  var spread = Spread {}
  spread.routes[start] = Route { steps: [], time: 0 }
  loop {
    invariant every _, route in spread.routes { route.time >= 0 }
    decreases (unreached(allowed, spread), total_time(allowed, spread))

    spec before = spread
    var has_improved = false
    for at, step in allowed {
      invariant every _, route in spread.routes { route.time >= 0 }
      invariant if has_improved {
        is_better(allowed, spread, before)
      } else {
        identical(spread, before)
      }

      invariant if not has_improved {
        every done in allowed[..at] { is_spent(deadlines, spread, done) }
      }

      spec so_far = spread
      if spread.take_shortcut(step, deadlines) {
        proof shortcut_is_better(allowed, spread, so_far, step)
        has_improved = true
      }
    }

    if not has_improved {
      proof settled_is_unbeaten(allowed, start, deadlines, spread)
      return spread
    }
  }
}

// No path is quicker than the route, and if there's no route then there's no path at all.
pub spec fn is_best(allowed: [Step], found: Route?, start: RoomId, end: RoomId) -> Bool {
  route = found else return not is_reachable(allowed, start, end)
  is_route(allowed, route, start, end) and every path: List<Step> {
    if leads(allowed, path, start, end) { route.time <= duration(path) }
  }
}

pub fn fastest(allowed: [Step], start: RoomId, end: RoomId) -> Route? {
  claim is_best(allowed, result, start, end)

  spread_from(allowed, start).routes.get(end)
}

// Returns false, and changes nothing, if the step doesn't get anywhere sooner, or comes too late.
fn Spread.take_shortcut(edit self, step: Step, deadlines: Deadlines) -> Bool {
  before = @routes.get(step.from) else return false
  time = before.time + step.time
  if @time_to(step.to) is some(best) and best <= time { return false }
  if deadlines.get(step.from) is some(deadline) and deadline <= before.time { return false }
  @routes[step.to] = Route { steps: before.steps + [step], time }
  true
}

spec fn unreached(allowed: [Step], spread: Spread) -> Int {
  allowed.sum(step => if spread.routes.has(step.to) { 0 } else { 1 })
}

spec fn total_time(allowed: [Step], spread: Spread) -> Int {
  allowed.sum(step => max(spread.time_to(step.to) else 0, 0))
}

// The search ends because each shortcut reaches a new room, or an old one sooner.
spec fn is_better(allowed: [Step], after: Spread, before: Spread) -> Bool {
  unreached(allowed, after) < unreached(allowed, before)
    or (unreached(allowed, after) == unreached(allowed, before)
      and total_time(allowed, after) < total_time(allowed, before))
}

proof fn shortcut_is_better(allowed: [Step], after: Spread, before: Spread, step: Step) {
  require every room: RoomId {
    room == step.to or after.routes.get(room) == before.routes.get(room)
  }

  require after.time_to(step.to) is some(time)
    and time >= 0
    and not arrives_by(before, step.to, time)
  claim unreached(allowed, after) <= unreached(allowed, before)
  claim if before.routes.has(step.to) { total_time(allowed, after) <= total_time(allowed, before) }
  claim if allowed.has(step) { is_better(allowed, after, before) }

  if allowed.size > 0 {
    shortcut_is_better(allowed[..allowed.size - 1], after, before, step)
  }
}

proof fn settled_is_unbeaten(allowed: [Step], start: RoomId, deadlines: Deadlines, spread: Spread) {
  require arrives_by(spread, start, 0)
  require every step in allowed { is_spent(deadlines, spread, step) }
  claim is_unbeaten_in_time(allowed, start, deadlines, spread)

  prove every path: List<Step> {
    every room: RoomId {
      if leads(allowed, path, start, room) and is_in_time(deadlines, path) {
        arrives_by(spread, room, duration(path))
      }
    }
  } by {
    keeps_pace(allowed, start, deadlines, spread, path, room)
  }
}

proof fn keeps_pace(
  allowed: [Step],
  start: RoomId,
  deadlines: Deadlines,
  spread: Spread,
  path: [Step],
  end: RoomId,
) {
  require arrives_by(spread, start, 0)
  require every step in allowed { is_spent(deadlines, spread, step) }
  claim if leads(allowed, path, start, end) and is_in_time(deadlines, path) {
    arrives_by(spread, end, duration(path))
  }

  if path.last() is some(last) {
    keeps_pace(allowed, start, deadlines, spread, path[..path.size - 1], last.from)
  }
}

// The path never climbs a drop, and never passes through a closed corridor.
pub spec fn is_passable(by_id: Map<CorridorId, Corridor>, path: [Step]) -> Bool {
  every step in path {
    by_id.get(step.corridor) is some(used)
      and not used.is_closed
      and (used.kind != :drop or (step.from == used.from and step.to == used.to))
  }
}

// This holds however the path was found.
pub proof fn never_climbs_a_drop(
  by_id: Map<CorridorId, Corridor>,
  allowed: [Step],
  path: [Step],
  start: RoomId,
  end: RoomId,
) {
  require every step in allowed { is_legal(by_id, step) }
  require leads(allowed, path, start, end)
  claim is_passable(by_id, path)
}

pub proof fn uses_only(steps: [Step], path: [Step], start: RoomId, end: RoomId) {
  require leads(steps, path, start, end)
  claim every step in path { steps.has(step) }

  if path.last() is some(last) { uses_only(steps, path[..path.size - 1], start, last.from) }
}

// A fastest path has no step from a room to itself.
pub proof fn never_loops(
  steps: [Step],
  spread: Spread,
  path: List<Step>,
  start: RoomId,
  end: RoomId,
) {
  require is_unbeaten(steps, start, spread) and is_consistent(steps, spread)
  require leads(steps, path, start, end) and spread.time_to(end) == duration(path)
  claim every step in path { step.from != step.to }

  if path.last() is some(last) {
    never_loops(steps, spread, path[..path.size - 1], start, last.from)
  }
}

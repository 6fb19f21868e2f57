// Which route a team takes when several are equally fast: the one that gets it home soonest.
import ./corridors { Corridor, CorridorId, RoomId, Step }
import ./retracing { TimeHome, time_home, way_back }
import ./routes { Route, Spread, duration, is_consistent, is_unbeaten, is_walkable, leads }

// A team that went down a drop takes its fastest route home. No way home can beat that.
pub spec fn is_no_slower(one: TimeHome, other: TimeHome) -> Bool {
  match (one, other) {
    (:after_a_drop, _) => true
    (:retraced(_), :after_a_drop) => false
    (:retraced(time), :retraced(other_time)) => time <= other_time
  }
}

// Of all the paths to a room that tie with the spread's route, none gets home sooner.
pub spec fn wins_its_ties(
  by_id: Map<CorridorId, Corridor>,
  allowed: [Step],
  start: RoomId,
  spread: Spread,
) -> Bool {
  every room, route in spread.routes {
    every path: List<Step> {
      if leads(allowed, path, start, room) and duration(path) == route.time {
        is_no_slower(time_home(by_id, route.steps), time_home(by_id, path))
      }
    }
  }
}

pub fn best_spread(by_id: Map<CorridorId, Corridor>, allowed: [Step], start: RoomId) -> Spread {
  claim is_walkable(allowed, start, result)
  claim is_unbeaten(allowed, start, result)
  claim is_consistent(allowed, result)
  claim wins_its_ties(by_id, allowed, start, result)
  claim terminates

  first = routes.spread_from(allowed, start)
  var spread = copy first

  // In this order, a room's route is final before any step leaves the room.
  in_order = allowed.sorted_by(step => first.time_to(step.from) else 0)
  for at, step in in_order {
    invariant every room: RoomId { spread.time_to(room) == first.time_to(room) }
    invariant is_walkable(allowed, start, spread) and is_consistent(allowed, spread)
    invariant every done in in_order[..at] { is_weighed(by_id, spread, done) }

    before = spread.routes.get(step.from) else continue
    best = spread.routes.get(step.to) else continue
    if before.time + step.time != best.time { continue }
    rival = Route { steps: before.steps + [step], time: best.time }
    if is_home_sooner(by_id, rival.steps, best.steps) { spread.routes[step.to] = rival }
  }

  prove every room, route in spread.routes {
    every path: List<Step> {
      if leads(allowed, path, start, room) and duration(path) == route.time {
        is_no_slower(time_home(by_id, route.steps), time_home(by_id, path))
      }
    }
  } by {
    wins_a_tie(by_id, allowed, start, spread, path, room)
  }

  spread
}

fn is_home_sooner(by_id: Map<CorridorId, Corridor>, path: [Step], other: [Step]) -> Bool {
  claim result == not is_no_slower(time_home(by_id, other), time_home(by_id, path))

  // Most steps tie only with the route that they're already part of.
  if path == other { return false }
  :open(to_beat) = way_back(by_id, other) else return false
  :open(back) = way_back(by_id, path) else return true
  back.time < to_beat.time
}

// If the step ties with the route to its room, it's no better a way there.
spec fn is_weighed(by_id: Map<CorridorId, Corridor>, spread: Spread, step: Step) -> Bool {
  if spread.routes.get(step.from) is some(before) and spread.routes.get(step.to) is some(best) {
    before.time + step.time != best.time
      or is_no_slower(time_home(by_id, best.steps), time_home(by_id, before.steps + [step]))
  }
}

proof fn wins_a_tie(
  by_id: Map<CorridorId, Corridor>,
  allowed: [Step],
  start: RoomId,
  spread: Spread,
  path: List<Step>,
  end: RoomId,
) {
  require is_walkable(allowed, start, spread) and is_unbeaten(allowed, start, spread)
  require is_consistent(allowed, spread)
  require every step in allowed { is_weighed(by_id, spread, step) }
  require leads(allowed, path, start, end)
  claim if spread.routes.get(end) is some(route) and duration(path) == route.time {
    is_no_slower(time_home(by_id, route.steps), time_home(by_id, path))
  }

  if path.last() is some(last) {
    wins_a_tie(by_id, allowed, start, spread, path[..path.size - 1], last.from)
  }
}

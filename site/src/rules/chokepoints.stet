// The rooms that a team can't do without on its way to an objective.
import ./corridors { RoomId, Step }
import ./reach
import ./routes { is_reachable, leads }

// Some path gets there without entering or leaving `room`.
pub spec fn has_way_around(allowed: [Step], start: RoomId, end: RoomId, room: RoomId) -> Bool {
  is_reachable(allowed.filter(step => step.from != room and step.to != room), start, end)
}

// The start and the objective don't count, since removing either would cut anyone off.
pub spec fn is_chokepoint(allowed: [Step], start: RoomId, end: RoomId, room: RoomId) -> Bool {
  room != start
    and room != end
    and is_reachable(allowed, start, end)
    and not has_way_around(allowed, start, end, room)
}

// The chokepoints between two rooms, in the order that a team comes to them.
pub fn chokepoints(allowed: [Step], start: RoomId, end: RoomId) -> List<RoomId> {
  claim every room: RoomId { result.has(room) == is_chokepoint(allowed, start, end, room) }
  claim terminates

  // A chokepoint is on every route, so only the rooms on one route have to be tried.
  route = routes.fastest(allowed, start, end) else return []
  var found = List<RoomId>()
  for at, step in route.steps {
    invariant every room in found { is_chokepoint(allowed, start, end, room) }
    invariant every done in route.steps[..at] {
      if is_chokepoint(allowed, start, end, done.to) { found.has(done.to) }
    }

    if step.to == start or step.to == end { continue }
    if not can_go_around(allowed, start, end, step.to) { found.push(step.to) }
  }

  prove every room: RoomId {
    if is_chokepoint(allowed, start, end, room) { found.has(room) }
  } by {
    enters_or_avoids(allowed, route.steps, start, end, room)
  }

  found
}

fn can_go_around(allowed: [Step], start: RoomId, end: RoomId, room: RoomId) -> Bool {
  claim result == has_way_around(allowed, start, end, room)

  others = allowed.filter(step => step.from != room and step.to != room)
  reach.can_reach(others, start, end)
}

// A path that never enters a room is still a path when that room is removed.
proof fn enters_or_avoids(allowed: [Step], path: [Step], start: RoomId, end: RoomId, room: RoomId) {
  require leads(allowed, path, start, end) and room != start
  claim (any step in path { step.to == room })
    or (end != room
      and leads(allowed.filter(step => step.from != room and step.to != room), path, start, end))

  if path.last() is some(last) {
    enters_or_avoids(allowed, path[..path.size - 1], start, last.from, room)
  }
}

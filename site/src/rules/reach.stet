// Whether one room can be reached from another. Unlike the search for the fastest routes, this one
// takes each step at most once.
import ./corridors { RoomId, Step }
import ./routes { is_reachable, leads }

pub fn can_reach(allowed: [Step], start: RoomId, end: RoomId) -> Bool {
  claim result == is_reachable(allowed, start, end)
  claim terminates

  var untried = exits_by_room(allowed), reached = Set<RoomId>(), waiting: List<RoomId> = [start]
  spec exits = untried
  prove leads(allowed, [], start, start)
  while waiting.pop() is some(room) {
    invariant every it in waiting { is_within(allowed, start, it, reached.size) }
    invariant every it in reached { is_reachable(allowed, start, it) }
    invariant reached.has(start) or waiting.has(start)
    invariant every it: RoomId {
      untried.get(it) == if reached.has(it) { none } else { exits.get(it) }
    }

    invariant every step in allowed {
      if reached.has(step.from) { reached.has(step.to) or waiting.has(step.to) }
    }

    decreases (untried.size, waiting.size)

    reached.add(room)
    steps = untried.swap_remove(room) else continue
    prove every step in steps { is_within(allowed, start, step.to, reached.size) } by {
      one_step_further(allowed, start, step, reached.size)
    }

    waiting += steps.map(step => step.to)
  }

  prove every path: List<Step> {
    if leads(allowed, path, start, end) { reached.has(end) }
  } by {
    stays_inside(allowed, reached, path, start, end)
  }

  reached.has(end)
}

fn exits_by_room(allowed: [Step]) -> Map<RoomId, List<Step>> {
  claim every room, steps in result {
    every step in steps { allowed.has(step) and step.from == room }
  }

  claim every step in allowed { result.get(step.from) is some(steps) and steps.has(step) }

  var exits = Map<RoomId, List<Step>>()
  for step in allowed { exits.get_or_insert(step.from, []).push(step) }
  exits
}

// The limit is there to show that the path fits in a list.
spec fn is_within(allowed: [Step], start: RoomId, end: RoomId, most_steps: Int) -> Bool {
  any path: List<Step> { path.size <= most_steps and leads(allowed, path, start, end) }
}

proof fn one_step_further(allowed: [Step], start: RoomId, step: Step, count: Int) {
  require allowed.has(step) and is_within(allowed, start, step.from, count - 1)
  require count <= Size.max_items()
  claim is_within(allowed, start, step.to, count)

  prove every path: List<Step> {
    if path.size < count and leads(allowed, path, start, step.from) {
      leads(allowed, path + [step], start, step.to)
    }
  }
}

proof fn stays_inside(
  allowed: [Step],
  rooms: Set<RoomId>,
  path: [Step],
  start: RoomId,
  end: RoomId,
) {
  require rooms.has(start)
  require every step in allowed {
    if rooms.has(step.from) { rooms.has(step.to) }
  }

  claim if leads(allowed, path, start, end) { rooms.has(end) }

  if path.last() is some(last) {
    stays_inside(allowed, rooms, path[..path.size - 1], start, last.from)
  }
}

// The separate approaches to an objective, which are routes that share no corridor.
import ./corridors { CorridorId, RoomId, Step }
import ./flow
import ./routes { Route, is_reachable, is_route, leads }

// Every way in passes through one of the `gates`, and there are as many of those as routes.
pub data Approaches { routes: List<Route> = [], gates: List<Step> = [] }

pub spec fn share_no_corridor(first: [Step], second: [Step]) -> Bool {
  every a in first {
    every b in second { a.corridor != b.corridor }
  }
}

pub spec fn are_separate(allowed: [Step], list: [Route], start: RoomId, end: RoomId) -> Bool {
  (every route in list { is_route(allowed, route, start, end) }) and every later in 0..list.size {
    every earlier in 0..later { share_no_corridor(list[earlier].steps, list[later].steps) }
  }
}

pub spec fn seals(allowed: [Step], gates: [Step], start: RoomId, end: RoomId) -> Bool {
  every path: List<Step> {
    if leads(allowed, path, start, end) {
      any gate in gates { path.has(gate) }
    }
  }
}

// Closing the gates' corridors, in both directions, leaves no way in.
pub spec fn shut_out(allowed: [Step], gates: [Step], start: RoomId, end: RoomId) -> Bool {
  not is_reachable(
    allowed.filter(step => gates.all(gate => gate.corridor != step.corridor)),
    start,
    end,
  )
}

// The routes are separate, and no set of separate routes is larger. There's a gate for each, and
// together the gates shut the team out.
pub spec fn are_all_there_are(
  allowed: [Step],
  found: Approaches,
  start: RoomId,
  end: RoomId,
) -> Bool {
  are_separate(allowed, found.routes, start, end)
    and (every rival: List<Route> {
      if are_separate(allowed, rival, start, end) { rival.size <= found.routes.size }
    })
    and found.gates.size == found.routes.size
    and (every gate in found.gates { allowed.has(gate) })
    and seals(allowed, found.gates, start, end)
    and shut_out(allowed, found.gates, start, end)
}

// As many separate approaches as there can be, with the quickest first.
pub fn separate_approaches(allowed: [Step], start: RoomId, end: RoomId) -> Approaches {
  require start != end
  claim are_all_there_are(allowed, result, start, end)
  claim result.routes.is_empty() == not is_reachable(allowed, start, end)

  proposal = flow.best_flow(allowed, start, end)
  found = split_into_routes(allowed, proposal.steps, start, end)
  gates = allowed.filter(step => enters(step, proposal.far_side))

  // Each route needs a gate to itself, so equal counts show that there can be no more routes.
  is_fenced = proposal.far_side.has(end) and not proposal.far_side.has(start)
  if not is_fenced or gates.size != found.size { panic("the flow missed an approach") }

  prove every path: List<Step> {
    if leads(allowed, path, start, end) {
      any gate in gates { path.has(gate) }
    }
  } by {
    crosses_the_fence(allowed, proposal.far_side, path, start, end)
  }

  prove every rival: List<Route> {
    if are_separate(allowed, rival, start, end) { rival.size <= gates.size }
  } by {
    one_gate_each(allowed, gates, rival, start, end)
  }

  proof sealed_is_shut_out(allowed, gates, start, end)
  Approaches { routes: found, gates }
}

fn enters(step: Step, rooms: Set<RoomId>) -> Bool {
  rooms.has(step.to) and not rooms.has(step.from)
}

// Takes out one route after another, along with its corridors.
fn split_into_routes(allowed: [Step], proposed: [Step], start: RoomId, end: RoomId) -> List<Route> {
  claim are_separate(allowed, result, start, end)

  var found = List<Route>(), unused = proposed.filter(step => allowed.has(step))
  while routes.fastest(unused, start, end) is some(route) {
    invariant every earlier in found { share_no_corridor(earlier.steps, unused) }

    proof still_leads(unused, allowed, route.steps, start, end)
    unused.retain(step => route.steps.all(used => used.corridor != step.corridor))
    found.push(route)
  }

  found
}

proof fn still_leads(fewer: [Step], more: [Step], path: [Step], start: RoomId, end: RoomId) {
  require leads(fewer, path, start, end)
  require every step in fewer { more.has(step) }
  claim leads(more, path, start, end)
  claim every step in path { fewer.has(step) }

  if path.last() is some(last) {
    still_leads(fewer, more, path[..path.size - 1], start, last.from)
  }
}

proof fn crosses_the_fence(
  allowed: [Step],
  inside: Set<RoomId>,
  path: [Step],
  start: RoomId,
  end: RoomId,
) {
  require leads(allowed, path, start, end) and not inside.has(start)
  claim if inside.has(end) {
    any step in path { allowed.has(step) and enters(step, inside) }
  }

  if path.last() is some(last) {
    crosses_the_fence(allowed, inside, path[..path.size - 1], start, last.from)
  }
}

proof fn sealed_is_shut_out(allowed: [Step], gates: [Step], start: RoomId, end: RoomId) {
  require seals(allowed, gates, start, end)
  claim shut_out(allowed, gates, start, end)

  others = allowed.filter(step => gates.all(gate => gate.corridor != step.corridor))
  prove every path: List<Step> {
    if leads(others, path, start, end) { false }
  } by {
    still_leads(others, allowed, path, start, end)
  }
}

spec fn gate_of(gates: [Step], route: Route) -> Int {
  gates.find_where(gate => route.steps.has(gate)) else gates.size
}

proof fn one_gate_each(allowed: [Step], gates: [Step], list: [Route], start: RoomId, end: RoomId) {
  require seals(allowed, gates, start, end) and are_separate(allowed, list, start, end)
  claim list.size <= gates.size

  pigeonhole_in_range(list, route => gate_of(gates, route), 0, gates.size)
}

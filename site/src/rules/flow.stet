// Chooses the steps for as many separate routes as there can be, in the least total time. This is a
// minimum-cost maximum flow in which each corridor carries one route. Nothing here is proved: it
// only proposes an answer, which approaches.stet then checks.
import ./corridors { CorridorId, RoomId, Step }

// No further route can get into `far_side`, which is the smallest such set of rooms around the end.
pub data Flow { steps: List<Step>, far_side: Set<RoomId> }

// A new route may take a free corridor. It may also go backward along an earlier route, which frees
// that corridor and swaps the rest of the two routes.
data Move { step: Step, is_undo: Bool }

fn Move.from(self) -> RoomId {
  if @is_undo { @step.to } else { @step.from }
}

fn Move.to(self) -> RoomId {
  if @is_undo { @step.from } else { @step.to }
}

fn Move.cost(self) -> Int {
  if @is_undo { 0 - @step.time } else { @step.time }
}

pub fn best_flow(allowed: [Step], start: RoomId, end: RoomId) -> Flow {
  require start != end

  var taken = Map<CorridorId, Step>()
  while cheapest_moves(open_moves(allowed, taken), start, end) is some(moves) {
    for move in moves {
      if move.is_undo {
        _ = taken.swap_remove(move.step.corridor)
      } else {
        taken[move.step.corridor] = move.step
      }
    }
  }

  Flow { steps: taken.values(), far_side: rooms_that_reach(open_moves(allowed, taken), end) }
}

fn open_moves(allowed: [Step], taken: Map<CorridorId, Step>) -> List<Move> {
  free = allowed.filter(step => not taken.has(step.corridor))
  free.map(step => Move { step, is_undo: false })
    + taken.values().map(step => Move { step, is_undo: true })
}

// Undoing a step saves time, so this search, unlike the one in routes.stet, has negative costs.
fn cheapest_moves(moves: [Move], start: RoomId, end: RoomId) -> List<Move>? {
  var costs = Map<RoomId, Int>(), came_by = Map<RoomId, Move>(), has_improved = true
  costs[start] = 0
  while has_improved {
    has_improved = false
    for move in moves {
      cost = (costs.get(move.from()) else continue) + move.cost()
      if costs.get(move.to()) is some(best) and best <= cost { continue }
      costs[move.to()] = cost
      came_by[move.to()] = move
      has_improved = true
    }
  }

  var path = List<Move>(), room = end
  while room != start {
    move = try came_by.get(room)
    path.push(move)
    room = move.from()
  }

  path
}

fn rooms_that_reach(moves: [Move], end: RoomId) -> Set<RoomId> {
  var rooms = Set.of([end])
  loop {
    known = rooms.size
    for move in moves {
      if rooms.has(move.to()) { rooms.add(move.from()) }
    }

    if rooms.size == known { return rooms }
  }
}

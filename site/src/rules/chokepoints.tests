import ./corridors { Corridor, legal_steps }
import ./model { Sample, drop, hall }

fn between(list: [Corridor], start: RoomId, end: RoomId) -> List<RoomId> {
  chokepoints(legal_steps(model.numbered(list)), start, end)
}

test "each room along a single way is a chokepoint, apart from its ends" {
  expect between([hall(0, 2), hall(2, 1), hall(1, 3)], 0, 3) == [2, 1]
}

test "a room isn't a chokepoint if there's a way around it, however slow" {
  expect between([hall(0, 1), hall(1, 2), hall(0, 2, 600)], 0, 2).is_empty()
}

test "a drop is a way around in one direction only" {
  list = [hall(0, 1), hall(1, 2), drop(2, 0, 9)]
  expect between(list, 0, 2) == [1]
  expect between(list, 2, 0).is_empty()
}

test "a team that's already cut off has no chokepoints" {
  expect between([hall(0, 1), drop(2, 1)], 0, 2).is_empty()
}

test "the chokepoints are the rooms that every path has" (samples: List<Sample>) {
  list = model.sampled(samples)
  walks = model.every_walk(list, 0, 1)
  expected = [2, 3, 4, 5].filter(room => walks.size > 0 and walks.all(walk => walk.rooms.has(room)))
  expect between(list, 0, 1).sorted() == expected
}

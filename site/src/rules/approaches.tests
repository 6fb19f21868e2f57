import random
import ./corridors { Corridor, Kind, Seconds, legal_steps }
import ./model { Sample, Walk, drop, hall }

fn between(list: [Corridor], start: RoomId, end: RoomId) -> Approaches {
  separate_approaches(legal_steps(model.numbered(list)), start, end)
}

fn times(found: Approaches) -> List<Int> { found.routes.map(route => route.time) }

test "approaches may share a room, but not a corridor" {
  expect times(between([hall(0, 1), hall(0, 1, 2), hall(1, 2), hall(1, 2, 2)], 0, 2)) == [200, 400]
  expect times(between([hall(0, 1), hall(1, 2), hall(1, 2, 2)], 0, 2)) == [200]
}

test "the fastest route is given up when it would block two others" {
  list = [hall(0, 1), drop(1, 2), hall(2, 3), hall(0, 2, 5), hall(1, 3, 6)]
  expect times(between(list, 0, 3)) == [600, 700]
}

test "a drop out of the objective is no approach to it" {
  expect times(between([hall(0, 1, 4), drop(1, 0)], 0, 1)) == [400]
  expect between([drop(1, 0)], 0, 1) == Approaches {}
}

test "the gates are as near to the objective as they can be" {
  list = [hall(0, 1), hall(1, 2), hall(2, 3), hall(2, 3)]
  expect between(list, 0, 3).gates.map(gate => gate.corridor) == [1]
}

fn most_separate(walks: [Walk]) -> Int {
  var most = 0
  for at, walk in walks {
    others = walks[at + 1..].filter(other => not other.used.any(id => walk.used.has(id)))
    most = max(most, 1 + most_separate(others))
  }

  most
}

test "the count matches the best of all sets of paths" (samples: List<Sample>) {
  list = model.sampled(samples)
  for end in 1..model.room_count {
    found = times(between(list, 0, end))
    expect found.size == most_separate(model.every_walk(list, 0, end))
    expect found == found.sorted()
  }
}

type RoomCount = Int where 2 <= it <= 120

// No model is needed here, since a wrong count would fail the check in separate_approaches.
test "the search finishes and passes its check on maps of any allowed size" (
  seed: u32,
  rooms: RoomCount,
) {
  var rng = random.new(seed), list = List<Corridor>()
  (reach, longest) = (1 + rng.below(rooms - 1), [1, 4, 59_991][rng.below(3)])
  for _ in 0..rng.below(min(6 * rooms, 300) + 1) {
    from = rng.below(rooms)
    list.push(Corridor {
      from,
      to: (from + 1 + rng.below(reach)) % rooms,
      kind: Kind.all[rng.below(3)],
      time: Seconds.units(10 + rng.below(longest)),
      time_down: Seconds.units(10 + rng.below(longest)),
      is_closed: rng.below(10) == 0,
    })
  }

  found = times(between(list, 0, rooms / 2))
  expect found == found.sorted()
}

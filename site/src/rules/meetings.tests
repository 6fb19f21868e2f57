import ./corridors { Corridor, legal_steps }
import ./model { Sample, drop, hall, ladder }

// The attackers start in room 0, and the defenders in room 1.
fn meetings_in(list: [Corridor]) -> List<Meeting> { meetings(Race(model.numbered(list), 0, 1)) }

test "teams meet partway along a corridor, nearer to the end that's entered later" {
  expect meetings_in([hall(0, 2, 2), hall(1, 2, 8)]) == [
    Meeting {
      time: 500,
      place: :head_on(
        Step { corridor: 1, from: 2, to: 1, time: 800 },
        Fraction { part: 600, whole: 1600 },
      ),
    },
  ]
}

test "the team that climbs a ladder gets less of it" {
  expect meetings_in([ladder(0, 1, 6, 2)])
    is [Meeting { time: 150, place: :head_on(_, Fraction { part: 200, whole: 800 }) }]
  expect meetings_in([ladder(1, 0, 6, 2)])
    is [Meeting { time: 150, place: :head_on(_, Fraction { part: 600, whole: 800 }) }]
}

test "a tie marks the room where it happens, and not the rooms beyond" {
  expect meetings_in([hall(0, 2, 3), hall(1, 2, 3), hall(2, 3)])
    == [Meeting { time: 300, place: :room(2) }]
}

test "a room beyond a tie is marked if one team also comes into it by a way of its own" {
  expect meetings_in([hall(0, 2, 3), hall(1, 2, 3), hall(2, 3), hall(0, 3, 4)])
    == [Meeting { time: 300, place: :room(2) }, Meeting { time: 400, place: :room(3) }]
}

test "every corridor between the two sides has its own meeting" {
  found = meetings_in([hall(0, 1, 8), hall(1, 0, 2), hall(0, 1, 2), drop(1, 0, 3)])
  expect found.map(it => it.time) == [100, 100, 300, 400]
}

test "nobody meets halfway down a drop" {
  expect meetings_in([drop(0, 1, 4)]) is [Meeting { time: 400, place: :landing(_, :attackers) }]
  expect meetings_in([drop(1, 0, 4)]) is [Meeting { time: 400, place: :landing(_, :defenders) }]
}

test "teams that start together meet at once, and teams that are apart never do" {
  by_id = model.numbered([hall(0, 2)])
  expect meetings(Race(by_id, 0, 0)) == [Meeting { time: 0, place: :room(0) }]
  expect meetings(Race(by_id, 0, 1)).is_empty()
  expect meetings(Race(by_id, 0, none)).is_empty()
}

// Whether the ground that one team could have covered by this time touches the other's.
fn could_touch(list: [Corridor], attackers: [Int?], defenders: [Int?], now: F64) -> Bool {
  for room in 0..model.room_count {
    if attackers[room] is some(a) and defenders[room] is some(d) and F64(max(a, d)) <= now {
      return true
    }
  }

  for corridor in list.filter(it => it.kind != :drop) {
    down = if corridor.kind == :ladder { corridor.time_down } else { corridor.time }
    for (first, second) in [(attackers, defenders), (defenders, attackers)] {
      forward = (now - F64(first[corridor.from] else continue)) / F64(corridor.time.units)
      backward = (now - F64(second[corridor.to] else continue)) / F64(down.units)
      if forward >= 0.0 and backward >= 0.0 and forward + backward >= 1.0 { return true }
    }
  }

  false
}

test "first contact is the first moment at which the teams could touch" (samples: List<Sample>) {
  list = model.sampled(samples)
  attackers = List.filled_by(model.room_count, room => model.least_time(list, 0, room))
  defenders = List.filled_by(model.room_count, room => model.least_time(list, 1, room))
  if meetings_in(list).first() is some(first) {
    expect not could_touch(list, attackers, defenders, F64(first.time) - 0.01)
    expect could_touch(list, attackers, defenders, F64(first.time) + 0.99)
  } else {
    expect not could_touch(list, attackers, defenders, 1e9)
  }
}

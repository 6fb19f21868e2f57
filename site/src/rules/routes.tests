import ./corridors { Corridor, legal_steps }
import ./model { Sample, drop, hall, ladder }

fn time_between(list: [Corridor], start: RoomId, end: RoomId) -> Hundredths? {
  spread_from(legal_steps(model.numbered(list)), start).time_to(end)
}

test "two quick corridors beat one slow one" {
  expect time_between([hall(0, 2, 9), hall(1, 2, 3.25), hall(1, 0, 4)], 0, 2) == 725
}

test "a drop goes down and never up" {
  expect time_between([drop(0, 1, 0.5)], 0, 1) == 50
  expect time_between([drop(0, 1, 0.5)], 1, 0) is none
  expect time_between([drop(0, 1, 0.5), hall(0, 1, 20)], 1, 0) == 2000
}

test "a ladder has one time up and another down" {
  expect time_between([ladder(0, 1, 6, 2)], 0, 1) == 600
  expect time_between([ladder(0, 1, 6, 2)], 1, 0) == 200
}

test "nobody uses a closed corridor" {
  closed = Corridor { ..hall(0, 1), is_closed: true }
  expect time_between([closed], 0, 1) is none
  expect time_between([closed], 1, 0) is none
}

test "arrival times match the best of all paths" (samples: List<Sample>) {
  list = model.sampled(samples)
  for room in 0..model.room_count {
    expect time_between(list, 0, room) == model.least_time(list, 0, room)
  }
}

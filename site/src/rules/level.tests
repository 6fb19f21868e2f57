import ./model { hall, ladder }

fn with_rooms(count: Int) -> Level {
  var level = Level("Test")
  for _ in 0..count { _ = level.add_room(Spot { x: 0, y: 0 }) }
  level
}

test "removing a room removes its corridors, its start and its objective" {
  var level = with_rooms(3)
  level.add_corridor(hall(1, 2))
  kept = level.add_corridor(hall(2, 3))
  level.toggle_start(:attackers, 1)
  level.toggle_start(:defenders, 3)
  level.toggle_objective(1)
  level.toggle_objective(2)
  expect level.objective_letter(2) == "B"

  level.remove_room(1)
  expect level.corridors.keys() == [kept]
  expect level.attackers is none and level.defenders == 3
  expect level.objectives == [2] and level.objective_letter(2) == "A"
}

test "a corridor needs two different rooms" {
  var level = with_rooms(2)
  expect level.add_corridor(hall(1, 1)) fails Refusal.bad_corridor
  expect level.add_corridor(hall(1, 3)) fails Refusal.bad_corridor
}

test "a full map refuses more" {
  var level = with_rooms(120)
  for _ in 0..300 { level.add_corridor(hall(1, 2)) }
  for room in 1..=6 { level.toggle_objective(room) }
  expect level.add_room(Spot { x: 0, y: 0 }) fails Refusal.too_many_rooms
  expect level.add_corridor(hall(1, 2)) fails Refusal.too_many_corridors
  expect level.toggle_objective(7) fails Refusal.too_many_objectives
}

test "a room with no name goes by its number" {
  var level = with_rooms(2)
  level.rename_room(1, " Vault ")
  level.rename_room(2, "  ")
  expect level.room_name(1) == "Vault" and level.room_name(2) == "Room 2"
}

test "a map reads back from JSON, unless it breaks a rule" {
  var level = with_rooms(2)
  level.add_corridor(ladder(1, 2, 6.25, 2))
  saved = json.encode(level)
  expect json.try_decode<Level>(saved) == level
  expect json.try_decode<Level>(saved.replace(`"to":2`, `"to":7`)) is none
  expect json.try_decode<Level>(saved.replace("6.25", "-1")) is none
}

test "a pair of rooms can have one sightline, whichever way it's drawn and even if it's blocked" {
  var level = with_rooms(3)
  id = level.add_sightline(1, 2)
  if each(false, true) { level.toggle_blocked(id) }
  expect level.add_sightline(1, 2) fails Refusal.second_sightline
  expect level.add_sightline(2, 1) fails Refusal.second_sightline
  expect level.add_sightline(3, 3) fails Refusal.bad_sightline
  expect level.add_sightline(3, 4) fails Refusal.bad_sightline
  level.remove_sightline(id)
  level.add_sightline(2, 1)
  expect level.sightlines.values() == [Sightline { from: 2, to: 1 }]
}

test "removing a room removes the sightlines from it and to it" {
  var level = with_rooms(3)
  level.add_sightline(1, 2)
  kept = level.add_sightline(2, 3)
  level.add_sightline(3, 1)
  level.remove_room(1)
  expect level.sightlines.keys() == [kept]
}

test "a map can have 200 sightlines" {
  var level = with_rooms(102)
  for at in 0..200 { level.add_sightline(1 + at / 100, 3 + at % 100) }
  expect level.add_sightline(1, 2) fails Refusal.too_many_sightlines
}

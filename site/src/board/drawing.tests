import ../rules/model { hall }

fn two_rooms(apart: level.Coordinate, list: [Corridor]) -> Drawing {
  var map = Level("")
  _ = map.add_room(Spot { x: 0, y: 0 })
  _ = map.add_room(Spot { x: apart, y: 0 })
  for corridor in list { map.add_corridor(corridor) }
  Drawing(map)
}

test "a corridor runs from wall to wall" {
  expect two_rooms(400, [hall(1, 2)]).corridors[1].curve.svg() == "M 54.0 0.0 Q 200.0 0.0 346.0 0.0"
}

test "corridors between the same rooms bow apart, whichever way they run" {
  drawing = two_rooms(400, [hall(1, 2), hall(2, 1)])
  expect drawing.corridors.map((_, it) => it.curve.at(0.5).svg()) == ["200.0 25.0", "200.0 -25.0"]
}

test "rooms on top of each other can still be drawn" {
  expect two_rooms(0, [hall(1, 2)]).corridors[1].curve.svg() == "M 0.0 0.0 Q 0.0 0.0 0.0 0.0"
}

test "a drop's arrowheads point the way that it goes" {
  expect two_rooms(140, [model.drop(1, 2)]).corridors[1].markings()
    == "M 61.0 -8.0 L 70.0 0.0 L 61.0 8.0"
}

test "a sightline bows out past the corridors between its rooms, and moves none of them" {
  (count, middle) = each((0, "200.0 65.0"), (1, "200.0 65.0"), (2, "200.0 90.0"))
  list = List.filled(count, hall(1, 2))
  var map = Level("")
  for x in [0, 400] { _ = map.add_room(Spot { x, y: 0 }) }
  for corridor in list { map.add_corridor(corridor) }
  if each(true, false) { map.add_sightline(1, 2) } else { map.add_sightline(2, 1) }
  expect Drawing(map).sightlines[0].curve.at(0.5).svg() == middle
  expect Drawing(map).corridors == two_rooms(400, list).corridors
}

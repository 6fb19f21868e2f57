// Where the corridors' times are written, as Chromium measures them.
import random
import test_tabs { BoundingBox, css }
import ../helpers { open_saved }
import ../rules/corridors { Corridor, Kind }
import ../rules/level { Level, Spot }
import ../rules/model { hall }
import ./curves { Point }
import ./drawing { Drawing }

with test_tabs

fn with_rooms(spots: [Spot]) -> Level {
  var map = Level("")
  for spot in spots { _ = map.add_room(spot) }
  map
}

test "a room that a corridor passes close to covers none of its time" {
  var map =
    with_rooms([Spot { x: 0, y: 0 }, Spot { x: 600, y: 0 }, Spot { x: 300, y: each(-40, 40) }])
  map.add_corridor(hall(1, 2, 8))
  tab = open_saved([map], 0)
  expect tab.texts(css(".way text")) == ["8 s"]
  time = tab.bounding_box(css(".way text"))
  expect not tab.bounding_boxes(css(".room")).any(room => room.overlaps(time))
}

// Its first two rooms are at opposite corners, and the rest anywhere between.
fn crowded_map(edit dice: random.Rng) -> Level {
  var map = with_rooms([Spot { x: 0, y: 0 }, Spot { x: 800, y: 500 }])
  for _ in 0..10 {
    spot = Spot { x: dice.below(41) * 20, y: dice.below(26) * 20 }
    _ = map.add_room(spot, ["", "The Long Winding Gallery"][dice.below(2)])
  }

  for _ in 0..14 {
    from = dice.below(12)
    map.add_corridor(Corridor {
      from: from + 1,
      to: (from + 1 + dice.below(11)) % 12 + 1,
      kind: Kind.all[dice.below(3)],
      time: if dice.below(2) == 0 { 8 } else { 588.88 },
      is_closed: dice.below(6) == 0,
    })
  }

  map.toggle_start(:attackers, 3)
  map.toggle_start(:defenders, 3 + dice.below(3))
  for room in 6..10 { map.toggle_objective(room) }
  map
}

fn middle(box: BoundingBox) -> Point {
  Point { x: box.x + box.width / 2.0, y: box.y + box.height / 2.0 }
}

test "each time is beside its corridor, and no part of a room covers it if there's a clear place" {
  set_time_limit(120s)
  var dice = random.new(each(1..=12))
  map = crowded_map(edit dice)
  tab = open_saved([map], 0)
  [first, second, ..] = tab.bounding_boxes(css(".walls")) else panic("it has rooms")
  (origin, scale) = (middle(first), (middle(second).x - middle(first).x) / 800.0)
  rooms = tab.bounding_boxes(css(".room"))
  parts = tab.bounding_boxes(css(".walls, .cordon, .tag, .objective-pin"))
  (times, texts) = (tab.bounding_boxes(css(".way text")), tab.texts(css(".way text")))
  expect times.size == map.corridors.size

  for at, shape in Drawing(map).corridors.values() {
    time = times[at]
    var is_beside = false, has_clear_place = false
    for step in 0..=400 {
      for gap in [17.0, -17.0] {
        place = origin.moved(shape.beside(shape.curve.at(F64(step) / 400.0), texts[at], gap), scale)
        if place.distance_to(middle(time)) < 14.0 * scale { is_beside = true }

        // The page can only estimate a text's size, so a place has to have some room to spare.
        (width, height) = (time.width * 1.4 + 12.0, time.height + 12.0)
        roomy = BoundingBox { x: place.x - width / 2.0, y: place.y - height / 2.0, width, height }
        if not rooms.any(room => room.overlaps(roomy)) { has_clear_place = true }
      }
    }

    expect is_beside
    expect not (has_clear_place and parts.any(part => part.overlaps(time)))
  }
}

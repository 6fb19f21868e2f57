// Where the corridors' times are written, as Chromium measures them.
import random
import test_tabs { BoundingBox, css }
import ../helpers { choose, open_map, open_saved }
import ../rules/corridors { Corridor, Kind }
import ../rules/examples
import ../rules/forecast { Forecast }
import ../rules/level { Level, Spot }
import ../rules/model { hall }
import ../sample_maps { built }
import ./curves { Point }
import ./drawing { Drawing }

with test_tabs

fn with_rooms(spots: [Spot]) -> Level {
  var map = Level("")
  for spot in spots { _ = map.add_room(spot) }
  map
}

test "a room that a corridor passes close to covers none of its time" {
  var map =
    with_rooms([Spot { x: 0, y: 0 }, Spot { x: 600, y: 0 }, Spot { x: 300, y: each(-40, 40) }])
  map.add_corridor(hall(1, 2, 8))
  tab = open_saved([map], 0)
  expect tab.texts(css(".way text")) == ["8 s"]
  time = tab.bounding_box(css(".way text"))
  expect not tab.bounding_boxes(css(".room")).any(room => room.overlaps(time))
}

test "a time slides clear of the defenders' tag when that stands on the attackers'" {
  tab = open_map(
    built(
      "Loft",
      [("West", 0, 0), ("East", 600, 0), ("Loft", 300, 40)],
      [hall(1, 2, 8)],
      attackers: 3,
    )
  )
  label = css(".way text", text: "8 s")
  expect (tab.attribute(label, "x"), tab.attribute(label, "y")) == (some("300"), some("-24"))
  choose(tab, "Loft")
  tab.click("Defenders start here")
  expect tab.attribute(label, "x") != "300" and tab.attribute(label, "y") == "-24"
  (time, tags) = (tab.bounding_box(label), tab.bounding_boxes(css(".tag")))
  expect tags.size == 2 and not tags.any(tag => tag.overlaps(time))
}

// Where the first corridor's time is written, if it joins rooms that are 600 apart.
fn written_past(others: [Spot]) -> Text {
  var map = with_rooms([Spot { x: 0, y: 0 }, Spot { x: 600, y: 0 }] + others)
  map.add_corridor(hall(1, 2, 8))
  center(uncovered(map, []).corridors[1]).svg()
}

fn row_of_rooms(y: level.Coordinate) -> List<Spot> {
  List.filled_by(5, at => Spot { x: 100 + at * 100, y })
}

test "a time stays in the middle, or slides along, or changes sides, or has nowhere to go" {
  expect written_past([Spot { x: 300, y: 40 }]) == "300.0 -24.0"

  // This room's wall is at 266, so a time 30 wide and 8 away from it is at 243 or just before.
  expect written_past([Spot { x: 320, y: -40 }]) == "242.8 -24.0"
  expect written_past(row_of_rooms(-40)) == "300.0 24.0"
  expect written_past(row_of_rooms(-40) + row_of_rooms(40)) == "300.0 -24.0"
}

test "a time that moves doesn't land on another" {
  var map = with_rooms([
    Spot { x: 0, y: 0 },
    Spot { x: 600, y: 0 },
    Spot { x: 320, y: -40 },
    Spot { x: 200, y: -220 },
    Spot { x: 200, y: 180 },
  ])
  for corridor in [hall(1, 2, 8), hall(4, 5, 8)] { map.add_corridor(corridor) }
  [moved, other] = open_saved([map], 0).bounding_boxes(css(".way text")) else panic("it has two")
  expect not moved.overlaps(other)
}

// Its first two rooms are at opposite corners, and the rest anywhere between.
fn crowded_map(edit dice: random.Rng) -> Level {
  var map = with_rooms([Spot { x: 0, y: 0 }, Spot { x: 800, y: 500 }])
  for _ in 0..10 {
    spot = Spot { x: dice.below(41) * 20, y: dice.below(26) * 20 }
    _ = map.add_room(spot, ["", "The Long Winding Gallery"][dice.below(2)])
  }

  for _ in 0..14 {
    from = dice.below(12)
    map.add_corridor(Corridor {
      from: from + 1,
      to: (from + 1 + dice.below(11)) % 12 + 1,
      kind: Kind.all[dice.below(3)],
      time: if dice.below(2) == 0 { 8 } else { 588.88 },
      is_closed: dice.below(6) == 0,
    })
  }

  map.toggle_start(:attackers, 3)
  map.toggle_start(:defenders, 3 + dice.below(3))
  for room in 6..10 { map.toggle_objective(room) }
  map
}

fn middle(box: BoundingBox) -> Point {
  Point { x: box.x + box.width / 2.0, y: box.y + box.height / 2.0 }
}

test "each time is beside its corridor, and no part of a room covers it if there's a clear place" {
  set_time_limit(120s)
  var dice = random.new(each(1..=12))
  map = crowded_map(edit dice)
  tab = open_saved([map], 0)
  [first, second, ..] = tab.bounding_boxes(css(".walls")) else panic("it has rooms")
  (origin, scale) = (middle(first), (middle(second).x - middle(first).x) / 800.0)
  rooms = tab.bounding_boxes(css(".room"))
  parts = tab.bounding_boxes(css(".walls, .cordon, .tag, .objective-pin"))
  (times, texts) = (tab.bounding_boxes(css(".way text")), tab.texts(css(".way text")))
  expect times.size == map.corridors.size

  for at, shape in Drawing(map).corridors.values() {
    time = times[at]
    var is_beside = false, has_clear_place = false
    for step in 0..=400 {
      for side in [17.0, -17.0] {
        place =
          origin.moved(shape.beside(shape.curve.at(F64(step) / 400.0), texts[at], side), scale)
        if place.distance_to(middle(time)) < 14.0 * scale { is_beside = true }

        // The page can only estimate a text's size, so a place has to have some room to spare.
        (width, height) = (time.width * 1.4 + 12.0, time.height + 12.0)
        roomy = BoundingBox { x: place.x - width / 2.0, y: place.y - height / 2.0, width, height }
        if not rooms.any(room => room.overlaps(roomy)) { has_clear_place = true }
      }
    }

    expect is_beside
    expect not (has_clear_place and parts.any(part => part.overlaps(time)))
  }
}

test "the examples' times are all in the middle of their corridors" {
  map = each(examples.all)
  shapes = uncovered(map, Forecast(map.layout()).chokepoints().keys())
  expect shapes.corridors.values().map(center) == Drawing(map).corridors.values().map(center)
}

// The largest map, with its rooms in one unbroken row, so that no time has anywhere to go.
fn wall_of_rooms() -> Level {
  var map = with_rooms(List.filled_by(120, at => Spot { x: at * 120 - 7000, y: 0 }))
  for at in 0..300 { map.add_corridor(hall(at % 20 + 1, 120 - at / 20)) }
  map
}

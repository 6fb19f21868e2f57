// Where the corridors' times are written, as Chromium measures them.
import test_tabs { BoundingBox, css }
import ../helpers { open_saved }
import ../rules/level { Level, Spot }
import ../rules/model { hall }

with test_tabs

fn with_rooms(spots: [Spot]) -> Level {
  var map = Level("")
  for spot in spots { _ = map.add_room(spot) }
  map
}

test "a room that a corridor passes close to covers none of its time" {
  var map =
    with_rooms([Spot { x: 0, y: 0 }, Spot { x: 600, y: 0 }, Spot { x: 300, y: each(-40, 40) }])
  map.add_corridor(hall(1, 2, 8))
  tab = open_saved([map], 0)
  expect tab.texts(css(".way text")) == ["8 s"]
  time = tab.bounding_box(css(".way text"))
  expect not tab.bounding_boxes(css(".room")).any(room => room.overlaps(time))
}

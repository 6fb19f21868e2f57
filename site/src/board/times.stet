// Keeps each corridor's time out from behind the rooms, which are drawn over it.
import ../rules/corridors { RoomId }
import ../rules/level { Level }
import ../rules/race { Team }
import ../wording
import ./badges
import ./curves { Curve, Point }
import ./drawing { CorridorShape, Drawing, RoomShape, room_height }

// How far a time stands from its corridor, and how far it likes to be from a room.
const gap = 17.0
const margin = 7.0

// How far the strokes in pieces.css are taken to reach past a room's outline, and past its pin.
const wall_stroke = 1.0
const pin_stroke = 2.0

data Area { center: Point, half_width: F64, half_height: F64 }

fn Area.overlaps(self, other: Area) -> Bool {
  (@center.x - other.center.x).abs() < @half_width + other.half_width
    and (@center.y - other.center.y).abs() < @half_height + other.half_height
}

fn Area.grown(self, across: F64, down: F64) -> Area {
  Area { ..self, half_width: @half_width + across, half_height: @half_height + down }
}

// The middle of a corridor's time.
pub fn center(shape: CorridorShape) -> Point { time_area(shape).center }

// The font is the device's, so this allows for a wide one.
fn time_area(shape: CorridorShape) -> Area {
  text = wording.corridor_label(shape.corridor)
  Area {
    center: shape.beside(shape.curve.at(shape.label_share), text, gap),
    half_width: F64(text.char_count()) * 5.0,
    half_height: 11.0,
  }
}

// All that RoomPiece draws for a room.
fn room_areas(room: RoomShape, map: Level, is_chokepoint: Bool) -> List<Area> {
  (x, y) = (room.center.x, room.center.y)
  walls = Area { center: room.center, half_width: room.width / 2.0, half_height: room_height / 2.0 }
  outline = wall_stroke + if is_chokepoint { badges.cordon_padding } else { 0.0 }
  var areas: List<Area> = [walls.grown(outline, outline)]

  // A chokepoint's tag may change sides as the spread is played.
  offset = badges.chokepoint_tag_offset
  var tags: List<Int> = if is_chokepoint { [-offset, offset] } else { [] }
  for team in Team.all {
    if map.start(team) == room.id { tags.push(badges.start_tag_y(map, team)) }
  }

  (half_width, half_height) = (F64(badges.tag_width) / 2.0, F64(badges.tag_height) / 2.0)
  for down in tags {
    areas.push(Area { center: Point { x, y: y + F64(down) }, half_width, half_height })
  }

  if map.objectives.has(room.id) {
    (pin, reach) = (badges.pin_center(room), F64(badges.pin_radius) + pin_stroke)
    areas.push(Area {
      center: Point { x: x + pin.x, y: y + pin.y },
      half_width: reach,
      half_height: reach,
    })
  }

  areas
}

// Moves each time that a room crowds. It goes well clear of the rooms and the other times if it
// can, or else just clear of the rooms, or else it stays.
pub fn uncovered(map: Level, chokepoints: [RoomId]) -> Drawing {
  var shapes = Drawing(map)
  rooms = shapes.rooms.values().flat_map(it => room_areas(it, map, chokepoints.has(it.id)))
  var taken = rooms.map(it => it.grown(margin, margin)), crowded = List<CorridorShape>()
  for _, shape in shapes.corridors {
    time = time_area(shape)
    if taken[..rooms.size].any(it => it.overlaps(time)) {
      crowded.push(shape)
    } else {
      taken.push(time)
    }
  }

  for shape in crowded {
    just_clear = clear_of(shape, rooms) else continue
    moved = clear_of(shape, taken) else just_clear
    taken.push(time_area(moved))
    shapes.corridors[shape.id] = moved
  }

  shapes
}

// A meeting's time is written across from the corridor's, so changing sides is the last resort.
fn clear_of(shape: CorridorShape, areas: [Area]) -> CorridorShape? {
  turned = CorridorShape { ..shape, label_side: shape.label_side.turned_left().turned_left() }
  for side in [shape, turned] {
    time = time_area(side)
    (from, to) = (side.curve.at(side.label_share), time.center)
    path = side.curve.moved(from.direction_to(to), from.distance_to(to))
    shares = [0.0, 1.0].filter_map(end => first_clear(time, path, 0.5, end, areas))
    if shares.min_by(it => (it - 0.5).abs()) is some(label_share) {
      return CorridorShape { ..side, label_share }
    }
  }

  none
}

// Where a time is first clear, as it slides between two shares of a path. A stretch is halved until
// it's all clear, all behind one area, or too short to matter.
fn first_clear(time: Area, path: Curve, from: F64, to: F64, areas: [Area]) -> F64? {
  stretch = around(path.between(from, to))
  (across, down) = (stretch.half_width, stretch.half_height)
  there = Area { ..time, center: stretch.center }
  (touched_somewhere, touched_throughout) = (there.grown(across, down), there.grown(-across, -down))
  if areas.any(it => it.overlaps(touched_throughout)) { return none }
  near = areas.filter(it => it.overlaps(touched_somewhere))
  if near.is_empty() { return from }
  if max(across, down) < 0.25 { return none }
  middle = (from + to) / 2.0
  first_clear(time, path, from, middle, near) else first_clear(time, path, middle, to, near)
}

// A curve stays within its three points.
fn around(curve: Curve) -> Area {
  (a, b, c) = (curve.start, curve.bend, curve.end)
  low = Point { x: min(a.x, min(b.x, c.x)), y: min(a.y, min(b.y, c.y)) }
  high = Point { x: max(a.x, max(b.x, c.x)), y: max(a.y, max(b.y, c.y)) }
  middle = low.toward(high, 0.5)
  Area { center: middle, half_width: high.x - middle.x, half_height: high.y - middle.y }
}

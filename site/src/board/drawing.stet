// Where each room, corridor and sightline of a map is drawn.
import ../rules/corridors { Corridor, CorridorId, RoomId, Step }
import ../rules/level { Coordinate, Level, Spot, max_coordinate }
import ../rules/sightlines { Sightline, SightlineId }
import ./curves { Curve, Point }

pub const grid_step = 20.0
pub const room_height = 52.0
const least_room_width = 108.0
const letter_width = 9.2
const most_letters = 22
const lane_gap = 100.0

pub data RoomShape { key id: RoomId, label: Text, center: Point, width: F64 }

// The curve runs from wall to wall. Its time is written `label_share` of the way along, on the side
// that `label_side` points to.
pub data CorridorShape {
  key id: CorridorId,
  corridor: Corridor,
  curve: Curve,
  label_side: Point,
  label_share: F64 = 0.5,
}

// The curve runs from the middle of one room to the middle of the other, behind their walls.
pub data SightlineShape { key id: SightlineId, line: Sightline, curve: Curve }

pub data Drawing {
  rooms: Map<RoomId, RoomShape>,
  corridors: Map<CorridorId, CorridorShape>,
  sightlines: List<SightlineShape> = [],
}

pub fn point_of(spot: Spot) -> Point { Point { x: F64(spot.x), y: F64(spot.y) } }

// Rooms snap to a grid, and stay on the board.
pub fn nearest_spot(point: Point) -> Spot { Spot { x: snapped(point.x), y: snapped(point.y) } }

fn snapped(position: F64) -> Coordinate {
  ((position / grid_step).round() * grid_step).to_int_clamped(-max_coordinate, max_coordinate)
}

pub fn Drawing.new(map: Level) -> Drawing {
  rooms =
    Map.of_pairs(map.rooms.map((id, room) => (id, room_shape(id, map.room_name(id), room.spot))))
  var drawing = Drawing { rooms, corridors: Map() }
  by_rooms = bundles(map)
  for _, bundle in by_rooms {
    for place, id in bundle {
      lane = F64(place) - F64(bundle.size - 1) / 2.0
      drawing.corridors[id] = drawing.corridor_shape(id, map.corridors[id], lane)
    }
  }

  for id, line in map.sightlines {
    (first, second) = (min(line.from, line.to), max(line.from, line.to))
    curve =
      arc(rooms[first].center, rooms[second].center, by_rooms.get((first, second))?.size else 0)
    drawing.sightlines.push(SightlineShape { id, line, curve })
  }

  drawing
}

// A straight sightline would be hidden by the corridors that it looks along. So it bows out past
// any that join its own rooms, and past a meeting's time, across from a lone corridor's own.
fn arc(start: Point, end: Point, corridor_count: Int) -> Curve {
  lane = F64(max(corridor_count, 1) - 1) / 2.0 + 1.3
  side = end.direction_to(start).turned_left()
  Curve { start, bend: start.toward(end, 0.5).moved(side, lane * lane_gap), end }
}

fn room_shape(id: RoomId, name: Str, spot: Spot) -> RoomShape {
  label: Text = if name.char_count() > most_letters {
    "{name.first_chars(most_letters - 1)}…"
  } else {
    name
  }

  width = max(least_room_width, F64(label.char_count()) * letter_width + 24.0)
  RoomShape { id, label, center: point_of(spot), width }
}

// Groups the corridors that join the same two rooms, so that they can be drawn side by side.
fn bundles(map: Level) -> Map<(RoomId, RoomId), List<CorridorId>> {
  var found = Map<(RoomId, RoomId), List<CorridorId>>()
  for id, it in map.corridors {
    found.get_or_insert((min(it.from, it.to), max(it.from, it.to)), []).push(id)
  }

  found
}

// Lane 0 is straight, and the others bow out to either side of it.
fn Drawing.corridor_shape(self, id: CorridorId, corridor: Corridor, lane: F64) -> CorridorShape {
  (from, to) = (@rooms[corridor.from], @rooms[corridor.to])

  // The corridors in a bundle have to agree on which side is which, whichever way each one runs.
  (first, second) = if from.id < to.id {
    (from.center, to.center)
  } else {
    (to.center, from.center)
  }

  along = if lane < 0.0 { second.direction_to(first) } else { first.direction_to(second) }
  side = along.turned_left()
  bend = first.toward(second, 0.5).moved(side, lane.abs() * lane_gap)
  whole = Curve { start: from.center, bend, end: to.center }
  curve = whole.between(from.share_inside(whole), 1.0 - to.share_inside(whole.reversed()))
  CorridorShape { id, corridor, curve, label_side: side }
}

pub fn Drawing.room_near(self, point: Point, slack: F64) -> RoomId? {
  near = @rooms.values().filter(room => room.contains(point, slack))
  near.min_by(room => room.center.distance_to(point))?.id
}

// Spirals out from a point until there's space for a room.
pub fn Drawing.free_spot(self, around: Point) -> Spot {
  var point = around, angle = 0.0
  while @room_near(point, 80.0) is not none {
    angle += 0.5
    point = around.moved(Point { x: angle.cos(), y: angle.sin() }, angle * 8.0)
  }

  nearest_spot(point)
}

fn RoomShape.contains(self, point: Point, slack: F64 = 0.0) -> Bool {
  (point.x - @center.x).abs() <= @width / 2.0 + slack
    and (point.y - @center.y).abs() <= room_height / 2.0 + slack
}

// How much of a curve that starts in this room lies inside it, up to a half.
fn RoomShape.share_inside(self, curve: Curve) -> F64 {
  var inside = 0.0, outside = 0.5
  for _ in 0..20 {
    middle = (inside + outside) / 2.0
    if @contains(curve.at(middle)) { inside = middle } else { outside = middle }
  }

  inside
}

// The curve, turned to run the way that the step goes.
pub fn CorridorShape.along(self, step: Step) -> Curve {
  if step.from == @corridor.from { @curve } else { @curve.reversed() }
}

// The middle of some text that stands `gap` away from a point on the corridor. A negative gap puts
// it on the other side.
pub fn CorridorShape.beside(self, point: Point, text: Str, gap: F64) -> Point {
  reach = @label_side.x.abs() * F64(text.char_count()) * 4.0 + @label_side.y.abs() * 7.0
  point.moved(@label_side, if gap < 0.0 { gap - reach } else { gap + reach })
}

// A drop has arrowheads, and a ladder has rungs that get narrower toward its top.
pub fn CorridorShape.markings(self) -> Text {
  match @corridor.kind {
    :corridor => ""
    :drop => @curve.shares(26.0).map(share => stroke_across(@curve, share, 8.0, 9.0)).join(" ")
    :ladder => @curve.shares(11.0)
      .map(share => stroke_across(@curve, share, 13.0 - 7.0 * share, 0.0))
      .join(" ")
  }
}

fn stroke_across(curve: Curve, share: F64, half_width: F64, sweep: F64) -> Text {
  (middle, ahead) = (curve.at(share), curve.direction_at(share))
  (tail, left) = (middle.moved(ahead, -sweep), ahead.turned_left())
  "M {tail.moved(left, half_width).svg()} L {middle.svg()} L {tail.moved(left, -half_width).svg()}"
}

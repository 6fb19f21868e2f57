// Turns presses and drags on the board into edits and camera moves.
import extra/gestures { Pointers }
import ../board/curves { Point }
import ../board/drawing { nearest_spot }
import ../board/framing { Viewport }
import ../rules/corridors { RoomId }
import ../rules/level { Spot }
import ./camera
import ./editor { Piece }
import ./sketch
import ./tools

// A corridor that's let go this near to a room was meant for that room.
const aiming_slack = 24.0

// `grip` is where the room is held, measured from its middle.
type Gesture = idle | panning | moving(room: RoomId, grip: Point) | linking(from: RoomId)

// The point of the map that the pointer is over.
pub var position: Point? = none

var gesture = Gesture.idle
var taps = gestures.Taps.new()
var pointers = Pointers.new()

// A piece hears a press just before the board does, and leaves its name in `offered`.
var offered: Piece? = none
var pressed: Piece? = none

pub fn offer(piece: Piece) { @offered = piece }

pub fn press(event: PointerEvent) {
  @position = camera.point_under(event)
  @pressed = @offered.take()
  if event.button > 1 { return }

  // A finger doesn't take the focus from a field, and the field's entry is only saved once it goes.
  Window.focus("map")
  @pointers.press(event)
  if @gesture != :idle { abandon() }
  @gesture = :panning

  // The middle button only pans, and so does a second finger.
  if @pressed is some(:room(id)) and event.button == 0 and @pointers.count() == 1 {
    @gesture = grab(id, camera.point_under(event))
  }
}

fn grab(room: RoomId, point: Point) -> Gesture {
  if tools.tool.joins_rooms() { return :linking(room) }
  center = sketch.shapes.rooms[room].center
  :moving(room, Point { x: point.x - center.x, y: point.y - center.y })
}

pub fn move(event: PointerEvent) {
  @position = camera.point_under(event)
  motion = @pointers.move(event) else return
  match @gesture {
    :idle => {}
    :panning => camera.follow(motion, Viewport.of(event))
    :linking(room) => tools.start_link(room)
    :moving(room, grip) => sketch.preview(it => it.move_room(room, carried_to(event, grip)))
  }
}

pub fn lift(event: PointerEvent) {
  is_tap = @pointers.lift(event)
  if @pointers.count() > 0 { return }
  match replace(edit @gesture, :idle) {
    :idle => {}
    _ if is_tap => if event.button == 0 { tap(event) }
    :panning => {}
    :linking(_) => end_link(event)
    :moving(room, grip) => sketch.change(it => it.move_room(room, carried_to(event, grip)))
  }
}

// With the Select tool, a double click names a room, or adds one on bare ground.
fn tap(event: PointerEvent) {
  spot = nearest_spot(camera.point_under(event))
  is_double = @taps.is_double(event) and tools.tool == :select
  match @pressed {
    some(:room(_)) if is_double => Window.focus("room-name")
    some(piece) => tools.use_on(piece)
    none if is_double => tools.add_room(spot)
    none => tools.use_on_ground(spot)
  }
}

fn end_link(event: PointerEvent) {
  is_on_board = 0.0 <= event.x <= event.width and 0.0 <= event.y <= event.height
  if not is_on_board { return abandon() }
  point = camera.point_under(event)
  match sketch.shapes.room_near(point, aiming_slack) {
    some(room) => tools.link_to(:room(room))
    none => tools.link_to(:new_room(nearest_spot(point)))
  }
}

fn carried_to(event: PointerEvent, grip: Point) -> Spot {
  nearest_spot(camera.point_under(event).moved(grip, -1.0))
}

pub fn cancel(event: PointerEvent) {
  @pointers.cancel(event)
  abandon()
}

// Puts back whatever is being dragged. The pointer then does nothing until it's pressed again.
pub fn abandon() {
  @gesture = :idle
  tools.start_link(none)
  sketch.drop_preview()
}

pub fn turn_wheel(event: PointerEvent) {
  camera.follow(gestures.wheel(event, always_zooms: true), Viewport.of(event))
}

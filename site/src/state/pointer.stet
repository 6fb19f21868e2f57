// Turns presses and drags on the board into edits and camera moves.
import extra/gestures { Pointers }
import ../board/curves { Point }
import ../board/drawing { nearest_spot }
import ../board/framing { Viewport }
import ../rules/corridors { RoomId }
import ../rules/level { Spot }
import ./camera
import ./editor { Piece }
import ./sketch

// `grip` is where the room is held, measured from its middle.
type Gesture = idle | panning | moving(room: RoomId, grip: Point)

var gesture = Gesture.idle
var pointers = Pointers.new()

// A piece hears a press just before the board does, and leaves its name in `offered`.
var offered: Piece? = none
var pressed: Piece? = none

pub fn offer(piece: Piece) { @offered = piece }

pub fn press(event: PointerEvent) {
  @pressed = @offered.take()
  if event.button > 1 { return }

  // A finger doesn't take the focus from a field, and the field's entry is only saved once it goes.
  Window.focus("map")
  @pointers.press(event)
  sketch.drop_preview()
  @gesture = :panning

  // The middle button only pans, and so does a second finger.
  if @pressed is some(:room(id)) and event.button == 0 and @pointers.count() == 1 {
    @gesture = grab(id, camera.point_under(event))
  }
}

fn grab(room: RoomId, point: Point) -> Gesture {
  center = sketch.shapes.rooms[room].center
  :moving(room, Point { x: point.x - center.x, y: point.y - center.y })
}

pub fn move(event: PointerEvent) {
  motion = @pointers.move(event) else return
  match @gesture {
    :idle => {}
    :panning => camera.follow(motion, Viewport.of(event))
    :moving(room, grip) => {
      spot = carried_to(event, grip)
      sketch.preview(it => it.move_room(room, spot))
    }
  }
}

pub fn lift(event: PointerEvent) {
  is_tap = @pointers.lift(event)
  if @pointers.count() > 0 { return }
  match replace(edit @gesture, :idle) {
    :idle => {}
    _ if is_tap => if event.button == 0 { editor.select(@pressed) }
    :panning => {}
    :moving(room, grip) => {
      spot = carried_to(event, grip)
      sketch.change(it => it.move_room(room, spot))
    }
  }
}

fn carried_to(event: PointerEvent, grip: Point) -> Spot {
  nearest_spot(camera.point_under(event).moved(grip, -1.0))
}

pub fn cancel(event: PointerEvent) {
  @pointers.cancel(event)
  abandon()
}

// Puts back whatever is being dragged. The pointer then does nothing until it's pressed again.
pub fn abandon() {
  @gesture = :idle
  sketch.drop_preview()
}

pub fn turn_wheel(event: PointerEvent) {
  camera.follow(gestures.wheel(event, always_zooms: true), Viewport.of(event))
}

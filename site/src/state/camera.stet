// Which part of the map the board shows.
import extra/gestures { Motion }
import ../board/curves { Point }
import ../board/framing { Viewport, frame_height, frame_width, least_scale, most_scale }
import ./sketch

pub var place = framing.fitted(sketch.shapes)

pub fn fit() { @place = framing.fitted(sketch.shapes) }

pub fn follow(motion: Motion, viewport: Viewport) {
  @place.follow(viewport.motion_in_frame(motion), least_scale, most_scale)
}

pub fn zoom(scale: F64) {
  @place.follow(
    Motion { x: frame_width / 2.0, y: frame_height / 2.0, scale },
    least_scale,
    most_scale,
  )
}

// The arrows pan, + and - zoom, and 0 shows the whole map.
pub fn follow_key(event: KeyEvent) {
  motion = gestures.key(event, frame_width, frame_height) else return
  event.prevent_default()
  if event.key == "0" { fit() } else { @place.follow(motion, least_scale, most_scale) }
}

// The point of the map that's under the pointer.
pub fn point_under(event: PointerEvent) -> Point {
  in_frame = Viewport.of(event).point_in_frame(event.x, event.y)
  (x, y) = @place.point_under(in_frame.x, in_frame.y)
  Point { x, y }
}

pub fn middle() -> Point {
  (x, y) = @place.point_under(frame_width / 2.0, frame_height / 2.0)
  Point { x, y }
}

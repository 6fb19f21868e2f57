// The board's viewBox is a frame of a fixed size, which the browser scales to fit the page. A
// Placement says where the map is in that frame.
import extra/gestures { Motion, Placement }
import ./curves { Point }
import ./drawing { Drawing, room_height }

pub const frame_width = 1000.0
pub const frame_height = 680.0
pub const least_scale = 0.03
pub const most_scale = 5.0

const margin = 34.0

// Shows the whole map, without blowing up a small one.
pub fn fitted(shapes: Drawing) -> Placement {
  rooms = shapes.rooms.values()
  eyes = shapes.sightlines.map(it => it.curve.at(0.5))
  (xs, ys) = (eyes.map(it => it.x), eyes.map(it => it.y))
  left = (xs + rooms.map(it => it.center.x - it.width / 2.0)).min() else 0.0
  right = (xs + rooms.map(it => it.center.x + it.width / 2.0)).max() else 0.0
  top = (ys + rooms.map(it => it.center.y - room_height / 2.0)).min() else 0.0
  bottom = (ys + rooms.map(it => it.center.y + room_height / 2.0)).max() else 0.0
  across = frame_width / (right - left + 2.0 * margin)
  down = frame_height / (bottom - top + 2.0 * margin)
  scale = min(across, down).clamp(least_scale, 1.0)
  Placement {
    x: (frame_width - (left + right) * scale) / 2.0,
    y: (frame_height - (top + bottom) * scale) / 2.0,
    scale,
  }
}

// The board's size in screen pixels. The frame is in its middle, and as large as fits.
pub type Viewport { width: F64, height: F64 }

pub fn Viewport.of(event: PointerEvent) -> Viewport {
  Viewport { width: max(event.width, 1.0), height: max(event.height, 1.0) }
}

fn Viewport.scale(self) -> F64 { min(@width / frame_width, @height / frame_height) }

pub fn Viewport.point_in_frame(self, x: F64, y: F64) -> Point {
  Point {
    x: (x - @width / 2.0) / @scale() + frame_width / 2.0,
    y: (y - @height / 2.0) / @scale() + frame_height / 2.0,
  }
}

pub fn Viewport.motion_in_frame(self, motion: Motion) -> Motion {
  point = @point_in_frame(motion.x, motion.y)
  Motion { ..motion, x: point.x, y: point.y, dx: motion.dx / @scale(), dy: motion.dy / @scale() }
}

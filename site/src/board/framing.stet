// The board's viewBox is a frame of a fixed size, which the browser scales to fit the page. A
// Placement says where the map is in that frame.
import extra/gestures { Placement }
import ./drawing { Drawing, room_height }

pub const frame_width = 1000.0
pub const frame_height = 680.0
pub const least_scale = 0.03
pub const most_scale = 5.0

const margin = 34.0

// Shows the whole map, without blowing up a small one.
pub fn fitted(shapes: Drawing) -> Placement {
  rooms = shapes.rooms.values()
  left = rooms.map(it => it.center.x - it.width / 2.0).min() else 0.0
  right = rooms.map(it => it.center.x + it.width / 2.0).max() else 0.0
  top = rooms.map(it => it.center.y - room_height / 2.0).min() else 0.0
  bottom = rooms.map(it => it.center.y + room_height / 2.0).max() else 0.0
  across = frame_width / (right - left + 2.0 * margin)
  down = frame_height / (bottom - top + 2.0 * margin)
  scale = min(across, down).clamp(least_scale, 1.0)
  Placement {
    x: (frame_width - (left + right) * scale) / 2.0,
    y: (frame_height - (top + bottom) * scale) / 2.0,
    scale,
  }
}

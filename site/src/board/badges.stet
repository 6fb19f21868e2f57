// Where a room's tags, pin and cordon go, measured from its center. pieces.stet draws them there,
// and times.stet keeps the corridors' times clear of them.
import ../rules/level { Level }
import ../rules/race { Team }
import ./curves { Point }
import ./drawing { RoomShape, room_height }

pub const tag_width = 84
pub const tag_height = 18

// A chokepoint's tag stands this far below the center, or above it.
pub const chokepoint_tag_offset = 38

// A chokepoint's cordon stands this far outside its walls.
pub const cordon_padding = 6.0

pub const pin_radius = 14
const pin_inset = 2.0
const lowest_start_tag_y = -32

// If both teams start in one room, the defenders' tag stands on the attackers'.
pub fn start_tag_y(map: Level, team: Team) -> Int {
  is_stacked = team == :defenders and map.attackers == map.defenders
  if is_stacked { lowest_start_tag_y - tag_height - 1 } else { lowest_start_tag_y }
}

// An objective's pin is on the room's top right corner.
pub fn pin_center(room: RoomShape) -> Point {
  Point { x: room.width / 2.0 - pin_inset, y: pin_inset - room_height / 2.0 }
}

// Sightlines, along which one room can be seen from another.
import json { Json }
import ./corridors { RoomId }

pub type SightlineId = Int

// It works both ways, so `from` and `to` only say how it was drawn.
pub data Sightline { from: RoomId, to: RoomId, is_blocked: Bool = false }

pub Sightline is Json

pub fn Sightline.touches(self, room: RoomId) -> Bool { @from == room or @to == room }

pub fn Sightline.joins(self, one: RoomId, other: RoomId) -> Bool {
  (@from == one and @to == other) or (@from == other and @to == one)
}

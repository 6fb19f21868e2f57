// What's selected, and what a click on the board does.
import ../rules/corridors { CorridorId, RoomId }
import ./sketch

pub type Piece = room(RoomId) | corridor(CorridorId)

var chosen: Piece? = none

// Undo can take away the piece that was chosen.
pub live selection: Piece? = match @chosen {
  some(:room(id)) if sketch.map.rooms.has(id) => @chosen
  some(:corridor(id)) if sketch.map.corridors.has(id) => @chosen
  else => none
}

pub fn select(piece: Piece?) { @chosen = piece }

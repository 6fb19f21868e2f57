// What's selected, and what a click on the board does.
import ../board/curves { Point }
import ../board/drawing
import ../rules/corridors { Corridor, CorridorId, RoomId }
import ../rules/sightlines { SightlineId }
import ./sketch

pub type Piece = room(RoomId) | corridor(CorridorId) | sightline(SightlineId)

var chosen: Piece? = none

// Undo can take away the piece that was chosen.
pub live selection: Piece? = match @chosen {
  some(:room(id)) if sketch.map.rooms.has(id) => @chosen
  some(:corridor(id)) if sketch.map.corridors.has(id) => @chosen
  some(:sightline(id)) if sketch.map.sightlines.has(id) => @chosen
  else => none
}

pub fn select(piece: Piece?) { @chosen = piece }

pub fn nudge_room(id: RoomId, right: F64, down: F64) {
  point = sketch.shapes.rooms[id].center.moved(Point { x: right, y: down }, drawing.grid_step)
  sketch.change(it => it.move_room(id, drawing.nearest_spot(point)))
}

pub fn change_corridor(id: CorridorId, make_change: fn(edit Corridor)) {
  sketch.change(it => it.change_corridor(id, make_change))
}

pub fn remove_selection() {
  piece = @selection else return
  match piece {
    :room(id) => sketch.change(it => it.remove_room(id))
    :corridor(id) => sketch.change(it => it.remove_corridor(id))
    :sightline(id) => sketch.change(it => it.remove_sightline(id))
  }

  select(none)
}

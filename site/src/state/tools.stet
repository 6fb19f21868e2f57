// The drawing tools, and what each one does to a piece or to bare ground.
import ../board/drawing { point_of }
import ../rules/corridors { Corridor, Kind, RoomId, Seconds, TravelTime }
import ../rules/level { Level, Spot }
import ./editor { Piece }
import ./sketch

pub table Tool | label: Str  | kind: Kind? {
  select       | "Select"    | none
  room         | "Room"      | none
  corridor     | "Corridor"  | :corridor
  drop         | "Drop"      | :drop
  ladder       | "Ladder"    | :ladder
  attackers    | "Attackers" | none
  defenders    | "Defenders" | none
  objective    | "Objective" | none
  sightline    | "Sightline" | none
}

pub fn Tool.joins_rooms(self) -> Bool { @kind is not none or self == :sightline }

pub var tool = Tool.select

// The room that a new corridor or sightline starts from, while its other end is being chosen.
pub var first_end: RoomId? = none

pub fn pick(chosen: Tool) { (@tool, @first_end) = (chosen, none) }

pub fn start_link(room: RoomId?) { @first_end = room }

pub fn use_on(piece: Piece) {
  editor.select(piece)
  :room(room) = piece else return start_link(none)
  match @tool {
    :select | :room => {}
    :corridor | :drop | :ladder | :sightline => if @first_end is none {
      start_link(room)
    } else {
      link_to(:room(room))
    }
    :attackers => sketch.change(it => it.toggle_start(:attackers, room))
    :defenders => sketch.change(it => it.toggle_start(:defenders, room))
    :objective => sketch.change(it => it.toggle_objective(room))
  }
}

pub fn use_on_ground(spot: Spot) {
  if @tool == :room {
    add_room(spot)
  } else if @first_end is not none {
    link_to(:new_room(spot))
  } else {
    editor.select(none)
  }
}

// The room's name can be typed at once, except where that would cover the map with a keyboard.
pub fn add_room(spot: Spot) {
  var id = 0
  if not sketch.change(it => id = it.add_room(spot)) { return }
  editor.select(:room(id))
  if not Window.matches_media("(pointer: coarse)") { Window.focus("room-name") }
}

pub type End = room(RoomId) | new_room(Spot)

// Finishes the corridor or sightline that was started. Ending it where it began calls it off.
pub fn link_to(end: End) {
  from = @first_end.take() else return
  if end == :room(from) or not @tool.joins_rooms() { return }

  var made: Piece? = none
  is_linked = sketch.change(it => {
    to = match end {
      :room(room) => room
      :new_room(spot) => it.add_room(spot)
    }

    made = if @tool.kind is some(kind) {
      :corridor(it.add_corridor(Corridor { from, to, kind, time: guess_time(it, from, to, kind) }))
    } else {
      :sightline(it.add_sightline(from, to))
    }
  })

  if is_linked { editor.select(made) }
}

// A new corridor takes a second for each square of the grid, to the nearest half second.
fn guess_time(map: Level, from: RoomId, to: RoomId, kind: Kind) -> TravelTime {
  length = point_of(map.rooms[from].spot).distance_to(point_of(map.rooms[to].spot))
  match kind {
    :corridor => Seconds.units(50 * (length / drawing.grid_step).round().to_int_clamped(1, 1200))
    :drop => 1
    :ladder => 6
  }
}

// A designer's map, and the edits that she can make to it.
import json { Json }
import ./corridors { Corridor, CorridorId, RoomId, Step, is_legal, way_down }
import ./race { Team }
import ./sightlines { Sightline, SightlineId }

// The forecast is worked out again after each edit, so these limits bound how long that takes.
pub const max_rooms = 120
pub const max_corridors = 300
pub const max_sightlines = 200
pub const max_objectives = 6
pub const max_coordinate = 10_000

pub type Coordinate = Int where -max_coordinate <= it <= max_coordinate
pub data Spot is Json { x: Coordinate, y: Coordinate }
pub data Room is Json { name: Text = "", spot: Spot }

pub table Refusal     | message: Str {
  too_many_rooms      | "A map can have up to {max_rooms} rooms."
  too_many_corridors  | "A map can have up to {max_corridors} corridors."
  too_many_sightlines | "A map can have up to {max_sightlines} sightlines."
  too_many_objectives | "A map can have up to {max_objectives} objectives."
  no_such_room        | "That room is no longer on the map."
  bad_corridor        | "A corridor has to join two different rooms."
  bad_sightline       | "A sightline has to join two different rooms."
  second_sightline    | "Those two rooms already have a sightline."
}

// All that the predictions depend on. Names and positions make no difference to them.
pub data Layout {
  corridors: Map<CorridorId, Corridor>,
  attackers: RoomId?,
  defenders: RoomId?,
  objectives: List<RoomId>,
  sightlines: Map<SightlineId, Sightline> = Map(),
}

pub fn Layout.start(self, team: Team) -> RoomId? {
  claim result == if team == :attackers { @attackers } else { @defenders }

  match team {
    :attackers => @attackers
    :defenders => @defenders
  }
}

pub type Level {
  pub readonly name: Text,
  pub readonly rooms: Map<RoomId, Room>,
  pub readonly corridors: Map<CorridorId, Corridor>,
  pub readonly attackers: RoomId? = none,
  pub readonly defenders: RoomId? = none,
  pub readonly objectives: List<RoomId> = [],
  pub readonly sightlines: Map<SightlineId, Sightline> = Map(),
}
  // Nothing refers to a room that's gone.
  claim every _, corridor in @corridors { joins_two_rooms(corridor, @rooms) }
  claim if @attackers is some(room) { @rooms.has(room) }
  claim if @defenders is some(room) { @rooms.has(room) }
  claim every room in @objectives { @rooms.has(room) }
  claim @rooms.size <= max_rooms and @corridors.size <= max_corridors
  claim @objectives.size <= max_objectives
  // allow(slow-guard): The claim above keeps this list short.
  claim every later in 0..@objectives.size {
    every earlier in 0..later { @objectives[earlier] != @objectives[later] }
  }
  claim @sightlines.size <= max_sightlines
  claim every _, line in @sightlines {
    line.from != line.to and @rooms.has(line.from) and @rooms.has(line.to)
  }
  // allow(slow-guard): The limit above keeps them few.
  claim every id, line in @sightlines {
    every other_id, other in @sightlines { id == other_id or not other.joins(line.from, line.to) }
  }

pub Level is Json

fn joins_two_rooms(corridor: Corridor, rooms: Map<RoomId, Room>) -> Bool {
  corridor.from != corridor.to and rooms.has(corridor.from) and rooms.has(corridor.to)
}

// The type's claim and the edits share the test above, so this says it apart from both.
pub proof fn no_corridor_dangles(map: Level) {
  claim every _, corridor in map.corridors {
    map.rooms.has(corridor.from) and map.rooms.has(corridor.to)
  }
}

// The same goes for `joins`.
pub proof fn no_pair_has_two_sightlines(map: Level) {
  claim every id, a in map.sightlines {
    every other, b in map.sightlines {
      id == other or ((a.from, a.to) != (b.from, b.to) and (a.from, a.to) != (b.to, b.from))
    }
  }
}

fn unused_id<T>(taken: Map<Int, T>) -> Int {
  claim not taken.has(result)

  var id = 1
  while taken.has(id) { id += 1 }
  id
}

pub fn Level.new(name: Str) -> Level { Level { name, rooms: Map(), corridors: Map() } }

pub fn Level.layout(self) -> Layout {
  claim identical(result.corridors, @corridors) and result.objectives == @objectives
  claim result.attackers == @attackers and result.defenders == @defenders
  claim identical(result.sightlines, @sightlines)

  Layout {
    corridors: @corridors,
    attackers: @attackers,
    defenders: @defenders,
    objectives: @objectives,
    sightlines: @sightlines,
  }
}

// Unlike `==`, this minds the order that the pieces were drawn in, which settles ties in the
// report.
pub fn Level.is_just_like(self, other: Level) -> Bool {
  claim result == identical(self, other)

  proof maps_go_by_entries()
  self == other
    and @rooms.keys() == other.rooms.keys()
    and @corridors.keys() == other.corridors.keys()
    and @sightlines.keys() == other.sightlines.keys()
}

pub fn Level.title(self) -> Text {
  if @name.is_blank() { "Untitled map" } else { @name.trim() }
}

pub fn Level.room_name(self, id: RoomId) -> Text {
  if @rooms.get(id) is some(room) and not room.name.is_blank() {
    room.name.trim()
  } else {
    "Room {id}"
  }
}

pub fn Level.start(self, team: Team) -> RoomId? {
  claim result == if team == :attackers { @attackers } else { @defenders }

  match team {
    :attackers => @attackers
    :defenders => @defenders
  }
}

// Objectives are lettered in the order that they were placed.
pub fn Level.objective_letter(self, room: RoomId) -> Text? {
  "{Char(u8('A' + (try @objectives.find(room))))}"
}

pub fn Level.rename(edit self, name: Str) {
  claim identical(self, Level { ..old self, name })

  @name = name
}

pub fn Level.add_room(edit self, spot: Spot, name: Str = "") -> RoomId {
  claim fails == (old @rooms.size >= max_rooms)
  claim identical(self, Level { ..old self, rooms: @rooms })
  claim if succeeds {
    not (old @rooms).has(result) and @rooms.get(result) == Room { name, spot }
  }

  claim every id, room in old @rooms { @rooms.get(id) == room }

  if @rooms.size >= max_rooms { fail Refusal.too_many_rooms }
  id = unused_id(@rooms)
  @rooms[id] = Room { name, spot }
  id
}

pub spec fn changes_only_room(before: Level, after: Level, id: RoomId) -> Bool {
  identical(after, Level { ..before, rooms: after.rooms })
    and every key: RoomId { key == id or after.rooms.get(key) == before.rooms.get(key) }
}

pub fn Level.move_room(edit self, id: RoomId, spot: Spot) {
  claim changes_only_room(old self, self, id)
  claim @rooms.get(id) == (old @rooms).get(id).map(room => Room { ..room, spot })

  if not @rooms.has(id) { fail Refusal.no_such_room }
  @rooms[id].spot = spot
}

pub fn Level.rename_room(edit self, id: RoomId, name: Str) {
  claim changes_only_room(old self, self, id)
  claim @rooms.get(id) == (old @rooms).get(id).map(room => Room { ..room, name })

  if not @rooms.has(id) { fail Refusal.no_such_room }
  @rooms[id].name = name
}

// The room takes its own corridors and sightlines with it, and no others.
pub fn Level.remove_room(edit self, id: RoomId) {
  claim every key: RoomId {
    @rooms.get(key) == if key == id { none } else { (old @rooms).get(key) }
  }

  claim every key, corridor in old @corridors {
    corridor.from == id or corridor.to == id or @corridors.get(key) == corridor
  }

  claim every key, line in old @sightlines {
    @sightlines.get(key) == if line.from == id or line.to == id { none } else { some(line) }
  }

  claim @objectives == (old @objectives).filter(room => room != id)
  claim every team: Team { old @start(team) == id or @start(team) == old @start(team) }

  // What's left to walk on is just what a chokepoint's claim supposes.
  claim every step: Step {
    is_legal(@corridors, step)
      == (is_legal(old @corridors, step) and step.from != id and step.to != id)
  }

  @corridors.retain((_, corridor) => not corridor.touches(id))
  @sightlines.retain((_, line) => not line.touches(id))
  @objectives.retain(room => room != id)
  if @attackers == id { @attackers = none }
  if @defenders == id { @defenders = none }
  @rooms.retain((key, _) => key != id)
}

pub fn Level.add_corridor(edit self, corridor: Corridor) -> ignorable CorridorId {
  claim succeeds == (old @corridors.size < max_corridors and joins_two_rooms(corridor, @rooms))
  claim identical(self, Level { ..old self, corridors: @corridors })
  claim if succeeds {
    not (old @corridors).has(result) and @corridors.get(result) == corridor
  }

  claim every id, other in old @corridors { @corridors.get(id) == other }

  if @corridors.size >= max_corridors { fail Refusal.too_many_corridors }
  if not joins_two_rooms(corridor, @rooms) { fail Refusal.bad_corridor }
  id = unused_id(@corridors)
  @corridors[id] = corridor
  id
}

pub spec fn changes_only_corridor(before: Level, after: Level, id: CorridorId) -> Bool {
  identical(after, Level { ..before, corridors: after.corridors }) and every key: CorridorId {
    key == id or after.corridors.get(key) == before.corridors.get(key)
  }
}

pub fn Level.change_corridor(edit self, id: CorridorId, change: fn(edit Corridor)) {
  claim changes_only_corridor(old self, self, id)

  // Making a ladder into a drop, or a drop into a ladder, never turns it upside down.
  claim if (old @corridors).get(id) is some(before) and @corridors.get(id) is some(after) {
    if before.kind != after.kind and way_down(before) is some(down) {
      after.kind == :corridor or way_down(after) == down
    }
  }

  var corridor = @corridors.get(id) else fail Refusal.bad_corridor
  change(edit corridor)
  if not joins_two_rooms(corridor, @rooms) { fail Refusal.bad_corridor }
  @corridors[id] = corridor
}

pub fn Level.remove_corridor(edit self, id: CorridorId) {
  claim changes_only_corridor(old self, self, id) and not @corridors.has(id)

  @corridors.retain((key, _) => key != id)
}

pub fn Level.add_sightline(edit self, from: RoomId, to: RoomId) -> ignorable SightlineId {
  spec is_new = every _, line in old @sightlines { not line.joins(from, to) }
  spec are_two_rooms = from != to and (old @rooms).has(from) and (old @rooms).has(to)
  claim succeeds == (old @sightlines.size < max_sightlines and are_two_rooms and is_new)
  claim if fails {
    identical(self, old self)
  } else {
    changes_only_sightline(old self, self, result)
      and not (old @sightlines).has(result)
      and @sightlines.get(result) == Sightline { from, to, is_blocked: false }
  }

  if @sightlines.size >= max_sightlines { fail Refusal.too_many_sightlines }
  if from == to or not @rooms.has(from) or not @rooms.has(to) { fail Refusal.bad_sightline }
  if @sightlines.any((_, line) => line.joins(from, to)) { fail Refusal.second_sightline }
  id = unused_id(@sightlines)
  @sightlines[id] = Sightline { from, to }
  id
}

pub spec fn changes_only_sightline(before: Level, after: Level, id: SightlineId) -> Bool {
  identical(after, Level { ..before, sightlines: after.sightlines }) and every key: SightlineId {
    key == id or after.sightlines.get(key) == before.sightlines.get(key)
  }
}

pub fn Level.toggle_blocked(edit self, id: SightlineId) {
  claim changes_only_sightline(old self, self, id)
  claim @sightlines.get(id)
    == (old @sightlines).get(id).map(line => Sightline { ..line, is_blocked: not line.is_blocked })

  if not @sightlines.has(id) { fail Refusal.bad_sightline }
  @sightlines[id].is_blocked = not @sightlines[id].is_blocked
}

pub fn Level.remove_sightline(edit self, id: SightlineId) {
  claim changes_only_sightline(old self, self, id) and not @sightlines.has(id)

  @sightlines.retain((key, _) => key != id)
}

// Moves the team's start to this room, or takes it away if it's already there.
pub fn Level.toggle_start(edit self, team: Team, room: RoomId) {
  claim succeeds == @rooms.has(room)
  claim identical(self, Level { ..old self, attackers: @attackers, defenders: @defenders })
  claim @start(team.other()) == old @start(team.other())
  claim if succeeds {
    @start(team) == if old @start(team) == room { none } else { some(room) }
  }

  if not @rooms.has(room) { fail Refusal.no_such_room }
  start: RoomId? = if @start(team) == room { none } else { room }
  match team {
    :attackers => @attackers = start
    :defenders => @defenders = start
  }
}

pub fn Level.toggle_objective(edit self, room: RoomId) {
  claim identical(self, Level { ..old self, objectives: @objectives })
  claim every other: RoomId {
    (@objectives.has(other) != (old @objectives).has(other)) == (other == room and succeeds)
  }

  if not @rooms.has(room) { fail Refusal.no_such_room }
  if @objectives.has(room) { return @objectives.retain(other => other != room) }
  if @objectives.size >= max_objectives { fail Refusal.too_many_objectives }
  @objectives.push(room)
}

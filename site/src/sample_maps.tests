// The maps that the page tests share, and a way to build others.
import ./rules/corridors { Corridor, RoomId, TravelTime }
import ./rules/level { Coordinate, Level, Spot }
import ./rules/model { hall, ladder }

// The rooms are numbered from 1, and each list is drawn in its own order.
pub fn built(
  name: Str,
  rooms: [(Str, Coordinate, Coordinate)],
  list: [Corridor],
  attackers: RoomId? = none,
  defenders: RoomId? = none,
  objectives: List<RoomId> = [],
  sightlines: List<(RoomId, RoomId)> = [],
) -> Level {
  var map = Level(name)
  for (room, x, y) in rooms { _ = map.add_room(Spot { x, y }, room) }
  for corridor in list { map.add_corridor(corridor) }
  for (from, to) in sightlines { map.add_sightline(from, to) }
  if attackers is some(room) { map.toggle_start(:attackers, room) }
  if defenders is some(room) { map.toggle_start(:defenders, room) }
  for room in objectives { map.toggle_objective(room) }
  map
}

// Places rooms whose spots don't matter.
pub fn in_two_rows(rooms: [Str]) -> List<(Str, Coordinate, Coordinate)> {
  List.filled_by(rooms.size, at => (rooms[at], at / 2 * 300, at % 2 * 300))
}

pub fn in_every_order(list: [Corridor]) -> List<List<Corridor>> {
  if list.is_empty() { return [[]] }
  list.flat_map(first => in_every_order(list.filter(it => it != first)).map(rest => [first] + rest))
}

// The attackers start in West and the defenders in East, with Hall between them.
pub fn duel(name: Str, west_hall: TravelTime, hall_east: TravelTime) -> Level {
  built(
    name,
    [("West", 0, 0), ("Hall", 300, 0), ("East", 600, 0)],
    [hall(1, 2, west_hall), hall(2, 3, hall_east)],
    attackers: 1,
    defenders: 3,
  )
}

pub const mine: Level = duel("Mine", 4, 10)
pub const north: Level = duel("North", 4, 10)
pub const south: Level = duel("South", 2, 4)
pub const theirs: Level = duel("Theirs", 2, 4)

// It has no sightlines until they're drawn.
pub fn depot() -> Level {
  built(
    "Depot",
    [
      ("South", 0, 300), ("Ramp", 200, 100), ("Doors", 500, 100), ("Base", 800, 100),
      ("Site", 560, 400), ("Back", 860, 400), ("Tunnel", 200, 500),
    ],
    [
      hall(1, 2, 4), hall(2, 3, 8), hall(3, 4, 3), hall(3, 5, 4), hall(4, 6, 5), hall(6, 5, 6),
      hall(1, 7, 6), hall(7, 5, 12),
    ],
    attackers: 1,
    defenders: 4,
    objectives: [5],
  )
}

pub fn moat() -> Level {
  built(
    "Moat",
    [
      ("Start", 0, 300), ("Lawn", 240, 200), ("Gate", 500, 300), ("Side", 240, 460),
      ("Goal", 760, 300), ("Tower", 240, 0), ("Post", 560, 0),
    ],
    [hall(1, 2, 2), hall(2, 3, 2), hall(1, 4, 3), hall(4, 3, 3), hall(3, 5, 1), hall(6, 7, 5)],
    attackers: 1,
    defenders: 6,
    objectives: [5],
    sightlines: [(6, 2), (7, 3)],
  )
}

pub fn mill() -> Level {
  built(
    "Mill",
    [("Yard", 0, 300), ("Hall", 300, 300), ("Roof", 300, 0), ("Nest", 600, 0)],
    [hall(1, 2, 3), hall(3, 4, 1.5), ladder(2, 3, 6, 2)],
    attackers: 1,
    defenders: 4,
    objectives: [3, 2],
  )
}

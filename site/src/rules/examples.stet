// The maps that come with the page.
import ./corridors { Corridor, RoomId, TravelTime }
import ./level { Coordinate, Level, Spot }

pub const foundry: Level = sketch_foundry()
pub const all: List<Level> = [foundry, sketch_belfry(), sketch_mountain_pass(), sketch_harbor()]

// Two sites and three lanes. The vault has two approaches, and still has a chokepoint.
fn sketch_foundry() -> Level {
  var map = Level("Foundry")
  yard = room(edit map, "Yard", 0, 320)
  dock = room(edit map, "Rail Dock", 120, 40)
  market = room(edit map, "Market", 220, 320)
  canal = room(edit map, "Canal", 120, 580)
  hall = room(edit map, "Long Hall", 400, 0)
  catwalk = room(edit map, "Catwalk", 400, 160)
  crossing = room(edit map, "Crossing", 480, 340)
  pumps = room(edit map, "Pumps", 360, 580)
  furnace = room(edit map, "Furnace", 700, 80)
  barracks = room(edit map, "Barracks", 840, 320)
  cistern = room(edit map, "Cistern", 620, 560)
  vault = room(edit map, "Vault", 860, 560)
  connect(edit map, [
    corridor(yard, dock, 6), corridor(yard, market, 4), corridor(yard, canal, 5.5),
    corridor(dock, hall, 6), corridor(hall, furnace, 8),
    ladder(market, catwalk, 7, 3), drop(catwalk, furnace, 1.5),
    corridor(market, crossing, 6), corridor(crossing, barracks, 7.5),
    corridor(barracks, furnace, 7), corridor(barracks, cistern, 7),
    corridor(canal, pumps, 4.5), corridor(pumps, cistern, 6), corridor(crossing, cistern, 5),
    corridor(cistern, vault, 4), ladder(vault, cistern, 6, 2.5), corridor(crossing, furnace, 6.5),
  ])
  place(edit map, yard, barracks, [furnace, vault])
  map
}

// King of the hill. The two halves mirror each other, so the teams tie all down the middle.
fn sketch_belfry() -> Level {
  var map = Level("Belfry")
  west = room(edit map, "West Gate", 0, 320)
  east = room(edit map, "East Gate", 880, 320)
  chapel = room(edit map, "Chapel", 220, 320)
  library = room(edit map, "Library", 660, 320)
  west_roof = room(edit map, "West Roof", 180, 80)
  east_roof = room(edit map, "East Roof", 700, 80)
  belfry = room(edit map, "Belfry", 440, 0)
  square = room(edit map, "Square", 440, 260)
  crypt = room(edit map, "Crypt", 260, 540)
  cellar = room(edit map, "Cellar", 620, 540)
  connect(edit map, [
    corridor(west, chapel, 4), corridor(east, library, 4),
    corridor(chapel, square, 5), corridor(library, square, 5),
    ladder(chapel, west_roof, 6, 2.5), ladder(library, east_roof, 6, 2.5),
    corridor(west_roof, belfry, 5), corridor(east_roof, belfry, 5), drop(belfry, square, 1.5),
    corridor(west, crypt, 7), corridor(east, cellar, 7), corridor(crypt, cellar, 8),
  ])
  place(edit map, west, east, [belfry])
  map
}

// A first draft with plenty to mend: a single bridge, a pit, and an objective that's lost at once.
fn sketch_mountain_pass() -> Level {
  var map = Level("Mountain Pass")
  camp = room(edit map, "Camp", 0, 540)
  forest = room(edit map, "Forest", 0, 300)
  mill = room(edit map, "Mill", 260, 560)
  bridge = room(edit map, "Bridge", 260, 320)
  ravine = room(edit map, "Ravine", 480, 520)
  gate = room(edit map, "Gatehouse", 520, 240)
  wall = room(edit map, "Rampart", 420, 20)
  court = room(edit map, "Courtyard", 780, 320)
  armory = room(edit map, "Armory", 660, 40)
  keep = room(edit map, "Keep", 880, 80)
  connect(edit map, [
    corridor(camp, forest, 5), corridor(camp, mill, 6), corridor(forest, bridge, 6),
    corridor(mill, bridge, 4.5), drop(bridge, ravine, 1.5), corridor(bridge, gate, 8),
    ladder(gate, wall, 7, 3), drop(wall, armory, 1), corridor(gate, court, 6),
    corridor(court, armory, 6.5), corridor(court, keep, 5), corridor(armory, keep, 4),
  ])
  place(edit map, camp, keep, [mill, court, armory])
  map
}

// The defenders watch the quick way in, and only smoke keeps the slow one covered.
fn sketch_harbor() -> Level {
  var map = Level("Harbor")
  pier = room(edit map, "Pier", 0, 340)
  quay = room(edit map, "Quay", 160, 100)
  containers = room(edit map, "Containers", 380, 340)
  boathouse = room(edit map, "Boathouse", 140, 580)
  warehouse = room(edit map, "Warehouse", 560, 580)
  office = room(edit map, "Office", 700, 40)
  crane = room(edit map, "Crane", 660, 300)
  customs = room(edit map, "Customs", 900, 340)
  connect(edit map, [
    corridor(pier, quay, 4), corridor(quay, containers, 5), corridor(containers, warehouse, 4),
    corridor(pier, boathouse, 7), corridor(boathouse, warehouse, 9), corridor(quay, office, 12),
    corridor(customs, office, 2.5), ladder(office, crane, 4, 2), corridor(customs, warehouse, 8),
  ])
  map.add_sightline(quay, office)
  map.add_sightline(containers, crane)
  smoked = map.add_sightline(boathouse, crane)
  map.toggle_blocked(smoked)
  place(edit map, pier, customs, [warehouse])
  map
}

fn room(edit map: Level, name: Str, x: Coordinate, y: Coordinate) -> RoomId {
  map.add_room(Spot { x, y }, name)
}

fn corridor(from: RoomId, to: RoomId, time: TravelTime) -> Corridor { Corridor { from, to, time } }

fn drop(top: RoomId, bottom: RoomId, time: TravelTime) -> Corridor {
  Corridor { from: top, to: bottom, kind: :drop, time }
}

fn ladder(bottom: RoomId, top: RoomId, up: TravelTime, down: TravelTime) -> Corridor {
  Corridor { from: bottom, to: top, kind: :ladder, time: up, time_down: down }
}

fn connect(edit map: Level, list: [Corridor]) {
  for item in list { map.add_corridor(item) }
}

fn place(edit map: Level, attackers: RoomId, defenders: RoomId, objectives: [RoomId]) {
  map.toggle_start(:attackers, attackers)
  map.toggle_start(:defenders, defenders)
  for objective in objectives { map.toggle_objective(objective) }
}

// Steps and questions that the page tests share.
import test_tabs { BrowserTab, css, role }
import ./rules/corridors { TravelTime }
import ./rules/exchange
import ./rules/level { Level, Spot }
import ./rules/model

// A room, a corridor or a sightline on the board.
pub fn piece(name: Str) -> Text { css("#map [aria-label='{name}']") }

pub fn walls(room: Str) -> Text { css("#map [aria-label='{room}'] .walls") }

pub fn position(tab: BrowserTab, room: Str) -> Text? { tab.attribute(piece(room), "transform") }

// Chooses a piece with the keyboard. Unlike a click on the board, that needs no real browser.
pub fn choose(tab: BrowserTab, name: Str) { tab.press_in(piece(name), "enter") }

pub fn enter(tab: BrowserTab, field: Str, text: Str) {
  tab.type(field, text)
  tab.press("enter")
}

pub fn first_contact(tab: BrowserTab) -> Text {
  tab.texts(css(".first-contact strong, .first-contact p")).join(": ")
}

pub fn first_sight(tab: BrowserTab) -> Text {
  tab.texts(css(".first-sight strong, .first-sight p")).join(": ")
}

// Each line, as in "A Site, attackers: 16 s out, 16 s home: 32 s".
pub fn round_trips(tab: BrowserTab) -> List<Text> {
  parts = tab.texts(css(".trip-name, .legs, .round-trips .finding > b"))
  parts.chunks(3).map(line => line.join(": "))
}

pub fn from_menu(tab: BrowserTab, items: [Str]) {
  for item in items { tab.click(item) }
}

pub fn open_example(name: Str) -> BrowserTab {
  tab = test_tabs.open_tab("/")
  from_menu(tab, ["Maps", "Examples", "{name} example"])
  tab
}

pub fn saved_titles(tab: BrowserTab) -> List<Text> {
  tab.click("Maps")
  titles = tab.texts(role(:menuitemradio))
  tab.press("escape")
  titles
}

// The open map's name and its first contact, as in "Mine at 7 s".
pub fn showing(tab: BrowserTab) -> Text {
  "{tab.value("Map name")} at {tab.texts(css(".first-contact strong")).join("")}"
}

// The attackers start in West and the defenders in East, with Hall between them.
pub fn duel(name: Str, west_hall: TravelTime, hall_east: TravelTime) -> Level {
  var map = Level(name)
  for at, room in ["West", "Hall", "East"] { _ = map.add_room(Spot { x: at * 300, y: 0 }, room) }
  map.add_corridor(model.hall(1, 2, west_hall))
  map.add_corridor(model.hall(2, 3, hall_east))
  map.toggle_start(:attackers, 1)
  map.toggle_start(:defenders, 3)
  map
}

pub const mine: Level = duel("Mine", 4, 10)
pub const theirs: Level = duel("Theirs", 2, 4)

fn built(name: Str, rooms: [(Str, Spot)], halls: [(Int, Int, TravelTime)]) -> Level {
  var map = Level(name)
  for (room, spot) in rooms { _ = map.add_room(spot, room) }
  for (from, to, time) in halls { map.add_corridor(model.hall(from, to, time)) }
  map
}

fn at(x: level.Coordinate, y: level.Coordinate) -> Spot { Spot { x, y } }

// It has no sightlines until they're drawn.
pub fn depot() -> Level {
  var map = built(
    "Depot",
    [
      ("South", at(0, 300)), ("Ramp", at(200, 100)), ("Doors", at(500, 100)),
      ("Base", at(800, 100)), ("Site", at(560, 400)), ("Back", at(860, 400)),
      ("Tunnel", at(200, 500)),
    ],
    [(1, 2, 4), (2, 3, 8), (3, 4, 3), (3, 5, 4), (4, 6, 5), (6, 5, 6), (1, 7, 6), (7, 5, 12)],
  )
  map.toggle_start(:attackers, 1)
  map.toggle_start(:defenders, 4)
  map.toggle_objective(5)
  map
}

pub fn moat() -> Level {
  var map = built(
    "Moat",
    [
      ("Start", at(0, 300)), ("Lawn", at(240, 200)), ("Gate", at(500, 300)), ("Side", at(240, 460)),
      ("Goal", at(760, 300)), ("Tower", at(240, 0)), ("Post", at(560, 0)),
    ],
    [(1, 2, 2), (2, 3, 2), (1, 4, 3), (4, 3, 3), (3, 5, 1), (6, 7, 5)],
  )
  map.add_sightline(6, 2)
  map.add_sightline(7, 3)
  map.toggle_start(:attackers, 1)
  map.toggle_start(:defenders, 6)
  map.toggle_objective(5)
  map
}

pub fn mill() -> Level {
  var map = built(
    "Mill",
    [("Yard", at(0, 300)), ("Hall", at(300, 300)), ("Roof", at(300, 0)), ("Nest", at(600, 0))],
    [(1, 2, 3), (3, 4, 1.5)],
  )
  map.add_corridor(model.ladder(2, 3, 6, 2))
  map.toggle_start(:attackers, 1)
  map.toggle_start(:defenders, 4)
  for room in [3, 2] { map.toggle_objective(room) }
  map
}

pub fn set_time(tab: BrowserTab, from: Str, to: Str, seconds: Str) {
  choose(tab, "Corridor from {from} to {to}")
  enter(tab, "Seconds", seconds)
}

pub fn open_map(map: Level) -> BrowserTab { test_tabs.open_tab("/#map={exchange.to_code(map)}") }

pub fn draw_sightline(tab: BrowserTab, from: Str, to: Str) {
  tab.click("Sightline tool")
  for room in [from, to] { choose(tab, room) }
  tab.click("Select tool")
}

pub fn depot_with(from: Str, to: Str) -> BrowserTab {
  tab = open_map(depot())
  draw_sightline(tab, from, to)
  tab
}

pub fn set_west_hall(tab: BrowserTab, seconds: Str) {
  choose(tab, "Corridor from West to Hall")
  enter(tab, "Seconds", seconds)
}

// The stored text as the first version of the page wrote it, which people still have.
pub fn first_format(maps: [Level], open_at: Int) -> Text {
  "\{\"maps\":[{maps.map(exchange.to_file).join(",")}],\"open_at\":{open_at}}"
}

// Only a page can store text in this area, so an earlier tab does that.
pub fn open_saved(maps: [Level], open_at: Int) -> BrowserTab {
  earlier = test_tabs.open_tab("/")
  earlier.store(:unsent, "maps", first_format(maps, open_at), is_heard: false)
  earlier.close()
  test_tabs.open_tab("/")
}

// Each key that has maps, with its text. The list comes first.
pub fn stored_maps(tab: BrowserTab) -> Map<Text, Text> {
  keys = tab.stored_keys(:unsent).filter(key => key == "maps" or key.starts_with("maps/"))
  Map.of(keys.sorted(), key => (key, tab.stored(:unsent, key) else ""))
}

// The names of all the maps in the browser's storage, sorted.
pub fn stored_names(tab: BrowserTab) -> List<Text> {
  var names = List<Text>()
  for _, text in stored_maps(tab) {
    for part in text.split_text(`{"name":"`) {
      (name, some(rest)) = part.cut('"') else continue
      if rest.starts_with(`,"rooms"`) { names.push(name) }
    }
  }

  names.sorted()
}

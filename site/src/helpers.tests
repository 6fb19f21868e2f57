// Steps and questions that the page tests share.
import test_tabs { BrowserTab, css, role }
import ./rules/exchange
import ./rules/level { Level }
import ./sample_maps { depot }

// A room, a corridor or a sightline on the board.
pub fn piece(name: Str) -> Text { css("#map [aria-label='{name}']") }

pub fn walls(room: Str) -> Text { css("#map [aria-label='{room}'] .walls") }

pub fn position(tab: BrowserTab, room: Str) -> Text? { tab.attribute(piece(room), "transform") }

// Chooses a piece with the keyboard. Unlike a click on the board, that needs no real browser.
pub fn choose(tab: BrowserTab, name: Str) { tab.press_in(piece(name), "enter") }

pub fn enter(tab: BrowserTab, field: Str, text: Str) {
  tab.type(field, text)
  tab.press("enter")
}

pub fn first_contact(tab: BrowserTab) -> Text {
  tab.texts(css(".first-contact strong, .first-contact p")).join(": ")
}

pub fn first_sight(tab: BrowserTab) -> Text {
  tab.texts(css(".first-sight strong, .first-sight p")).join(": ")
}

// Each line, as in "A Site, attackers: 16 s out, 16 s home: 32 s".
pub fn round_trips(tab: BrowserTab) -> List<Text> {
  parts = tab.texts(css(".trip-name, .legs, .round-trips .finding > b"))
  parts.chunks(3).map(line => line.join(": "))
}

// The rooms and the time of each route that's listed under the figure that was clicked.
pub fn spelled_out(tab: BrowserTab) -> List<Text> { tab.texts(css(".details .route > *")) }

// Picks one item of the Maps menu.
pub fn from_menu(tab: BrowserTab, item: Str) {
  tab.click("Maps")
  tab.click(item)
}

// A saved map in the Maps menu, counted from 0, for when its title isn't enough to tell it by.
pub fn map_at(place: Int) -> Text { css("[role=menuitemradio]:nth-child({place + 1})") }

// Deletes the open map, and confirms that.
pub fn delete_map(tab: BrowserTab) {
  from_menu(tab, "Delete this map…")
  tab.click("Delete map")
}

pub fn add_example(tab: BrowserTab, name: Str) {
  from_menu(tab, "Examples")
  tab.click("{name} example")
}

pub fn open_example(name: Str) -> BrowserTab {
  tab = test_tabs.open_tab("/")
  add_example(tab, name)
  tab
}

pub fn saved_titles(tab: BrowserTab) -> List<Text> {
  tab.click("Maps")
  titles = tab.texts(role(:menuitemradio))
  tab.press("escape")
  titles
}

// The open map's name and its first contact, as in "Mine at 7 s".
pub fn showing(tab: BrowserTab) -> Text {
  "{tab.value("Map name")} at {tab.texts(css(".first-contact strong")).join("")}"
}

pub fn set_time(tab: BrowserTab, from: Str, to: Str, seconds: Str) {
  choose(tab, "Corridor from {from} to {to}")
  enter(tab, "Seconds", seconds)
}

// The corridor that the tests of saving edit, in any `duel`.
pub fn set_west_hall(tab: BrowserTab, seconds: Str) { set_time(tab, "West", "Hall", seconds) }

// The address of a link that holds this code, which may be a damaged one.
pub fn link_with(code: Str) -> Text { "/#map={code}" }

// Opens a link to the map in a new tab.
pub fn open_map(map: Level) -> BrowserTab { test_tabs.open_tab(link_with(exchange.to_code(map))) }

pub fn follow_link(tab: BrowserTab, map: Level) { tab.visit(link_with(exchange.to_code(map))) }

// Clicks Copy link, and gives an address that any tab can visit.
pub fn copied_link(tab: BrowserTab) -> Text {
  tab.click("Copy link")
  link = tab.copied() else panic("a link was copied")
  (_, some(fragment)) = link.cut('#') else panic("the link has a map")
  "/#{fragment}"
}

pub fn draw_sightline(tab: BrowserTab, from: Str, to: Str) {
  tab.click("Sightline tool")
  for room in [from, to] { choose(tab, room) }
  tab.click("Select tool")
}

pub fn depot_with(from: Str, to: Str) -> BrowserTab {
  tab = open_map(depot())
  draw_sightline(tab, from, to)
  tab
}

// The stored text as the first version of the page wrote it, which people still have.
pub fn first_format(maps: [Level], open_at: Int) -> Text {
  "\{\"maps\":[{maps.map(exchange.to_file).join(",")}],\"open_at\":{open_at}}"
}

// Only a page can store text in this area, so an earlier tab does that.
pub fn open_saved(maps: [Level], open_at: Int) -> BrowserTab {
  earlier = test_tabs.open_tab("/")
  earlier.store(:unsent, "maps", first_format(maps, open_at), is_heard: false)
  earlier.close()
  test_tabs.open_tab("/")
}

// Each key that has maps, with its text. The list comes first.
pub fn stored_maps(tab: BrowserTab) -> Map<Text, Text> {
  keys = tab.stored_keys(:unsent).filter(key => key == "maps" or key.starts_with("maps/"))
  Map.of(keys.sorted(), key => (key, tab.stored(:unsent, key) else ""))
}

// The names of all the maps in the browser's storage, sorted.
pub fn stored_names(tab: BrowserTab) -> List<Text> {
  var names = List<Text>()
  for _, text in stored_maps(tab) {
    for part in text.split_text(`{"name":"`) {
      (name, some(rest)) = part.cut('"') else continue
      if rest.starts_with(`,"rooms"`) { names.push(name) }
    }
  }

  names.sorted()
}

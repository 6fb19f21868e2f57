// Several tabs of one browser, each with its own open map and its own Undo.
import random
import test_tabs { BrowserTab, css, open_tab, wait }
import ../helpers {
  choose, delete_map, follow_link, from_menu, map_at, open_map, open_saved, saved_titles,
  set_west_hall, showing, stored_maps,
}
import ../rules/examples { foundry }
import ../sample_maps { duel, mine, theirs }

with test_tabs

test "a link that's opened in a new tab leaves the first tab's map and Undo alone" {
  first = open_saved([foundry, mine], 1)
  set_west_hall(first, "6")
  second = open_map(theirs)
  expect showing(second) == "Theirs at 3 s"
  expect showing(first) == "Mine at 8 s"
  expect saved_titles(first) == ["Foundry", "Mine", "Theirs"]
  first.click("Undo")
  expect showing(first) == "Mine at 7 s"
  for tab in [first, second] { tab.reload() }
  expect showing(first) == "Mine at 7 s" and showing(second) == "Theirs at 3 s"
  expect showing(open_tab("/")) == "Theirs at 3 s"
}

test "each map keeps its own Undo while another is open" {
  tab = open_saved([foundry, mine, theirs], 1)
  choose(tab, "Hall")
  tab.click("Delete")
  expect showing(tab) == "Mine at Never"
  from_menu(tab, "Theirs")
  expect tab.is_disabled("Undo")
  set_west_hall(tab, "3")
  from_menu(tab, "Mine")
  tab.click("Undo")
  expect showing(tab) == "Mine at 7 s" and tab.count(css(".way")) == 2
  from_menu(tab, "Theirs")
  expect showing(tab) == "Theirs at 3.5 s"
  tab.click("Undo")
  expect showing(tab) == "Theirs at 3 s"
}

test "another tab's edit clears the Undo of that map alone" {
  first = open_saved([foundry, mine, theirs], 2)
  set_west_hall(first, "3")
  from_menu(first, "Mine")
  set_west_hall(first, "6")
  second = open_tab("/")
  set_west_hall(second, "8")
  expect showing(first) == "Mine at 9 s" and showing(second) == "Mine at 9 s"
  expect first.is_disabled("Undo")
  from_menu(first, "Theirs")
  first.click("Undo")
  expect showing(first) == "Theirs at 3 s" and showing(second) == "Mine at 9 s"
}

test "another tab's deletion moves this tab only if it takes this tab's map, and then it says so" {
  first = open_saved([foundry, mine, theirs], 1)
  set_west_hall(first, "6")
  second = open_tab("/")
  from_menu(second, "Foundry")
  delete_map(second)
  expect showing(first) == "Mine at 8 s" and first.count(css(".toast")) == 0
  first.click("Undo")
  expect showing(first) == "Mine at 7 s"
  delete_map(second)
  expect first.has_text(css(".toast"), "“Mine” was deleted in another tab.")
  expect showing(first) == "Theirs at 3 s" and first.is_disabled("Undo")
  expect saved_titles(first) == ["Theirs"] and saved_titles(second) == ["Theirs"]
  expect second.count(css(".toast")) == 0
}

test "Undo outlasts one link after another in the same tab" {
  tab = open_saved([mine], 0)
  set_west_hall(tab, "6")
  for map in [theirs, foundry] {
    follow_link(tab, map)
    expect tab.value("Map name") == map.name and tab.address() == "/"
  }

  from_menu(tab, "Mine")
  tab.click("Undo")
  expect showing(tab) == "Mine at 7 s"
}

test "deleting a map that's just like this tab's leaves this tab alone" {
  first = open_saved([duel("Mine", 6, 10), mine], 1)
  set_west_hall(first, "6")
  second = open_tab("/")
  from_menu(second, map_at(0))
  delete_map(second)
  expect saved_titles(first) == ["Mine"] and first.count(css(".toast")) == 0
  first.click("Undo")
  expect showing(first) == "Mine at 7 s"
}

test "a tab whose map is deleted gives what's being typed to no other, and its notice waits" {
  first = open_saved(each([mine].list(), [mine, theirs]), 0)
  second = open_tab("/")
  (piece, field) =
    each(("Hall", "Map name"), ("Hall", "Room name"), ("Corridor from West to Hall", "Seconds"))
  choose(first, piece)
  first.type(field, "77")
  delete_map(second)
  wait(10m)
  expect first.has_text(css(".toast"), "“Mine” was deleted")
  first.reload()
  expect saved_titles(first) is ["Untitled map" | "Theirs"]
  expect not stored_maps(first).any((_, text) => text.contains("77"))
}

test "work on other maps leaves this tab's selection, view and typing alone" {
  first = open_saved([foundry, mine, theirs], 1)
  first.press_in(css("#map"), "+")
  view = first.attribute(css("#map > g"), "transform")
  choose(first, "Hall")
  first.type("Room name", "Lobby")
  second = open_tab("/")
  from_menu(second, "Foundry")
  delete_map(second)
  from_menu(second, "Theirs")
  set_west_hall(second, "3")
  expect first.value("Room name") == "Lobby"
  expect first.attribute(css("#map > g"), "transform") == view
}

test "a map that another tab edits while its deletion is being confirmed is kept" {
  (first, second) = (open_saved([mine, theirs], 0), open_tab("/"))
  from_menu(first, "Delete this map…")
  set_west_hall(second, "6")
  first.click("Delete map")
  expect showing(first) == "Mine at 8 s" and first.has_text(css(".toast"), "wasn’t deleted")
}

// Changes the stored text as another tab would, just before this one hears of it.
fn cross(tab: BrowserTab, from: Str, to: Str) {
  [(key, text)] = stored_maps(tab).map((key, text) => (key, text)).filter(it => it.1.contains(from))
    else panic("one key has that text")
  tab.store(:unsent, key, text.replace(from, to), is_heard: false)
}

// Mine and Theirs, with Mine open, either in an earlier version's list or under keys of their own.
fn open_both(is_in_list: Bool) -> BrowserTab {
  if is_in_list { return open_saved([mine, theirs], 0) }
  tab = open_tab("/")
  for map in [mine, theirs] { follow_link(tab, map) }
  from_menu(tab, "Foundry")
  delete_map(tab)
  tab
}

test "edits that cross in different maps each stay in their own, and Undo is kept" {
  tab = open_both(each(true, false))
  set_west_hall(tab, "6")
  cross(tab, `"time":2.00`, `"time":3.00`)
  set_west_hall(tab, "8")
  tab.click("Undo")
  tab.click("Undo")
  expect showing(tab) == "Mine at 7 s" and saved_titles(tab) == ["Mine", "Theirs"]
  from_menu(tab, "Theirs")
  expect showing(tab) == "Theirs at 3.5 s"
}

test "an edit or an Undo that crosses an edit of the same map becomes a map of its own" {
  tab = open_both(each(true, false))
  set_west_hall(tab, "6")
  cross(tab, `"name":"Mine"`, `"name":"Ours"`)
  (button, figure) = each(("Undo", "7 s"), ("Seconds: more", "8.25 s"))
  tab.click(button)
  expect showing(tab) == "Mine at {figure}" and saved_titles(tab) == ["Ours", "Theirs", "Mine"]
  from_menu(tab, "Ours")
  expect showing(tab) == "Ours at 8 s" and tab.is_disabled("Undo")
}

test "each map keeps 200 steps" {
  set_time_limit(120s)
  tab = open_saved([mine, theirs], 0)
  choose(tab, "Corridor from West to Hall")
  for _ in 0..201 { tab.click("Seconds: more") }
  from_menu(tab, "Theirs")
  set_west_hall(tab, "3")
  from_menu(tab, "Mine")
  for _ in 0..200 { tab.click("Undo") }
  expect showing(tab) == "Mine at 7.25 s" and tab.is_disabled("Undo")
}

// A plain model of what the tabs should show. Its maps are duels that differ in one time, so many
// are just alike. A map keeps its place in `maps` for good, even once it's deleted.
data ModelMap { name: Text, seconds: Int, is_deleted: Bool = false }
data ModelTab { open: Int, undo: Map<Int, List<Int>> = Map(), redo: Map<Int, List<Int>> = Map() }
data Model { maps: List<ModelMap>, tabs: List<ModelTab>, last_opened: Int }

type Move = add_time | undo | redo | open_next | duplicate | follow_link | delete | reload | new_tab

// Edits and switches are the likeliest, so that there's often a history to get wrong.
const moves: List<Move> = Move.all + [:add_time, :add_time, :undo, :open_next, :open_next]

fn Model.listed(self) -> List<Int> {
  List.filled_by(@maps.size, at => at).filter(at => not @maps[at].is_deleted)
}

fn Model.open(edit self, tab: Int, map: Int) { (@tabs[tab].open, @last_opened) = (map, map) }

fn Model.add(edit self, tab: Int, map: ModelMap) {
  @maps.push(map)
  @open(tab, @maps.size - 1)
}

fn Model.set_time(edit self, tab: Int, seconds: Int) {
  map = @tabs[tab].open
  @maps[map].seconds = seconds
  for other in 0..@tabs.size {
    if other != tab { (@tabs[other].undo[map], @tabs[other].redo[map]) = ([], []) }
  }
}

// Makes a move in one tab, both on the page and in the model.
fn Model.play(edit self, edit pages: List<BrowserTab>, tab: Int, move: Move) {
  (page, open, listed) = (pages[tab], @tabs[tab].open, @listed())
  map = copy @maps[open]
  match move {
    :add_time => {
      set_west_hall(page, "{map.seconds + 2}")
      @tabs[tab].undo.get_or_insert(open, []).push(map.seconds)
      @tabs[tab].redo[open] = []
      @set_time(tab, map.seconds + 2)
    }
    :undo => if @tabs[tab].undo.get_or_insert(open, []).pop() is some(seconds) {
      page.click("Undo")
      @tabs[tab].redo.get_or_insert(open, []).push(map.seconds)
      @set_time(tab, seconds)
    }
    :redo => if @tabs[tab].redo.get_or_insert(open, []).pop() is some(seconds) {
      page.click("Redo")
      @tabs[tab].undo.get_or_insert(open, []).push(map.seconds)
      @set_time(tab, seconds)
    }
    :open_next => {
      place = listed.find_where(it => it > open) else 0
      from_menu(page, map_at(place))
      @open(tab, listed[place])
    }
    :duplicate => {
      from_menu(page, "Duplicate this map")
      @add(tab, ModelMap { ..map, name: "{map.name} copy" })
    }
    :follow_link => {
      follow_link(page, duel("Link", 2, 10))
      linked = ModelMap { name: "Link", seconds: 2 }
      if @maps.find(linked) is some(at) { @open(tab, at) } else { @add(tab, linked) }
    }
    // The last map gives way to an empty one, which has no time to edit. Another test covers that.
    :delete => if listed.size > 1 {
      delete_map(page)
      @maps[open].is_deleted = true
      next = listed.first_where(it => it > open) else listed[listed.size - 2]
      for edit other in @tabs {
        if other.open == open { other.open = next }
      }

      @last_opened = next
    }
    :reload => {
      page.reload()
      @tabs[tab] = ModelTab { open }
    }
    :new_tab => {
      page.close()
      pages[tab] = open_tab("/")
      @tabs[tab] = ModelTab { open: @last_opened }
    }
  }
}

test "whatever three tabs do, each shows its own map with its own Undo, and no map is lost" {
  set_time_limit(120s)
  var dice = random.new(each(1..=8))
  var pages: List<BrowserTab> = [open_saved([mine, mine], 1), open_tab("/"), open_tab("/")]
  var model = Model {
    maps: List.filled(2, ModelMap { name: "Mine", seconds: 4 }),
    tabs: List.filled(3, ModelTab { open: 1 }),
    last_opened: 1,
  }

  for _ in 0..50 {
    mover = dice.below(3)
    model.play(edit pages, mover, moves[dice.below(moves.size)])
    expect saved_titles(pages[mover]) == model.listed().map(at => model.maps[at].name)
    for at, tab in model.tabs {
      map = model.maps[tab.open]
      expect showing(pages[at]) == "{map.name} at {(map.seconds + 10) / 2} s"
      expect pages[at].is_enabled("Undo") == ((tab.undo.get(tab.open)?.size else 0) > 0)
      expect pages[at].is_enabled("Redo") == ((tab.redo.get(tab.open)?.size else 0) > 0)
    }
  }
}

import json
import test_tabs { css, open_tab }
import ../helpers {
  add_example, choose, delete_map, enter, first_contact, follow_link, from_menu, open_example,
  open_saved, saved_titles, showing, stored_maps,
}
import ../rules/exchange
import ../sample_maps { mine, north, south }

with test_tabs

test "a map is sketched from nothing, and is still there after a reload" {
  tab = open_tab("/")
  from_menu(tab, "New map")
  expect tab.is_disabled("Play") and tab.is_visible("An empty map")
  enter(tab, "Map name", "Duel")
  for (room, team) in [("West", "Attackers"), ("East", "Defenders")] {
    tab.press_in(css("#map"), "n")
    enter(tab, "Room name", room)
    tab.click("{team} start here")
  }

  expect first_contact(tab) == "Never: There’s no room that both teams can reach."
  tab.click("Ladder tool")
  choose(tab, "West")
  choose(tab, "East")
  tab.reload()
  expect first_contact(tab) == "2 s: 33% of the way from West to East"
  expect saved_titles(tab) == ["Foundry", "Duel"]
}

test "the belfry's two halves tie" {
  tab = open_example("Belfry")
  expect first_contact(tab) == "9 s: Both teams reach Square together"
  expect tab.texts(css(".head-start")) == ["Dead heat"]
  choose(tab, "Corridor from Crypt to Cellar")
  enter(tab, "Seconds", "4")
  expect first_contact(tab) == "9 s: Both teams reach Square together, tied with 1 other place"
  expect tab.count(css(".meeting.first")) == 2
}

test "editing a copy leaves the original alone, and Undo doesn't cross between them" {
  tab = open_tab("/")
  from_menu(tab, "Duplicate this map")
  choose(tab, "Market")
  tab.click("Delete")
  from_menu(tab, "Foundry")
  expect tab.count(css(".room")) == 12 and tab.is_disabled("Undo")
  from_menu(tab, "Foundry copy")
  expect tab.count(css(".room")) == 11
}

test "a map is deleted only once that's confirmed" {
  tab = open_example("Belfry")
  from_menu(tab, "Delete this map…")
  tab.click("Cancel")
  expect saved_titles(tab) == ["Foundry", "Belfry"]
  delete_map(tab)
  expect saved_titles(tab) == ["Foundry"]
  delete_map(tab)
  expect saved_titles(tab) == ["Untitled map"]
}

test "the first version's maps are listed with a new one, and deleting them brings back no example" {
  tab = open_saved([mine, south], 1)
  expect showing(tab) == "South at 3 s"
  follow_link(tab, north)
  expect saved_titles(tab) == ["Mine", "South", "North"]
  for title in ["Mine", "South"] {
    from_menu(tab, title)
    delete_map(tab)
  }

  tab.reload()
  expect saved_titles(tab) == ["North"] and tab.count(css(".alert, .toast")) == 0
  delete_map(tab)
  tab.reload()
  expect saved_titles(tab) == ["Untitled map"]
}

test "of two maps that are alike, the open one is deleted" {
  tab = open_tab("/")
  from_menu(tab, "Duplicate this map")
  add_example(tab, "Belfry")
  from_menu(tab, "Foundry")
  from_menu(tab, "Duplicate this map")
  delete_map(tab)
  expect saved_titles(tab) == ["Foundry", "Foundry copy", "Belfry"]
}

test "two tabs see each other's edits, and neither can undo the other's" {
  (first, second) = (open_tab("/"), open_tab("/"))
  choose(first, "Market")
  choose(second, "Canal")
  second.click("Delete")
  choose(first, "Market")
  first.click("Delete")
  expect second.count(css(".room")) == 10 and second.is_disabled("Undo")
}

test "an edit that crosses another tab's save loses neither" {
  tab = open_tab("/")
  choose(tab, "Market")
  tab.store(
    :unsent,
    "maps",
    `{"maps":[{"name":"Theirs","rooms":[],"corridors":[]}],"open_at":0}`,
    is_heard: false,
  )
  tab.click("Delete")
  expect saved_titles(tab) == ["Theirs", "Foundry"] and tab.count(css(".room")) == 11
}

test "a name that's still being typed outlasts a reload" {
  tab = open_tab("/")
  tab.type("Map name", "Steelworks")
  tab.reload()
  expect tab.value("Map name") == "Steelworks"
}

type Exit = reload | close | hide | open_file | open_link

test "whatever is being typed is saved in its own map, however that map is left" {
  set_time_limit(60s)
  (piece, field, text) = each(
    ("Market", "Map name", "Steelworks"),
    ("Market", "Room name", "Bazaar"),
    ("Corridor from Yard to Market", "Seconds", "12.25"),
    ("Ladder from Market to Catwalk", "Seconds up", "12.25"),
    ("Ladder from Market to Catwalk", "Seconds down", "12.25"),
  )
  tab = open_tab("/")
  choose(tab, piece)
  tab.type(field, text)
  other = Level("Other")
  match each(Exit.all) {
    :reload => tab.reload()
    :close => tab.close()
    :hide => tab.hide()
    :open_file => {
      tab.add_file("other.json", "application/json", exchange.to_file(other).bytes)
      tab.drop_files(css(".board"), ["other.json"])
    }
    :open_link => follow_link(tab, other)
  }

  saved = stored_maps(open_tab("/")).values()
  [own] = json.decode<Shelf>(saved[0]).maps else panic("the list has just the example")
  expect exchange.to_file(own).contains(text)
  expect saved[1..].all(it => exchange.from_file(it) == other)
}

test "Delete in the Maps menu doesn't delete a room behind it" {
  tab = open_tab("/")
  choose(tab, "Market")
  tab.press_in("Maps", "enter")
  tab.press("delete")
  expect tab.count(css(".room")) == 12
}

test "no shortcut edits the map from inside a menu or a dialog" {
  tab = open_tab("/")
  for room in ["Canal", "Pumps"] {
    choose(tab, room)
    tab.click("Delete")
  }

  tab.click("Undo")
  choose(tab, "Market")
  before = stored_maps(tab)
  clicks = each(["Maps"].list(), ["Maps", "Examples"], ["Maps", "Delete this map…"], ["Help"])
  for target in clicks { tab.click(target) }
  for command in commands.all.filter(it => it.keys != "escape") {
    tab.press(command.keys.replace("mod", "ctrl"))
    expect stored_maps(tab) == before
  }
}

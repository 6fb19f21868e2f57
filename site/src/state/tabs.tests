// Several tabs of one browser, each with its own open map and its own Undo.
import test_tabs { css, open_tab }
import ../helpers {
  choose, from_menu, mine, open_saved, saved_titles, set_west_hall, showing, theirs,
}
import ../rules/examples { foundry }
import ../rules/exchange

with test_tabs

test "a link that's opened in a new tab leaves the first tab's map and Undo alone" {
  first = open_saved([foundry, mine], 1)
  set_west_hall(first, "6")
  second = open_tab("/#map={exchange.to_code(theirs)}")
  expect showing(second) == "Theirs at 3 s"
  expect showing(first) == "Mine at 8 s"
  expect saved_titles(first) == ["Foundry", "Mine", "Theirs"]
  first.click("Undo")
  expect showing(first) == "Mine at 7 s"
  for tab in [first, second] { tab.reload() }
  expect showing(first) == "Mine at 7 s" and showing(second) == "Theirs at 3 s"
  expect showing(open_tab("/")) == "Theirs at 3 s"
}

test "each map keeps its own Undo while another is open" {
  tab = open_saved([foundry, mine, theirs], 1)
  choose(tab, "Hall")
  tab.click("Delete")
  expect showing(tab) == "Mine at Never"
  from_menu(tab, ["Maps", "Theirs"])
  expect tab.is_disabled("Undo")
  set_west_hall(tab, "3")
  from_menu(tab, ["Maps", "Mine", "Undo"])
  expect showing(tab) == "Mine at 7 s" and tab.count(css(".way")) == 2
  from_menu(tab, ["Maps", "Theirs"])
  expect showing(tab) == "Theirs at 3.5 s"
  tab.click("Undo")
  expect showing(tab) == "Theirs at 3 s"
}

test "another tab's edit clears the Undo of that map alone" {
  first = open_saved([foundry, mine, theirs], 2)
  set_west_hall(first, "3")
  from_menu(first, ["Maps", "Mine"])
  set_west_hall(first, "6")
  second = open_tab("/")
  set_west_hall(second, "8")
  expect showing(first) == "Mine at 9 s" and showing(second) == "Mine at 9 s"
  expect first.is_disabled("Undo")
  from_menu(first, ["Maps", "Theirs", "Undo"])
  expect showing(first) == "Theirs at 3 s" and showing(second) == "Mine at 9 s"
}

test "another tab's deletion moves this tab only if it takes this tab's map, and then it says so" {
  first = open_saved([foundry, mine, theirs], 1)
  set_west_hall(first, "6")
  second = open_tab("/")
  from_menu(second, ["Maps", "Foundry", "Maps", "Delete this map…", "Delete map"])
  expect showing(first) == "Mine at 8 s" and first.count(css(".toast")) == 0
  first.click("Undo")
  expect showing(first) == "Mine at 7 s"
  from_menu(second, ["Maps", "Delete this map…", "Delete map"])
  expect first.has_text(css(".toast"), "“Mine” was deleted in another tab.")
  expect showing(first) == "Theirs at 3 s" and first.is_disabled("Undo")
  expect saved_titles(first) == ["Theirs"] and saved_titles(second) == ["Theirs"]
  expect second.count(css(".toast")) == 0
}

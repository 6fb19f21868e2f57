import test_tabs { BrowserTab, css, open_tab }
import ../helpers { choose, enter, first_contact, piece, position, walls }

with test_tabs

fn click_ground(tab: BrowserTab) {
  tab.point_at(css("#map"), 900, 100)
  tab.pointer_down()
  tab.pointer_up()
}

test "a new room goes where the click was, and can be named at once" {
  tab = open_tab("/")
  tab.click("Room tool")
  click_ground(tab)
  expect tab.is_focused("Room name")
  enter(tab, "Room name", "Office")
  expect position(tab, "Office") == "translate(840.0 40.0)"
}

test "the keyboard can add a room clear of the others, and undo that from its name" {
  tab = open_tab("/")
  tab.press("n")
  added = tab.bounding_box(walls("Room 13"))
  expect tab.bounding_boxes(css(".walls")).count(it => it.overlaps(added)) == 1
  tab.press("ctrl+z")
  expect tab.count(css(".room")) == 12
}

test "a drag joins two rooms, with a time to suit its length" {
  tab = open_tab("/")
  tab.click("Corridor tool")
  tab.drag(walls("Long Hall"), walls("Catwalk"))
  expect tab.texts(piece("Corridor from Long Hall to Catwalk")) == ["4 s"]
  expect tab.is_visible("Long Hall ↔ Catwalk") and tab.count(css(".new-link")) == 0
}

test "a drop goes from the first room that's chosen to the second" {
  tab = open_tab("/")
  tab.press("4")
  choose(tab, "Yard")
  choose(tab, "Vault")
  expect tab.texts(css("[aria-label=Vault] .arrival")) == ["1", "9.5"]
  expect tab.texts(css("[aria-label=Yard] .arrival")) == ["0", "17.5"]

  // The defenders can walk round to the drop too, so nobody needs the cistern now.
  expect tab.is_visible("None. No one room cuts a team off from an objective.")
}

test "a ladder that ends on bare ground makes a room there, in one step" {
  tab = open_tab("/")
  tab.click("Ladder tool")
  tab.click(piece("Furnace"))
  click_ground(tab)
  expect tab.texts(css("[aria-label='Room 13'] .arrival")) == ["18.5", "13"]
  tab.click("Undo")
  expect tab.count(css(".room")) == 12 and tab.is_disabled("Undo")
}

test "a corridor that's been started can be called off" {
  tab = open_tab("/")
  tab.click("Corridor tool")
  choose(tab, "Yard")
  match each(0..3) {
    0 => choose(tab, "Yard")
    1 => tab.press("escape")
    else => tab.click("Drop tool")
  }

  choose(tab, "Vault")
  expect tab.count(css(".way")) == 17 and tab.is_disabled("Undo")
}

test "deleting a room calls off the corridor that was started from it" {
  tab = open_tab("/")
  tab.click("Corridor tool")
  choose(tab, "Canal")
  tab.press("delete")
  choose(tab, "Vault")
  expect tab.count(css(".way")) == 15
}

test "a corridor that's dragged off the board isn't made" {
  tab = open_tab("/")
  tab.click("Corridor tool")
  tab.drag(walls("Yard"), css("h1"))
  expect tab.is_disabled("Undo") and tab.count(css(".new-link")) == 0
}

test "the placing tools move a start, and stop at six objectives" {
  tab = open_tab("/")
  tab.click("Defenders tool")
  choose(tab, "Pumps")
  expect first_contact(tab) == "5 s: 91% of the way from Yard to Canal"
  tab.click("Objective tool")
  for room in ["Yard", "Market", "Canal", "Pumps", "Catwalk"] { choose(tab, room) }
  expect tab.count(css(".objective-pin")) == 6
  expect tab.is_visible("A map can have up to 6 objectives.")
}

test "a second finger calls off the corridor that the first was dragging" {
  tab = open_tab("/")
  tab.click("Corridor tool")
  tab.finger_down(walls("Market"), 20, 20)
  tab.finger_move(css(".board"), 60, 60)
  expect tab.count(css(".new-link")) == 1
  tab.finger_down(css(".board"), 20, 300, finger: 2)
  expect tab.count(css(".new-link")) == 0
}

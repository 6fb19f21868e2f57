import test_tabs { css, open_tab }
import ../helpers { piece, position, walls }

with test_tabs

test "a click selects a room, and Escape lets it go" {
  tab = open_tab("/")
  tab.click(piece("Market"))
  expect tab.texts(css(".selected .name")) == ["Market"] and tab.is_disabled("Undo")
  tab.press("escape")
  expect tab.count(css(".selected")) == 0
}

test "dragging a room is one step, which can be undone and redone" {
  tab = open_tab("/")
  tab.drag(walls("Market"), walls("Pumps"))
  expect position(tab, "Market") == "translate(360.0 580.0)"
  tab.click("Undo")
  expect position(tab, "Market") == "translate(220.0 320.0)" and tab.is_disabled("Undo")
  tab.click("Redo")
  expect position(tab, "Market") == "translate(360.0 580.0)"
}

test "the arrow keys move a room" {
  tab = open_tab("/")
  for key in ["right", "right", "left", "up", "up", "down"] { tab.press_in(piece("Market"), key) }
  expect position(tab, "Market") == "translate(240.0 300.0)"
}

test "Escape in the middle of a drag puts the room back for good" {
  tab = open_tab("/")
  tab.point_at(walls("Market"), 20, 20)
  tab.pointer_down()
  tab.point_at(css(".board"), 60, 60)
  expect position(tab, "Market") != "translate(220.0 320.0)"
  tab.press("escape")
  tab.point_at(css(".board"), 90, 90)
  tab.pointer_up()
  expect position(tab, "Market") == "translate(220.0 320.0)" and tab.is_disabled("Undo")
}

test "the map stays under the pointer while it's panned, and F brings it back" {
  tab = open_tab("/")
  before = tab.bounding_box(walls("Market"))
  tab.point_at(css(".board"), 10, 10)
  tab.pointer_down()
  tab.point_at(css(".board"), 110, 50)
  tab.pointer_up()
  after = tab.bounding_box(walls("Market"))
  expect ((after.x - before.x).round(), (after.y - before.y).round()) == (100.0, 40.0)
  tab.press("f")
  expect tab.bounding_box(walls("Market")).x == before.x
}

test "a touch that's taken away, or joined by a second finger, doesn't move the room" {
  tab = open_tab("/")
  tab.finger_down(walls("Market"), 20, 20)
  tab.finger_move(css(".board"), 60, 60)
  expect position(tab, "Market") != "translate(220.0 320.0)"
  tab.cancel_touch()
  expect position(tab, "Market") == "translate(220.0 320.0)"

  tab.finger_down(walls("Market"), 20, 20)
  tab.finger_move(css(".board"), 60, 60)
  tab.finger_down(css(".board"), 20, 300, finger: 2)
  tab.finger_up()
  tab.finger_up(finger: 2)
  expect position(tab, "Market") == "translate(220.0 320.0)" and tab.is_disabled("Undo")
}

test "a double click adds a room under the pointer, even when zoomed in" {
  tab = open_tab("/")
  tab.click("Zoom in")
  tab.point_at(css(".board"), 150, 200)
  for _ in 0..2 {
    tab.pointer_down()
    tab.pointer_up()
  }

  (board, room) = (tab.bounding_box(css(".board")), tab.bounding_box(walls("Room 13")))
  expect room.x < board.x + 150.0 < room.x + room.width
  expect room.y < board.y + 200.0 < room.y + room.height
}

test "the keyboard can bring a room back into sight without zooming out" {
  tab = open_tab("/")
  for _ in 0..2 { tab.press_in("Zoom in", "enter") }
  board = tab.bounding_box(css(".board"))
  expect not tab.bounding_box(walls("Yard")).overlaps(board)
  for _ in 0..5 { tab.press_in(css("#map"), "left") }
  expect tab.bounding_box(walls("Yard")).overlaps(board) and tab.is_disabled("Undo")
}

test "Tab reaches the map, whose keys move the view and leave the rooms alone" {
  tab = open_tab("/")
  whole = tab.attribute(css("#map > g"), "transform")
  tab.press_in("Sightline tool", "tab")
  expect tab.is_focused(css("#map"))
  tab.press(each("left", "right", "up", "down", "-"))
  expect tab.attribute(css("#map > g"), "transform") != whole and tab.is_disabled("Undo")
  tab.press("0")
  expect tab.attribute(css("#map > g"), "transform") == whole

  tab.press_in(piece("Market"), "left")
  expect tab.attribute(css("#map > g"), "transform") == whole
}

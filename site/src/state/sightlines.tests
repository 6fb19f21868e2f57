// Drawing, blocking and deleting sightlines, and keeping them.
import codec
import test_tabs { css, open_tab }
import ../helpers {
  choose, copied_link, draw_sightline, from_menu, link_with, open_map, piece, showing, walls,
}
import ../rules/exchange
import ../rules/level { Level, Spot }
import ../sample_maps { depot }

with test_tabs

const ramp_doors = "Sightline between Ramp and Doors"

test "key 9 picks the tool, and a drag draws a sightline that can be clicked beside a corridor" {
  tab = open_map(depot())
  tab.press("9")
  tab.drag(walls("Ramp"), walls("Doors"))
  expect tab.count(css(".sightline.selected")) == 1 and tab.count(css(".way")) == 8
  tab.press("1")
  tab.click(css("[aria-label='Corridor from Ramp to Doors'] text"))
  expect tab.value("Seconds") == "8.00"
  tab.click(css(".sightline .eye"))
  expect tab.texts(css(".inspector .ends")) == [ramp_doors]
  tab.press("delete")
  expect tab.count(css(".sightline")) == 0 and tab.count(css(".way")) == 8
  tab.click("Undo")
  expect tab.count(piece(ramp_doors)) == 1
}

test "a sightline that ends on bare ground makes a room there, as a corridor does" {
  tab = open_tab("/")
  tab.click("Sightline tool")
  tab.click(piece("Furnace"))
  tab.point_at(css("#map"), 900, 100)
  tab.pointer_down()
  tab.pointer_up()
  expect tab.count(piece("Sightline between Furnace and Room 13")) == 1
  expect tab.texts(css("[aria-label='Room 13'] .arrival")) == ["–", "–"]
  tab.click("Undo")
  expect tab.count(css(".room")) == 12 and tab.is_disabled("Undo")
}

test "a sightline that ends where it began is called off" {
  tab = open_map(depot())
  draw_sightline(tab, "Ramp", "Ramp")
  expect tab.count(css(".sightline")) == 0 and tab.is_disabled("Undo")
}

test "a second sightline between two rooms is refused, with the reason" {
  tab = open_map(depot())
  draw_sightline(tab, "Ramp", "Doors")
  draw_sightline(tab, "Doors", "Ramp")
  expect tab.is_visible("Those two rooms already have a sightline.")
  expect tab.count(css(".sightline")) == 1
}

test "a blocked sightline is still blocked after a reload, and in the map's file and link" {
  tab = open_map(depot())
  draw_sightline(tab, "Ramp", "Doors")
  choose(tab, ramp_doors)
  expect tab.count(css(".sightline.blocked")) == 0
  tab.click("Block")
  tab.reload()
  link = copied_link(tab)
  from_menu(tab, "Download this map")
  linked = open_tab(link, browser: "linked")
  filed = open_tab("/", browser: "filed")
  filed.add_file("depot.json", "application/json", tab.downloads()[0].body)
  filed.type(css("input[type=file]"), "depot.json")
  for it in [tab, linked, filed] { expect it.count(css(".sightline.blocked")) == 1 }
}

test "a map from before sightlines opens with none, whether it was saved or linked" {
  older = exchange.to_file(depot()).replace(`,"sightlines":[]`, "")
  expect not older.contains("sightlines")
  tab = open_tab("/")
  if each(true, false) {
    tab.store(
      :unsent,
      "maps",
      "\{\"maps\":[{older}],\"open_at\":0,\"ids\":[0],\"next_id\":1}",
      is_heard: false,
    )
    tab.reload()
  } else {
    tab.visit(link_with(codec.base64_url(older)))
  }

  expect showing(tab) == "Depot at 7.5 s" and tab.count(css(".sightline, .alert")) == 0
}

test "a link with a sightline to a missing room is refused as damaged" {
  file =
    exchange.to_file(depot()).replace(`"sightlines":[]`, `"sightlines":[[1,{"from":1,"to":8}]]`)
  tab = open_tab(link_with(codec.base64_url(file)))
  expect tab.has_text(css(".toast"), "damaged") and tab.value("Map name") == "Foundry"
}

test "a map with 200 sightlines opens, and another is refused with the limit" {
  set_time_limit(60s)
  var map = Level("Full")
  for at in 0..30 { _ = map.add_room(Spot { x: at % 6 * 200, y: at / 6 * 160 }) }
  for at in 0..200 { map.add_sightline(1 + at / 20, 11 + at % 20) }
  tab = open_map(map)
  draw_sightline(tab, "Room 1", "Room 2")
  expect tab.is_visible("A map can have up to 200 sightlines.")
  expect tab.count(css(".sightline")) == 200
}

test "the whole map includes a sightline that bows out past its last room" {
  var map = Level("Tall")
  for (x, y) in [(0, 0), (0, 900), (400, 900)] { _ = map.add_room(Spot { x, y }) }
  map.add_sightline(2, 3)
  tab = open_map(map)
  (board, eye) = (tab.bounding_box(css(".board")), tab.bounding_box(css(".eye")))
  expect eye.y + eye.height <= board.y + board.height
}

test "all nine tools fit, with their names, on a phone and at any other width" {
  set_time_limit(60s)
  tab = open_tab("/")
  tab.resize(each(320, 390, 860, 1240, 1340), 800)
  bar = tab.bounding_box(css(".toolbar"))
  (tools, names) = (tab.bounding_boxes(css(".tool")), tab.bounding_boxes(css(".tool span")))
  expect tools.size == 9 and not tab.overflows_horizontally(css("html"))
  for at, tool in tools {
    expect bar.x <= tool.x and tool.x + tool.width <= bar.x + bar.width
    expect tool.x <= names[at].x and names[at].x + names[at].width <= tool.x + tool.width
  }
}

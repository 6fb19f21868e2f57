import test_tabs { css, open_tab }
import ./helpers {
  choose, enter, first_contact, first_sight, from_menu, open_example, open_map, piece, position,
  round_trips, walls,
}
import ./rules/level { Level, Spot }
import ./rules/model

with test_tabs

test "the page opens on the foundry, with both teams' arrival times in each room" {
  tab = open_tab("/")
  expect tab.count(css(".room")) == 12 and tab.count(css(".way")) == 17
  expect tab.texts(css(".room .arrival.attackers"))
    == ["0", "6", "4", "5.5", "12", "11", "10", "10", "12.5", "17.5", "15", "17.5"]

  // The defenders can't climb the drop to the catwalk, which would get them there in 8.5 seconds.
  expect tab.texts(css("[aria-label=Catwalk] .arrival.defenders")) == ["20.5"]
  expect tab.texts(css("[aria-label=Yard] .tag")) == ["Attackers"]
  expect tab.texts(css("[aria-label=Vault] .objective-pin")) == ["B"]
  expect tab.texts(css(".way-ladder text")) == ["↑7 ↓3 s", "↑6 ↓2.5 s"]
}

test "README.md's first map gives the figures that it says" {
  set_time_limit(60s)
  tab = open_tab("/")
  from_menu(tab, "New map")
  for (room, x, y) in [
    ("West", 150, 150), ("Hall", 400, 150), ("East", 700, 150), ("Vault", 400, 350),
  ] {
    tab.point_at(css("#map"), F64(x), F64(y))
    tab.pointer_down()
    tab.pointer_up()
    expect tab.is_focused("Room name")
    enter(tab, "Room name", room)
  }

  tab.click("Corridor tool")
  for (from, to, seconds) in [
    ("West", "Hall", "4"), ("Hall", "East", "10"), ("Hall", "Vault", "2"),
  ] {
    for room in [from, to] { tab.click(piece(room)) }
    enter(tab, "Seconds", seconds)
  }

  for (tool, room) in [("Attackers", "West"), ("Defenders", "East")] {
    tab.click("{tool} tool")
    tab.click(piece(room))
  }

  expect first_contact(tab) == "7 s: 30% of the way from Hall to East"
  tab.click("Objective tool")
  tab.click(piece("Vault"))
  expect tab.texts(css(".head-start, .team-row b, .approaches, .chokepoint-name"))
    == ["Attackers first by 6 s", "6 s", "1 approach", "12 s", "1 approach", "Hall"]
  expect round_trips(tab) == [
    "A Vault, attackers: 6 s out, 6 s home: 12 s",
    "A Vault, defenders: 12 s out, 12 s home: 24 s",
  ]

  tab.click("Sightline tool")
  for room in ["Hall", "East"] { tab.click(piece(room)) }
  expect first_sight(tab) == "4 s: Attackers in Hall, defenders in East"
  expect tab.texts(css(".cover"))
    == ["Exposed in Hall at 4 s from East, with no covered route.", "Covered"]
}

test "the help explains the terms and lists the shortcuts" {
  tab = open_tab("/")
  tab.click("Help")
  expect tab.has_text(css("dialog"), "share no corridor") and tab.is_visible("Show the whole map")
  tab.click("Close")
  expect tab.count(css("dialog")) == 0
}

test "the page fits a phone" {
  tab = open_tab("/")
  tab.resize(390, 800)
  choose(tab, "Ladder from Market to Catwalk")
  for part in ["html", ".inspector", ".report"] { expect not tab.overflows_horizontally(css(part)) }
}

// 120 rooms in a winding line, which makes for the longest routes and the most chokepoints.
fn largest_map() -> Level {
  var map = Level("Largest")
  for at in 0..120 {
    column = if at / 12 % 2 == 0 { at % 12 } else { 11 - at % 12 }
    _ = map.add_room(Spot { x: column * 220, y: at / 12 * 160 })
  }

  for at in 0..300 { map.add_corridor(model.hall(at % 119 + 1, at % 119 + 2)) }
  for at in 0..200 {
    map.add_sightline(at % 100 + 1, at % 100 + 11 + at / 100 * 10)
  }

  for room in [20, 40, 60, 80, 100, 119] { map.toggle_objective(room) }
  map.toggle_start(:attackers, 1)
  map.toggle_start(:defenders, 120)
  map
}

test "the largest map can be opened and edited" {
  set_time_limit(120s)
  tab = open_map(largest_map())
  expect first_contact(tab).starts_with("59.5 s: 50% of the way from Room 60 to Room 61")
  expect tab.count(css(".tag.chokepoint")) == 118

  // Room 51 is 50 s from the attackers, and sees Room 71, which is 49 s from the defenders.
  expect first_sight(tab).starts_with("50 s") and tab.count(css(".sightline")) == 200
  expect tab.texts(css(".cover.attackers"))[1..3]
    == ["Covered", "Exposed in Room 51 at 50 s from Room 71, with no covered route."]
  expect round_trips(tab).size == 12
  choose(tab, "Room 2")
  tab.click("Attackers start here")
  expect round_trips(tab)[10] == "F Room 119, attackers: 117 s out, 117 s home: 234 s"
  expect first_contact(tab) == "59 s: Both teams reach Room 61 together"
  tab.drag(walls("Room 2"), walls("Room 50"))
  expect position(tab, "Room 2") == position(tab, "Room 50")
}

test "random use breaks nothing" {
  set_time_limit(120s)
  open_tab("/").run_random_steps(80)
}

test "the help explains sightlines, and the harbor shows what blocking one does" {
  tab = open_example("Harbor")
  tab.click("Help")
  for term in ["Sightline", "Exposed", "Sightline tool"] {
    expect tab.count(css("dialog *", text: term)) > 0
  }

  tab.click("Close")
  expect first_sight(tab) == "4 s: Attackers in Quay, defenders in Office"
  exposed = "Exposed in Quay at 4 s from Office"
  expect tab.texts(css(".cover"))
    == ["{exposed}. A covered route takes 16 s, which is 3 s longer.", "Covered"]
  choose(tab, "Sightline between Boathouse and Crane")
  tab.click("Block")
  expect tab.texts(css(".cover")) == ["{exposed}, with no covered route.", "Covered"]
}

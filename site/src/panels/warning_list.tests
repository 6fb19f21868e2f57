import test_tabs { css, open_tab }
import ../helpers { choose, depot_with, open_example, set_time }

with test_tabs

test "the mountain pass's faults are listed, and a click selects the room" {
  tab = open_example("Mountain Pass")
  tab.click("Warnings (4)")
  expect tab.texts(css(".warnings .grows")) == [
    "Mill is reached by the attackers before anyone can defend it.",
    "Courtyard has just one approach for the attackers.",
    "Armory has just one approach for the attackers.",
    "Ravine is a trap. Whoever drops in can’t get to any start or objective.",
  ]
  tab.click(css(".warnings li:last-child button"))
  expect tab.value("Room name") == "Ravine"
}

test "rooms that are cut off are reported" {
  tab = open_tab("/")
  tab.click("Warnings")
  expect tab.count(css(".warnings li")) == 0
  choose(tab, "Ladder from Market to Catwalk")
  tab.click("Close off")
  expect tab.texts(css(".warnings .grows")) == ["Catwalk can’t be reached by either team."]

  choose(tab, "Catwalk")
  tab.click("Objective here")
  expect tab.texts(css(".warnings .grows")) == ["Catwalk can’t be reached by either team."]
  tab.click("Defenders start here")
  expect tab.texts(css(".warnings .grows")) == ["Catwalk can’t be reached by the attackers."]
}

test "there's a warning while the starts see each other" {
  (from, to) = each(("South", "Base"), ("Base", "South"))
  tab = depot_with(from, to)
  tab.click("Warnings (1)")
  expect tab.texts(css(".warnings .grows"))
    == ["South has a sightline to the defenders’ start, so the starts see each other."]
  choose(tab, "Sightline between {from} and {to}")
  tab.click("Block")
  expect tab.count(css(".warnings li")) == 0
}

test "there's a warning while the defenders have no covered route" {
  tab = depot_with("Ramp", "Doors")
  set_time(tab, "South", "Ramp", "3")
  tab.click("Warnings")
  expect tab.count(css(".warnings li")) == 0
  choose(tab, "Corridor from Back to Site")
  tab.click("Close off")
  expect tab.texts(css(".warnings .grows")) == ["Site has no covered route for the defenders."]
  set_time(tab, "South", "Ramp", "3.01")
  expect tab.count(css(".warnings li")) == 0
}

import test_tabs { css, open_tab }
import ../helpers { first_contact, open_saved }
import ../rules/model
import ../sample_maps { duel }

with test_tabs

test "the meetings are marked in order, and first contact stands out" {
  tab = open_tab("/")
  expect tab.texts(css(".meeting .when")) == ["8.75 s", "11.5 s", "12.5 s", "13.5 s"]
  expect tab.texts(css(".meeting.first .when")) == ["8.75 s"]

  // The attackers leave the market at 4 s, and cover 4.75 s of a 6 s corridor. That runs from the
  // wall at (274, 324.2) to the one at (426, 335.8).
  expect tab.attribute(css(".meeting.first .mark"), "transform") == "translate(394.3 333.4)"
  corridor = "[aria-label='Corridor from Market to Crossing']"
  expect tab.attribute(css("{corridor} .attackers"), "d")
    == "M 274.0 324.2 Q 334.2 328.8 394.3 333.4"
  expect tab.attribute(css("{corridor} .defenders"), "d")
    == "M 426.0 335.8 Q 410.2 334.6 394.3 333.4"
}

test "each room has the color of the team that's there first, and a chokepoint is tagged" {
  tab = open_tab("/")
  expect tab.texts(css(".room.defenders .name"))
    == ["Crossing", "Furnace", "Barracks", "Cistern", "Vault"]
  expect tab.count(css(".room.attackers")) == 7
  expect tab.count(css(".tag.chokepoint")) == 1
  expect tab.texts(css("[aria-label=Cistern] .tag")) == ["Chokepoint"]
}

test "a meeting at a drop is marked just short of the wall of the lower room" {
  tab = open_tab("/")
  expect tab.attribute(css(".mark", text: "3"), "transform") == "translate(638.3 96.5)"
}

test "teams that tie in a room meet there, and not in a slower corridor into it" {
  var map = duel("Tie", 3, 3)
  map.add_corridor(model.hall(1, 2, 10))
  tab = open_saved([map], 0)
  expect first_contact(tab) == "3 s: Both teams reach Hall together"
  expect tab.texts(css(".meeting .when")) == ["3 s"]
}

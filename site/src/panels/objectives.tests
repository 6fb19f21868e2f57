// Head starts, approaches, rotations and chokepoints. The rest of the Objectives tab is in
// cover.tests and round_trips.tests.
import test_tabs { css, open_tab }
import ../helpers { choose, open_example, open_map, round_trips }
import ../sample_maps { mine }

with test_tabs

test "each objective has its head start, its arrival times and its approaches" {
  tab = open_tab("/")
  expect tab.texts(css(".objective h2")) == ["A Furnace", "B Vault"]
  expect tab.texts(css(".head-start")) == ["Defenders first by 5.5 s", "Defenders first by 8 s"]
  expect tab.texts(css(".team-row.attackers b")) == ["12.5 s", "17.5 s"]
  expect tab.texts(css(".team-row.defenders b")) == ["7 s", "9.5 s"]
  expect tab.texts(css(".attackers .approaches")) == ["3 approaches", "2 approaches"]
  expect tab.attribute(css(".objective:first-child .defenders .bar span"), "style") == "width: 40%;"
}

test "the report gives the rotations both ways, and what each chokepoint cuts off" {
  tab = open_tab("/")
  expect tab.texts(css(".rotations .sites")) == ["A Furnace → B Vault", "B Vault → A Furnace"]
  expect tab.texts(css(".rotations b")) == ["14 s", "15.5 s"]
  expect tab.texts(css(".chokepoints .finding > *")) == [
    "Cistern",
    "Without it, the attackers can’t reach Vault, and the defenders can’t reach Vault.",
  ]
}

test "each team has its own approaches and chokepoints" {
  tab = open_example("Mountain Pass")
  expect tab.texts(css(".attackers .approaches")) == ["2 approaches", "1 approach", "1 approach"]
  expect tab.texts(css(".defenders .approaches")) == ["1 approach", "2 approaches", "2 approaches"]
  expect tab.texts(css(".chokepoint-name")) == ["Courtyard", "Gatehouse", "Bridge"]

  // The attackers can get round the courtyard by the rampart's drop, but the defenders can't.
  expect tab.texts(css(".chokepoints .note"))[..2] == [
    "Without it, the defenders can’t reach Mill.",
    "Without it, the attackers can’t reach Courtyard or Armory, and the defenders can’t reach Mill.",
  ]
}

test "the other team's start can be a chokepoint" {
  tab = open_map(mine)
  for (room, button) in [("Hall", "Defenders start here"), ("East", "Objective here")] {
    choose(tab, room)
    tab.click(button)
  }

  expect tab.texts(css(".head-start")) == ["Defenders first by 4 s"]
  expect tab.texts(css(".chokepoints .finding > *"))
    == ["Hall", "Without it, the attackers can’t reach East."]
  expect round_trips(tab) == [
    "A East, attackers: 14 s out, 14 s home: 28 s",
    "A East, defenders: 10 s out, 10 s home: 20 s",
  ]
}

// First sight, the list of sightlines, and their times on the board and the timeline.
import test_tabs { BrowserTab, css }
import ../helpers {
  choose, depot_with, draw_sightline, first_contact, first_sight, open_map, set_time,
}
import ../sample_maps { depot, moat }

with test_tabs

const at_contact = "At first contact. No sightline is sooner."

// Each row, as in "4 s: Attackers in Ramp, defenders in Doors. Defenders first by 1 s".
fn listed(tab: BrowserTab) -> List<Text> {
  tab.click("Sightlines")
  List.filled_by(tab.count(css(".sightlines > li")), at => {
    row = ".sightlines > li:nth-child({at + 1})"
    words = tab.texts(css("{row} .posts, {row} .lead")).join(". ")
    "{tab.texts(css("{row} b"))[0]}: {words}"
  })
}

test "first sight comes with the first sightline, and goes with it" {
  tab = open_map(depot())
  expect listed(tab).is_empty() and tab.count(css(".first-sight, .ticks .sight")) == 0
  draw_sightline(tab, "Ramp", "Doors")
  expect first_sight(tab) == "4 s: Attackers in Ramp, defenders in Doors"
  expect listed(tab) == ["4 s: Attackers in Ramp, defenders in Doors. Defenders first by 1 s"]

  choose(tab, "Ramp")
  tab.click("Delete")
  expect listed(tab).is_empty() and tab.count(css(".first-sight, .sightline")) == 0
  tab.click("Undo")
  expect tab.count(css(".way")) == 8 and tab.count(css(".sightline")) == 1
  expect first_sight(tab) == "4 s: Attackers in Ramp, defenders in Doors"
}

test "teams may get to the two ends together" {
  tab = depot_with("Ramp", "Doors")
  set_time(tab, "South", "Ramp", "3")
  expect first_sight(tab) == "3 s: Attackers in Ramp, defenders in Doors"
  expect listed(tab) == ["3 s: Attackers in Ramp, defenders in Doors. They get there together"]
}

test "a blocked sightline counts for nothing until it's unblocked" {
  tab = depot_with("Ramp", "Doors")
  choose(tab, "Sightline between Ramp and Doors")
  tab.click("Block")
  expect listed(tab) == ["blocked: Sightline between Ramp and Doors"]
  expect first_sight(tab) == "7.5 s: {at_contact}" and tab.count(css(".sightline.lit")) == 0
  tab.click("Block")
  expect first_sight(tab).starts_with("4 s") and tab.count(css(".sightline.lit")) == 1
}

test "teams that never meet can see each other, and sightlines with no time come last" {
  tab = open_map(moat())
  expect first_contact(tab).starts_with("Never")
  expect first_sight(tab) == "2 s: Attackers in Lawn, defenders in Tower"
  expect listed(tab) == [
    "2 s: Attackers in Lawn, defenders in Tower. Defenders first by 2 s",
    "5 s: Attackers in Gate, defenders in Post. Attackers first by 1 s",
  ]

  set_time(tab, "Tower", "Post", "6.01")
  draw_sightline(tab, "Start", "Goal")
  expect listed(tab)[2..] == ["never: Sightline between Start and Goal"]
  choose(tab, "Sightline between Tower and Lawn")
  tab.click("Block")
  expect listed(tab) == [
    "6.01 s: Attackers in Gate, defenders in Post. Attackers first by 2.01 s",
    "blocked: Sightline between Tower and Lawn",
    "never: Sightline between Start and Goal",
  ]

  choose(tab, "Sightline between Post and Gate")
  tab.click("Block")
  expect first_sight(tab) == "Never: The teams can’t meet, or see each other."
}

test "first sight waits for both starts" {
  tab = open_map(moat())
  choose(tab, "Tower")
  tab.click("Defenders start here")
  expect first_sight(tab) == "Not yet: Give the defenders a starting room."
}

test "a late sightline leaves first sight at first contact, and one between the starts is at 0" {
  tab = depot_with("Back", "Site")
  expect listed(tab) == ["16 s: Attackers in Site, defenders in Back. Defenders first by 11 s"]
  expect tab.texts(css(".clock")) == ["16.00 s"] and first_sight(tab) == "7.5 s: {at_contact}"
  draw_sightline(tab, "South", "Base")
  expect first_sight(tab) == "0 s: Attackers in South, defenders in Base"
}

test "teams that start together tie both ways round" {
  tab = depot_with("Doors", "Ramp")
  choose(tab, "South")
  tab.click("Defenders start here")
  expect listed(tab) == ["12 s: Attackers in Ramp, defenders in Doors. Attackers first by 8 s"]
  expect first_sight(tab) == "0 s: {at_contact}"
}

test "clicking a sightline in the list traces both teams' routes to it" {
  tab = depot_with("Back", "Site")
  tab.click("Sightlines")
  tab.click(css(".sightlines button"))
  expect tab.texts(css(".details .attackers > *")) == ["South → Ramp → Doors → Site", "16 s"]
  expect tab.texts(css(".details .defenders > *")) == ["Base → Back", "5 s"]
  expect tab.count(css(".trail")) == 2 and tab.count(css(".sightline.traced")) == 1
  choose(tab, "Sightline between Back and Site")
  tab.click("Block")
  expect tab.count(css(".trail, .sightline.traced")) == 0
}

test "a sightline lights up from its time, and the timeline marks first sight" {
  tab = depot_with("Ramp", "Doors")
  expect tab.attribute(css(".ticks .sight"), "style") == "left: 25%;"
  tab.type("Time since the start", "399")
  expect tab.count(css(".sightline.lit")) == 0
  tab.type("Time since the start", "400")
  expect tab.count(css(".sightline.lit")) == 1
}

// Without its objective, the depot's last ground is covered at 12.5 s.
test "the timeline runs on to reach the last sightline" {
  tab = open_map(depot())
  choose(tab, "Site")
  tab.click("Objective here")
  expect tab.texts(css(".clock")) == ["12.50 s"]
  draw_sightline(tab, "Back", "Site")
  expect tab.texts(css(".clock")) == ["16.00 s"] and tab.count(css(".sightline.lit")) == 1
}

test "first sight and all five sections fit across the report" {
  set_time_limit(60s)
  tab = open_map(moat())
  tab.resize(each(320, 1280), 800)
  tab.click("Sightlines")
  for part in ["html", ".report", "[role=tablist]"] {
    expect not tab.overflows_horizontally(css(part))
  }
}

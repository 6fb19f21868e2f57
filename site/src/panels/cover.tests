// What each objective says about cover.
import test_tabs { BrowserTab, css }
import ../helpers {
  choose, depot_with, draw_sightline, first_contact, open_map, position, set_time, spelled_out,
}
import ../rules/race { Team }
import ../sample_maps { depot, moat }

with test_tabs

const by_tunnel = "A covered route takes 18 s, which is 2 s longer."
const trapped = "Exposed in Lawn at 2 s from Tower, with no covered route."

// The attackers' line, and then the defenders'.
fn cover_lines(tab: BrowserTab) -> List<Text> {
  Team.all.map(team => tab.texts(css(".cover.{team.name}")).join(" / "))
}

fn figures(tab: BrowserTab) -> List<Text> {
  [first_contact(tab)] + tab.texts(css(".head-start, .team-row b, .approaches, .chokepoint-name"))
}

test "a sightline adds each team's cover, and changes no other figure" {
  tab = open_map(depot())
  expect not tab.screen().lower_ascii().contains("cover")
  before = figures(tab)
  expect before[0].starts_with("7.5 s")
  expect before[2..] == ["16 s", "2 approaches", "7 s", "2 approaches"]
  draw_sightline(tab, "Ramp", "Doors")
  expect cover_lines(tab) == ["Exposed in Ramp at 4 s from Doors. {by_tunnel}", "Covered"]
  expect figures(tab) == before

  choose(tab, "Sightline between Ramp and Doors")
  tab.click("Block")
  expect cover_lines(tab) == ["Covered", "Covered"]
}

test "the defenders are exposed in a tie, and covered if they're a hundredth sooner" {
  tab = depot_with("Ramp", "Doors")
  set_time(tab, "South", "Ramp", "3")
  expect cover_lines(tab)[1]
    == "Exposed in Doors at 3 s from Ramp. A covered route takes 11 s, which is 4 s longer."
  choose(tab, "Corridor from Back to Site")
  tab.click("Close off")
  expect cover_lines(tab)[1] == "Exposed in Doors at 3 s from Ramp, with no covered route."
  set_time(tab, "South", "Ramp", "3.01")
  expect cover_lines(tab)[1] == "Covered"
}

test "a way round is judged by its own times, and a team that can't get there has no line" {
  tab = open_map(moat())
  expect cover_lines(tab) == [trapped, ""]
  set_time(tab, "Tower", "Post", "6")
  expect cover_lines(tab) == [trapped, ""]
  set_time(tab, "Tower", "Post", "6.01")
  expect cover_lines(tab)
    == ["Exposed in Lawn at 2 s from Tower. A covered route takes 7 s, which is 2 s longer.", ""]
  tab.click(css(".cover"))
  expect spelled_out(tab) == ["Start → Side → Gate → Goal", "7 s"]
}

test "nobody walks along a sightline, and a covered route climbs no drop" {
  tab = open_map(moat())
  set_time(tab, "Tower", "Post", "6.01")
  draw_sightline(tab, "Start", "Goal")
  expect figures(tab)[1..] == ["Attackers only", "5 s", "1 approach", "Gate"]
  expect cover_lines(tab)[0].contains("takes 7 s")
  choose(tab, "Corridor from Start to Side")
  tab.type("Kind", "Drop")
  tab.click("Reverse")
  expect tab.is_visible("Side down to Start") and cover_lines(tab) == [trapped, ""]
}

test "being seen on the objective, or at the start, isn't being exposed" {
  tab = depot_with("Back", "Site")
  expect cover_lines(tab) == ["Covered", "Covered"]
  draw_sightline(tab, "South", "Base")
  expect cover_lines(tab) == ["Covered", "Covered"]
}

test "teams that start together are both exposed" {
  tab = depot_with("Doors", "Ramp")
  choose(tab, "South")
  tab.click("Defenders start here")
  line = "Exposed in Doors at 12 s from Ramp. {by_tunnel}"
  expect cover_lines(tab) == [line, line]
}

test "clicking traces the covered route, and marks where the fastest is exposed" {
  tab = depot_with("Ramp", "Doors")
  tab.click(css(".cover.attackers"))
  expect spelled_out(tab) == ["South → Tunnel → Site", "18 s"]
  expect tab.count(css(".trail.attackers")) == 1 and tab.count(css(".sightline.traced")) == 1
  expect tab.attribute(css(".exposure"), "transform") == position(tab, "Ramp")
  expect tab.texts(css(".exposure")) == ["Exposed at 4 s"]

  tab.click(css(".cover.defenders"))
  expect spelled_out(tab) == ["Base → Doors → Site", "7 s"]
  expect tab.count(css(".exposure, .sightline.traced")) == 0
}

test "with no covered route there's just the mark, which goes with its sightline" {
  tab = open_map(moat())
  tab.click(css(".cover"))
  expect tab.count(css(".trail")) == 0
  expect tab.attribute(css(".exposure"), "transform") == position(tab, "Lawn")
  choose(tab, "Tower")
  tab.click("Delete")
  expect tab.count(css(".exposure")) == 0 and cover_lines(tab) == ["Covered", ""]
}

// The round trips at the end of the Objectives tab.
import test_tabs { BrowserTab, css, open_tab }
import ../helpers {
  choose, copied_link, depot_with, first_contact, open_map, round_trips, set_time, spelled_out,
}
import ../rules/corridors { Corridor }
import ../rules/level { Level, Spot }
import ../rules/model { drop, hall, ladder }
import ../sample_maps { built, depot, in_every_order, in_two_rows, mill }

with test_tabs

const attack = "A Site, attackers: 16 s out, 16 s home: 32 s"
const defense = "A Site, defenders: 7 s out, 7 s home: 14 s"

const by_doors: List<Text> = [
  "South → Ramp → Doors → Site",
  "16 s",
  "Site → Doors → Ramp → South",
  "16 s",
]

fn click_line(tab: BrowserTab, number: Int) {
  tab.click(css(".round-trips li:nth-child({number}) .finding"))
}

test "each team has a line, which spells out both ways and changes no other figure" {
  tab = open_map(depot())
  expect tab.texts(css(".sections h2")).last() == "Round trips"
  expect round_trips(tab) == [attack, defense]
  click_line(tab, 1)
  expect spelled_out(tab) == by_doors and tab.count(css(".trail.attackers")) == 2
  expect first_contact(tab).starts_with("7.5 s:") and tab.texts(css(".clock")) == ["16.00 s"]
  expect tab.texts(css(".head-start, .team-row b")) == ["Defenders first by 9 s", "16 s", "7 s"]

  click_line(tab, 2)
  expect spelled_out(tab) == ["Base → Doors → Site", "7 s", "Site → Doors → Base", "7 s"]
  expect tab.count(css(".trail")) == 2 and tab.count(css(".trail.defenders")) == 2
}

test "the lines, and the trip that's traced, follow each edit and Undo" {
  tab = open_map(depot())
  click_line(tab, 1)
  choose(tab, "Corridor from Ramp to Doors")
  tab.click("Close off")
  expect round_trips(tab) == ["A Site, attackers: 18 s out, 18 s home: 36 s", defense]
  expect spelled_out(tab) == ["South → Tunnel → Site", "18 s", "Site → Tunnel → South", "18 s"]
  tab.click("Undo")
  expect round_trips(tab) == [attack, defense] and spelled_out(tab) == by_doors
  set_time(tab, "South", "Ramp", "4.01")
  expect round_trips(tab) == ["A Site, attackers: 16.01 s out, 16.01 s home: 32.02 s", defense]
}

test "a ladder's two times count, and the lines are in the objectives' order" {
  tab = open_map(mill())
  expect round_trips(tab) == [
    "A Roof, attackers: 9 s out, 5 s home: 14 s",
    "A Roof, defenders: 1.5 s out, 1.5 s home: 3 s",
    "B Hall, attackers: 3 s out, 3 s home: 6 s",
    "B Hall, defenders: 3.5 s out, 7.5 s home: 11 s",
  ]
  click_line(tab, 4)
  expect spelled_out(tab) == ["Nest → Roof → Hall", "3.5 s", "Hall → Roof → Nest", "7.5 s"]
}

test "the way out and the way home are drawn side by side" {
  tab = open_map(mill())
  click_line(tab, 3)

  // The corridor runs from Yard's wall to Hall's, along y = 300.
  expect tab.attribute(css(".trail:not(.trail + .trail) .band"), "d")
    == "M 54.0 295.0 Q 150.0 295.0 246.0 295.0"
  expect tab.attribute(css(".trail + .trail .band"), "d")
    == "M 246.0 305.0 Q 150.0 305.0 54.0 305.0"
}

test "a team has no line if it starts on the objective, can't reach it, or has no start" {
  var map = depot()
  _ = map.add_room(Spot { x: 900, y: 600 }, "Island")
  tab = open_map(map)
  choose(tab, "Site")
  tab.click("Defenders start here")
  expect round_trips(tab) == [attack]
  choose(tab, "Island")
  tab.click("Objective here")
  expect tab.count(css(".objective")) == 2 and round_trips(tab) == [attack]

  click_line(tab, 1)
  expect tab.is_visible("Round trips")
  choose(tab, "South")
  tab.click("Attackers start here")
  expect not tab.is_visible("Round trips") and tab.count(css(".round-trips, .trail")) == 0
}

test "of two routes that tie, a trip takes the one that the team's time traces" {
  tab = open_map(depot())
  set_time(tab, "Tunnel", "Site", "10")
  expect round_trips(tab) == [attack, defense]
  tab.click(css(".team-row.attackers .finding:first-child"))
  out = spelled_out(tab)[0]
  click_line(tab, 1)
  home = out.split_text(" → ").list().reversed().join(" → ")
  expect spelled_out(tab) == [out, "16 s", home, "16 s"]
}

// The attackers start in the first room, and the second is the objective.
fn run_between(rooms: [Str], list: [Corridor]) -> Level {
  built("Run", in_two_rows(rooms), list, attackers: 1, objectives: [2])
}

fn well(list: [Corridor]) -> Level { run_between(["Top", "Flag", "Stair"], list) }

fn traced_arrival(tab: BrowserTab) -> List<Text> {
  tab.click(css(".team-row.attackers .finding:first-child"))
  spelled_out(tab)
}

test "of two routes out that tie, a team takes the one with the quicker trip" {
  list = [ladder(2, 1, 20, 4), hall(1, 3, 2), hall(3, 2, 2)]
  tab = open_map(well(in_every_order(list)[each(0..6)]))
  expect round_trips(tab) == ["A Flag, attackers: 4 s out, 4 s home: 8 s"]
  expect traced_arrival(tab) == ["Top → Stair → Flag", "4 s"]
}

test "a slower route out isn't taken, however quick its trip" {
  tab = open_map(well([ladder(2, 1, 20, 4), hall(1, 3, 2.01), hall(3, 2, 2)]))
  expect round_trips(tab) == ["A Flag, attackers: 4 s out, 20 s home: 24 s"]
}

test "a drop that ties with a ladder is taken, since it frees the way home" {
  list = [ladder(2, 1, 20, 4), hall(1, 3, 2.01), hall(3, 2, 2), drop(1, 2, 4)]
  tab = open_map(well(in_every_order(list)[each(0..24)]))
  expect round_trips(tab) == [
    "A Flag, attackers: 4 s out, 4.01 s home by another way, as a drop can’t be climbed: 8.01 s",
  ]
  click_line(tab, 1)
  expect spelled_out(tab) == ["Top → Flag", "4 s", "Flag → Stair → Top", "4.01 s"]
}

test "a covered route may be a tied one that the trip doesn't take" {
  list = [hall(1, 3, 2), hall(3, 2, 2), hall(1, 4, 2), ladder(2, 4, 20, 2)]
  tab = open_map(
    built(
      "Ledge",
      in_two_rows(["Top", "Flag", "Stair", "Ledge", "Post"]),
      in_every_order(list)[each(0..24)],
      attackers: 5,
      defenders: 1,
      objectives: [2],
      sightlines: [(5, 3)],
    )
  )
  tab.click(css(".team-row.defenders .finding:first-child"))
  expect spelled_out(tab) == ["Top → Stair → Flag", "4 s"]
  expect round_trips(tab) == ["A Flag, defenders: 4 s out, 4 s home: 8 s"]
  expect tab.texts(css(".cover")) == ["Covered"]
  tab.click(css(".cover.defenders"))
  expect spelled_out(tab) == ["Top → Ledge → Flag", "4 s"]
}

test "an exposure is on the route that the trip takes" {
  var map = run_between(
    ["Top", "Flag", "Stair", "Ledge", "Post"],
    [hall(1, 4, 2), ladder(2, 4, 20, 2), hall(1, 3, 2), hall(3, 2, 2)],
  )
  map.toggle_start(:defenders, 5)
  for room in [3, 4] { map.add_sightline(5, room) }
  tab = open_map(map)
  expect traced_arrival(tab) == ["Top → Stair → Flag", "4 s"]
  expect tab.texts(css(".cover")) == ["Exposed in Stair at 2 s from Post, with no covered route."]
}

// Deletes a corridor and draws it again, which changes only its place in the map's order.
fn redraw(tab: BrowserTab, from: Str, to: Str, seconds: Str) {
  choose(tab, "Corridor from {from} to {to}")
  tab.click("Delete")
  tab.click("Corridor tool")
  for room in [from, to] { choose(tab, room) }
  tab.click("Select tool")
  set_time(tab, from, to, seconds)
}

test "a link shows what its sender saw, even if the same map is saved in another order" {
  (map, from, seconds) = each(
    (run_between(["Yard", "Roof"], [hall(1, 2, 6), ladder(1, 2, 6, 2)]), "Yard", "6"),
    (run_between(["Yard", "Roof", "Left", "Right"], two_ways_up), "Left", "2"),
  )
  sender = open_map(map)
  var sent = List<(Text, List<Text>)>()
  for round in 0..2 {
    if round == 1 { redraw(sender, from, "Roof", seconds) }
    expect round_trips(sender)[0].ends_with(": 8 s")
    sent.push((copied_link(sender), traced_arrival(sender)))
    sender.press("escape")
  }

  friend = open_tab("/", browser: "friend")
  for (link, traced) in sent + sent {
    friend.visit(link)
    expect round_trips(friend) == round_trips(sender) and traced_arrival(friend) == traced
  }
}

const two_ways_up: List<Corridor> = [hall(1, 3, 2), hall(1, 4, 2), hall(3, 2, 2), hall(4, 2, 2)]

test "sightlines make no difference" {
  tab = depot_with("Ramp", "Doors")
  expect tab.has_text(css(".cover.attackers"), "A covered route takes 18 s")
  expect round_trips(tab) == [attack, defense]
  click_line(tab, 1)
  expect spelled_out(tab) == by_doors
}

test "a team that drops on its way out comes home by another way, and the line says so" {
  tab = open_tab("/")
  expect round_trips(tab)[0]
    == "A Furnace, attackers: 12.5 s out, 16.5 s home by another way, as a drop can’t be climbed: 29 s"
  click_line(tab, 1)
  expect spelled_out(tab) == [
    "Yard → Market → Catwalk → Furnace",
    "12.5 s",
    "Furnace → Crossing → Market → Yard",
    "16.5 s",
  ]
}

test "with no way home, a line has no whole time, and traces just the way out" {
  tab = open_map(mill())
  choose(tab, "Corridor from Yard to Hall")
  tab.type("Kind", "Drop")
  expect round_trips(tab)[0]
    == "A Roof, attackers: 9 s out, down a drop that can’t be climbed: no way home"
  click_line(tab, 1)
  expect spelled_out(tab) == ["Yard → Hall → Roof", "9 s"] and tab.count(css(".trail")) == 1
}

test "the help explains round trips" {
  tab = open_tab("/")
  tab.click("Help")
  expect tab.texts(css("dialog dt")).has("Round trip")
  expect tab.has_text(css("dialog"), "home the same way")
}

test "the longest trip fits a phone" {
  set_time_limit(120s)
  var map = Level("Longest")
  for at in 0..120 {
    _ = map.add_room(Spot { x: at % 12 * 220, y: at / 12 * 160 })
  }

  for room in 1..120 { map.add_corridor(hall(room, room + 1, 600)) }
  map.toggle_start(:attackers, 1)
  map.toggle_objective(120)
  tab = open_map(map)
  tab.resize(390, 800)
  expect round_trips(tab) == ["A Room 120, attackers: 71400 s out, 71400 s home: 142800 s"]
  click_line(tab, 1)
  expect tab.texts(css(".details b")) == ["71400 s", "71400 s"]
  for part in ["html", ".report", ".round-trips"] {
    expect not tab.overflows_horizontally(css(part))
  }
}

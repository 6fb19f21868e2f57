import test_tabs { BrowserTab, css, open_tab }
import ../helpers { open_map, round_trips }
import ../rules/corridors { Corridor }
import ../rules/level { Layout, Level, Spot }
import ../rules/model { Sketch }

with test_tabs

test "the report gives first contact, and every meeting after it" {
  tab = open_tab("/")
  expect tab.texts(css(".first-contact > *"))
    == ["First contact", "8.75 s", "79% of the way from Market to Crossing"]

  tab.click("Front line")
  expect tab.texts(css(".front-line b")) == ["8.75 s", "11.5 s", "12.5 s", "13.5 s"]
  expect tab.texts(css(".front-line .grows")) == [
    "79% of the way from Market to Crossing",
    "25% of the way from Pumps to Cistern",
    "Attackers drop from Catwalk into Furnace",
    "19% of the way from Long Hall to Furnace",
  ]
}

test "the figures fit across the report" {
  expect not open_tab("/").overflows_horizontally(css(".report"))
}

// A level numbers its rooms from 1, so each is named for its number in the model.
fn level_of(layout: Layout) -> Level {
  var map = Level("Generated")
  for room in 0..model.room_count {
    _ = map.add_room(Spot { x: room % 3 * 300, y: room / 3 * 300 }, "R{room}")
  }

  for _, way in layout.corridors {
    map.add_corridor(Corridor { ..way, from: way.from + 1, to: way.to + 1 })
  }

  for _, line in layout.sightlines {
    id = map.add_sightline(line.from + 1, line.to + 1)
    if line.is_blocked { map.toggle_blocked(id) }
  }

  for room in layout.objectives { map.toggle_objective(room + 1) }
  if layout.attackers is some(room) { map.toggle_start(:attackers, room + 1) }
  if layout.defenders is some(room) { map.toggle_start(:defenders, room + 1) }
  map
}

fn expect_figures(tab: BrowserTab, list: [Corridor], layout: Layout) {
  attack = model.times_from(list, layout.attackers)
  defense = model.times_from(list, layout.defenders)
  for (team, times) in [("attackers", attack), ("defenders", defense)] {
    expect tab.texts(css(".room .arrival.{team}"))
      == times.map(time => time.map(it => wording.figure(it)) else "–")
  }

  expect tab.texts(css(".head-start"))
    == layout.objectives.map(room => match (attack[room], defense[room]) {
      (none, none) => "Out of reach"
      (_, none) => "Attackers only"
      (none, _) => "Defenders only"
      (some(a), some(d)) if a == d => "Dead heat"
      (some(a), some(d)) =>
        "{if a < d { "Attackers" } else { "Defenders" }} first by {wording.seconds((a - d).abs())}"
    })

  var rotations = List<Text>()
  for from in layout.objectives {
    for to in layout.objectives.filter(it => it != from) {
      rotations.push(
        model.least_time(list, from, to).map(it => wording.seconds(it)) else "no route"
      )
    }
  }

  expect tab.texts(css(".rotations b")) == rotations
}

// The tests of the rules check the exposures. This checks that each line is about the right route.
fn expect_cover(tab: BrowserTab, list: [Corridor], layout: Layout) {
  var endings = List<Text>()
  for goal in layout.objectives {
    for (start, other) in [
      (layout.attackers, layout.defenders),
      (layout.defenders, layout.attackers),
    ] {
      if layout.sightlines.is_empty() { continue }
      walks = model.every_walk(list, start else continue, goal)
      least = walks.map(it => it.time).min() else continue
      enemy = model.times_from(list, other)
      hidden = walks.filter(it => model.exposures(it, layout, enemy).is_empty())
      endings.push(match hidden.map(it => it.time).min() {
        none => "no covered route."
        some(time) if time == least => "Covered"
        some(time) => "{wording.seconds(time)}, which is {wording.seconds(time - least)} longer."
      })
    }
  }

  lines = tab.texts(css(".cover"))
  expect lines.size == endings.size
  for at, line in lines { expect line.ends_with(endings[at]) }
}

// Of fastest routes out that tie, each line has to give the one with the quickest trip.
fn expect_round_trips(tab: BrowserTab, list: [Corridor], layout: Layout) {
  var expected = List<(Text, Text)>()
  for goal in layout.objectives {
    for (team, place) in [("attackers", layout.attackers), ("defenders", layout.defenders)] {
      start = place else continue
      out = model.least_time(list, start, goal) else continue
      if start == goal { continue }
      opening = " R{goal}, {team}: {wording.seconds(out)} out, "
      expected.push(match model.least_time_home(list, start, goal) {
        some(home) => ("{opening}{wording.seconds(home)} home", ": {wording.seconds(out + home)}")
        none => ("{opening}down a drop", ": no way home")
      })
    }
  }

  lines = round_trips(tab)
  expect lines.size == expected.size
  for at, (legs, whole) in expected {
    expect lines[at].contains(legs) and lines[at].ends_with(whole)
  }
}

test "the figures of any map that's opened match the model" (drawn: Sketch) {
  set_time_limit(180s)
  tab = open_map(level_of(drawn.layout()))
  expect_figures(tab, drawn.list(), drawn.layout())
  expect_cover(tab, drawn.list(), drawn.layout())
  expect_round_trips(tab, drawn.list(), drawn.layout())
}

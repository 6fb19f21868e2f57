import test_tabs { css, open_tab }
import ../helpers { first_contact, first_sight, open_map, spelled_out }
import ../rules/model { hall, ladder }
import ../sample_maps { built, in_every_order, in_two_rows }

with test_tabs

test "pointing at a figure traces its route until the pointer leaves" {
  tab = open_tab("/")
  tab.hover(css(".rotations li:first-child .finding"))
  expect tab.count(css(".trail.defenders")) == 1
  tab.hover(css("h1"))
  expect tab.count(css(".trail")) == 0
}

test "clicking the approaches lists them, and a second click puts them away" {
  tab = open_tab("/")
  approaches = css(".objective:first-child .attackers .approaches")
  tab.click(approaches)
  tab.hover(css("h1"))
  expect spelled_out(tab) == [
    "Yard → Market → Catwalk → Furnace",
    "12.5 s",
    "Yard → Rail Dock → Long Hall → Furnace",
    "20 s",
    "Yard → Canal → Pumps → Cistern → Crossing → Furnace",
    "27.5 s",
  ]
  expect tab.count(css(".trail")) == 3 and tab.count(css(".gate")) == 3

  tab.click(approaches)
  expect tab.count(css(".trail, .gate, .details")) == 0
}

test "both teams' trails to a meeting stop at its mark" {
  tab = open_tab("/")
  tab.click("Front line")
  tab.click(css(".front-line li:first-child .finding"))
  expect tab.texts(css(".details .grows"))
    == ["Yard → Market → Crossing", "Barracks → Crossing → Market"]
  for team in ["attackers", "defenders"] {
    expect tab.attribute(css(".trail.{team} .band"), "d") is some(path)
      and path.ends_with("394.3 333.4")
  }

  tab.click(css(".front-line li:nth-child(3) .finding"))
  expect tab.texts(css(".details .defenders > *")) == ["Barracks → Furnace", "7 s"]
  expect tab.texts(css(".details .attackers > *"))
    == ["Yard → Market → Catwalk → Furnace", "12.5 s"]
}

test "the trails to a meeting and to a sightline break a tie as a round trip would" {
  list = [ladder(2, 1, 20, 4), hall(1, 3, 2), hall(3, 2, 2), hall(2, 4, 10)]
  tab = open_map(
    built(
      "Well",
      in_two_rows(["Top", "Flag", "Stair", "Post"]),
      in_every_order(list)[each(0..24)],
      attackers: 1,
      defenders: 4,
      sightlines: [(2, 4)],
    )
  )
  expect first_contact(tab) == "7 s: 30% of the way from Flag to Post"
  expect first_sight(tab) == "4 s: Attackers in Flag, defenders in Post"
  tab.click("Front line")
  tab.click(css(".front-line .finding"))
  expect spelled_out(tab) == ["Top → Stair → Flag → Post", "7 s", "Post → Flag", "7 s"]
  tab.click("Sightlines")
  tab.click(css(".sightlines button"))
  expect spelled_out(tab) == ["Top → Stair → Flag", "4 s"]
}

test "a chokepoint shows the routes that depend on it" {
  tab = open_tab("/")
  tab.click(css(".chokepoints .finding"))
  expect tab.texts(css(".details .grows"))
    == ["Yard → Market → Crossing → Cistern → Vault", "Barracks → Cistern → Vault"]
}

test "a traced route goes when its figure's tab is left" {
  tab = open_tab("/")
  tab.click(css(".chokepoints .finding"))
  tab.click("Front line")
  expect tab.count(css(".trail")) == 0
}

test "an arrival time and a rotation each show their own route" {
  tab = open_tab("/")
  tab.click(css(".objective:first-child .attackers .finding:first-child"))
  expect spelled_out(tab) == ["Yard → Market → Catwalk → Furnace", "12.5 s"]
  tab.click(css(".rotations li:first-child .finding"))
  expect spelled_out(tab) == ["Furnace → Crossing → Cistern → Vault", "14 s"]
}

import test_tabs { css, open_tab }

with test_tabs

test "pointing at a figure traces its route until the pointer leaves" {
  tab = open_tab("/")
  tab.hover(css(".rotations li:first-child .finding"))
  expect tab.count(css(".trail.defenders")) == 1
  tab.hover(css("h1"))
  expect tab.count(css(".trail")) == 0
}

test "clicking the approaches lists them, and a second click puts them away" {
  tab = open_tab("/")
  approaches = css(".objective:first-child .attackers .approaches")
  tab.click(approaches)
  tab.hover(css("h1"))
  expect tab.texts(css(".details .route > *")) == [
    "Yard → Market → Catwalk → Furnace",
    "12.5 s",
    "Yard → Rail Dock → Long Hall → Furnace",
    "20 s",
    "Yard → Canal → Pumps → Cistern → Crossing → Furnace",
    "27.5 s",
  ]
  expect tab.count(css(".trail")) == 3 and tab.count(css(".gate")) == 3

  tab.click(approaches)
  expect tab.count(css(".trail, .gate, .details")) == 0
}

test "both teams' trails to a meeting stop at its mark" {
  tab = open_tab("/")
  tab.click("Front line")
  tab.click(css(".front-line li:first-child .finding"))
  expect tab.texts(css(".details .grows"))
    == ["Yard → Market → Crossing", "Barracks → Crossing → Market"]
  for team in ["attackers", "defenders"] {
    expect tab.attribute(css(".trail.{team} .band"), "d") is some(path)
      and path.ends_with("394.3 333.4")
  }

  tab.click(css(".front-line li:nth-child(3) .finding"))
  expect tab.texts(css(".details .defenders > *")) == ["Barracks → Furnace", "7 s"]
  expect tab.texts(css(".details .attackers > *"))
    == ["Yard → Market → Catwalk → Furnace", "12.5 s"]
}

test "a chokepoint shows the routes that depend on it" {
  tab = open_tab("/")
  tab.click(css(".chokepoints .finding"))
  expect tab.texts(css(".details .grows"))
    == ["Yard → Market → Crossing → Cistern → Vault", "Barracks → Cistern → Vault"]
}

test "a traced route goes when its figure's tab is left" {
  tab = open_tab("/")
  tab.click(css(".chokepoints .finding"))
  tab.click("Front line")
  expect tab.count(css(".trail")) == 0
}

test "an arrival time and a rotation each show their own route" {
  tab = open_tab("/")
  tab.click(css(".objective:first-child .attackers .finding:first-child"))
  expect tab.texts(css(".details .route > *")) == ["Yard → Market → Catwalk → Furnace", "12.5 s"]
  tab.click(css(".rotations li:first-child .finding"))
  expect tab.texts(css(".details .route > *")) == ["Furnace → Crossing → Cistern → Vault", "14 s"]
}

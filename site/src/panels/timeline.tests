import test_tabs { css, open_tab, wait }

with test_tabs

test "the slider shows how far the teams have got" {
  tab = open_tab("/")
  expect tab.texts(css(".clock")) == ["17.50 s"]

  tab.type("Time since the start", "200")
  expect tab.texts(css(".room.attackers .name")) == ["Yard"]
  expect tab.attribute(css("[aria-label='Corridor from Yard to Market'] .paint"), "d")
    == "M 54.0 320.0 Q 82.0 320.0 110.0 320.0"
  expect tab.count(css(".runner.attackers[cx='110.0'][cy='320.0']")) == 2

  tab.type("Time since the start", "874")
  expect tab.count(css(".meeting")) == 0
  tab.type("Time since the start", "875")
  expect tab.count(css(".meeting")) == 1
}

test "the spread plays from the start, can be paused, and stops at its end" {
  tab = open_tab("/")
  tab.set_frame_rate(5)
  tab.click("Play")
  wait(5s)
  tab.click("Pause")
  wait(5s)
  expect tab.texts(css(".meeting .when")) == ["8.75 s"]

  tab.click("4×")
  tab.click("Play")
  wait(2.6s)
  expect tab.texts(css(".clock")) == ["17.50 s"] and tab.is_visible("Play")
  expect tab.count(css(".meeting")) == 4 and tab.count(css(".runner")) == 0
}

test "first contact is ticked at its share of the timeline" {
  expect open_tab("/").attribute(css(".ticks .first"), "style") == "left: 50%;"
}

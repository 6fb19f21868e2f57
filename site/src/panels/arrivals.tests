import test_tabs { css }
import ../helpers { choose, open_example }

with test_tabs

test "the most contested room comes first, and one that a team can't reach comes last" {
  tab = open_example("Mountain Pass")
  tab.click("Rooms")
  expect tab.texts(css("td"))[..4] == ["Gatehouse", "18.5 s", "11 s", "7.5 s"]

  choose(tab, "Corridor from Bridge to Gatehouse")
  tab.type("Kind", "Drop")
  cells = tab.texts(css("td"))
  expect cells[cells.size - 4..] == ["Ravine", "12 s", "–", "–"]
}

test "all four columns fit in the report" {
  tab = open_example("Belfry")
  tab.click("Rooms")
  expect not tab.overflows_horizontally(css(".arrivals"))
}

// Work that the browser's storage has no room for.
import test_tabs { BrowserTab, css, open_tab }
import ../helpers { duel, from_menu, mine, open_saved, saved_titles, set_west_hall, showing }
import ../rules/exchange

with test_tabs

fn warns(tab: BrowserTab) -> Bool { tab.count(css("[role=alert]"), showing: "isn’t saved") == 1 }

fn dismiss_all(tab: BrowserTab) {
  dismiss = css("[role=alert] button, .toast button")
  while tab.count(dismiss) > 0 { tab.click(dismiss) }
}

test "with the storage full, a tab keeps saying so, and saves once there's room" {
  first = open_saved([duel("South", 2, 4), mine], 1)
  first.set_storage_full(true)
  for (seconds, map) in [("100", duel("Mine", 100, 10)), ("200", duel("Mine", 200, 10))] {
    set_west_hall(first, seconds)
    dismiss_all(first)
    expect warns(first)
    from_menu(first, ["Maps", "Download this map"])
    expect first.downloads().last()?.text() == exchange.to_file(map)
  }

  first.set_storage_full(false)
  second = open_tab("/")
  from_menu(second, ["Maps", "South", "Maps", "Delete this map…", "Delete map"])
  expect warns(first) and not warns(second)
  expect showing(first) == "Mine at 105 s" and saved_titles(first) == ["Mine"]
  set_west_hall(first, "300")
  expect not warns(first) and showing(second) == "Mine at 155 s"
  first.click("Undo")
  expect showing(first) == "Mine at 105 s"
  first.click("Redo")
  first.reload()
  expect showing(first) == "Mine at 155 s" and saved_titles(first) == ["Mine"]
}

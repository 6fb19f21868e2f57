// Work that the browser's storage has no room for.
import random
import test_tabs { BrowserTab, css, open_tab }
import ../helpers {
  choose, delete_map, enter, follow_link, from_menu, map_at, open_map, open_saved, saved_titles,
  set_west_hall, showing, stored_names,
}
import ../rules/exchange
import ../sample_maps { duel, mine, north, south }

with test_tabs

fn warns(tab: BrowserTab) -> Bool { tab.count(css("[role=alert]"), showing: "isn’t saved") == 1 }

fn warns_of(tab: BrowserTab, title: Str) -> Bool {
  tab.has_text(css("[role=alert]"), "Your work on “{title}” isn’t saved")
}

fn dismiss_all(tab: BrowserTab) {
  for dismiss in [css("[role=alert] button"), css(".toast:first-child button")] {
    while tab.count(dismiss) > 0 { tab.click(dismiss) }
  }
}

test "with the storage full, a tab keeps saying so, and saves once there's room" {
  first = open_saved([south, mine], 1)
  first.set_storage_full(true)
  for (seconds, map) in [("100", duel("Mine", 100, 10)), ("200", duel("Mine", 200, 10))] {
    set_west_hall(first, seconds)
    dismiss_all(first)
    expect warns(first)
    from_menu(first, "Download this map")
    expect first.downloads().last()?.text() == exchange.to_file(map)
  }

  first.set_storage_full(false)
  second = open_tab("/")
  from_menu(second, "South")
  delete_map(second)
  expect warns(first) and not warns(second)
  expect showing(first) == "Mine at 105 s" and saved_titles(first) == ["Mine"]
  set_west_hall(first, "300")
  expect not warns(first) and showing(second) == "Mine at 155 s"
  first.click("Undo")
  expect showing(first) == "Mine at 105 s"
  first.click("Redo")
  first.reload()
  expect showing(first) == "Mine at 155 s" and saved_titles(first) == ["Mine"]
}

test "a new browser whose storage is full keeps its edits to the example, and warns of them" {
  tab = open_tab("/")
  tab.set_storage_full(true)
  for room in ["Market", "Canal"] {
    choose(tab, room)
    tab.click("Delete")
  }

  expect tab.count(css(".room")) == 10 and saved_titles(tab) == ["Foundry"]
  expect warns_of(tab, "Foundry") and stored_names(tab).is_empty()
}

test "a link's map that there was no room for is saved when another map is opened" {
  tab = open_map(mine)
  tab.set_storage_full(true)
  follow_link(tab, north)
  expect showing(tab) == "North at 7 s" and warns_of(tab, "North")
  tab.set_storage_full(false)
  from_menu(tab, "Mine")
  expect not warns(tab)
  tab.reload()
  expect saved_titles(tab) == ["Foundry", "Mine", "North"]
}

test "an unsaved edit outlasts another tab's deletion of its map" {
  first = open_map(mine)
  first.set_storage_full(true)
  set_west_hall(first, "100")
  second = open_tab("/")
  expect showing(second) == "Mine at 7 s" and not warns(second)
  delete_map(second)
  expect showing(first) == "Mine at 55 s" and warns_of(first, "Mine")
  expect not first.screen().contains("deleted")

  first.set_storage_full(false)
  set_west_hall(first, "200")
  expect not warns(first)
  first.reload()
  expect showing(first) == "Mine at 105 s" and showing(second) == "Foundry at 8.75 s"
  for tab in [first, second] { expect saved_titles(tab) == ["Foundry", "Mine"] }
}

type Move = rename | follow_link | open_another | delete | fill | make_room

const moves: List<Move> = Move.all + [:rename, :rename, :fill]

// Each edit gives its map a new name, so `work` names every version that mustn't be lost.
fn rename(tab: BrowserTab, edit work: List<Text>, name: Str) {
  replaced = tab.value("Map name")
  enter(tab, "Map name", name)
  work.retain(it => it != replaced)
  work.push(name)
}

test "as the storage fills and empties, a tab warns just when it has unsaved work, and loses none" {
  set_time_limit(120s)
  var dice = random.new(each(1..=6)), is_full = false
  var work: List<Text> = ["A", "B", "C"]
  tabs = [open_saved(work.map(name => duel(name, 4, 10)), 0), open_tab("/")]
  for turn in 0..30 {
    (tab, move, name) = (tabs[dice.below(2)], moves[dice.below(moves.size)], "Turn {turn}")
    count = saved_titles(tab).size
    match move {
      :rename => rename(tab, edit work, name)
      :follow_link => {
        follow_link(tab, duel(name, 4, 10))
        work.push(name)
      }
      :open_another => from_menu(tab, map_at(dice.below(count)))
      // An empty map would take the place of the last one.
      :delete => if count > 2 {
        deleted = tab.value("Map name")
        delete_map(tab)
        work.retain(it => it != deleted)
      }
      :fill | :make_room => {
        is_full = move == :fill
        for it in tabs { it.set_storage_full(is_full) }
      }
    }

    if move == :rename and not is_full { expect not warns(tab) }
    for it in tabs {
      dismiss_all(it)
      expect warns(it) == (saved_titles(it).sorted() != stored_names(it))
    }
  }

  for at, tab in tabs {
    tab.set_storage_full(false)
    rename(tab, edit work, "Last {at}")
  }

  expect stored_names(tabs[0]) == work.sorted() and not tabs.any(tab => warns(tab))
}

import test_tabs { css, open_tab }
import ../helpers { choose, copied_link, first_contact, from_menu, link_with, open_example }
import ../rules/examples

with test_tabs

test "a link opens the same map for someone else, whose edits outlast a reload" {
  friend = open_tab(copied_link(open_example("Belfry")), browser: "friend")
  expect first_contact(friend) == "9 s: Both teams reach Square together"
  choose(friend, "Crypt")
  friend.click("Delete")
  friend.reload()
  expect friend.value("Map name") == "Belfry" and friend.count(css(".room")) == 9
}

test "a link that was cut short says so" {
  tab = open_tab(link_with(exchange.to_code(examples.all[1]).first_bytes(200)))
  expect tab.has_text(css(".toast"), "damaged") and tab.value("Map name") == "Foundry"
}

test "a downloaded map can be opened, and any other file is refused" {
  tab = open_example("Mountain Pass")
  from_menu(tab, "Download this map")
  [file] = tab.downloads() else panic("one file was downloaded")
  expect file.name == "Mountain Pass.json"

  friend = open_tab("/", browser: "friend")
  friend.add_file("notes.json", "application/json", "[1, 2]".bytes)
  friend.drop_files(css(".board"), ["notes.json"])
  expect friend.has_text(css(".toast"), "isn’t a map") and friend.value("Map name") == "Foundry"
  friend.add_file(file.name, "application/json", file.body)
  friend.type(css("input[type=file]"), file.name)
  expect first_contact(friend) == "14.75 s: 53% of the way from Bridge to Gatehouse"
}

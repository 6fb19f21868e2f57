import test_tabs { css, open_tab }
import ../helpers { choose, enter, first_contact, piece }

with test_tabs

const mid = "Corridor from Market to Crossing"

test "changing a time moves first contact" {
  tab = open_tab("/")
  choose(tab, mid)
  enter(tab, "Seconds", "4")
  expect first_contact(tab) == "7.75 s: 94% of the way from Market to Crossing"
  tab.click("Seconds: fewer")
  expect first_contact(tab) == "7.5 s: Both teams reach Crossing together"
  expect tab.texts(css(".room.both .name")) == ["Crossing"]
}

test "a time that makes no sense changes nothing, and is answered with the range" {
  tab = open_tab("/")
  choose(tab, mid)
  enter(
    tab,
    "Seconds",
    each("0", "-3", "600.01", "soon", "", "4 s", "1.234", "1,200", "1.2.3", "99999999999999999999"),
  )
  expect first_contact(tab).starts_with("8.75 s") and tab.is_disabled("Undo")
  expect tab.value("Seconds") == "6.00"
  expect tab.has_text(css(".toast"), "Enter a time from 0.1 to 600 seconds")
}

test "a time that's out of range is refused with the range, and the old one comes back" {
  tab = open_tab("/")
  (name, field, before) = each(
    (mid, "Seconds", "6.00"),
    ("Ladder from Vault to Cistern", "Seconds up", "6.00"),
    ("Ladder from Vault to Cistern", "Seconds down", "2.50"),
  )
  choose(tab, name)
  enter(tab, field, each("0", "0.09", "600.01", "601", "-3"))
  expect tab.has_text(css(".toast"), "Enter a time from 0.1 to 600 seconds.")
  expect not tab.screen().contains("isn't valid")
  expect tab.value(field) == before and tab.is_disabled("Undo")
}

test "text that isn't a time is refused with what a time looks like" {
  tab = open_tab("/")
  choose(tab, mid)
  enter(tab, "Seconds", each("soon", "1.234"))
  expect tab.screen().contains("from 0.1 to 600 seconds, with up to two decimals")
  expect not tab.screen().contains("isn't valid") and tab.is_disabled("Undo")
}

test "a time can have the decimal mark of the designer's language" {
  tab = test_tabs.open_blank_tab()
  tab.set_language("de")
  tab.visit("/")
  choose(tab, mid)
  enter(tab, "Seconds", each("1,5", "1.5"))
  expect tab.texts(css("#map [aria-label='{mid}'] text")) == ["1.5 s"]
}

test "the shortest and the longest times are accepted" {
  tab = open_tab("/")
  choose(tab, mid)
  time = each("0.1", "600")
  enter(tab, "Seconds", time)
  expect tab.texts(css("#map [aria-label='{mid}'] text")) == ["{time} s"]
  expect tab.count(css(".toast")) == 0
}

test "a reversed drop lets the other team through" {
  tab = open_tab("/")
  choose(tab, "Drop from Catwalk to Furnace")
  tab.click("Reverse")
  expect tab.is_visible("Furnace down to Catwalk")
  expect tab.texts(css("[aria-label=Catwalk] .arrival")) == ["11", "8.5"]
  expect tab.texts(css("[aria-label=Furnace] .arrival")) == ["16.5", "7"]
}

test "a ladder has two times, and made into a drop it can't be climbed" {
  tab = open_tab("/")
  choose(tab, "Ladder from Vault to Cistern")
  enter(tab, "Seconds up", "3")
  enter(tab, "Seconds down", "1")
  expect tab.texts(css(".rotations b")) == ["12.5 s", "14.5 s"]
  tab.type("Kind", "Drop")
  expect tab.texts(css(".rotations b")) == ["12.5 s", "15.5 s"]
  expect tab.texts(css(".attackers .approaches")) == ["3 approaches", "2 approaches"]
  tab.type("Kind", "Ladder")
  expect tab.texts(css(".rotations b")) == ["12.5 s", "14.5 s"]
}

test "a ladder that's made into a drop falls from its top, in its time down" {
  tab = open_tab("/")
  choose(tab, "Ladder from Market to Catwalk")
  tab.type("Kind", "Drop")
  expect tab.texts(css("[aria-label=Catwalk] .arrival")) == ["–", "–"]
  expect tab.is_visible("Catwalk down to Market") and tab.value("Seconds") == "3.00"
}

test "a drop that's made into a ladder keeps its top, and its time down" {
  tab = open_tab("/")
  choose(tab, "Drop from Catwalk to Furnace")
  tab.type("Kind", "Ladder")
  expect tab.is_visible("Furnace up to Catwalk") and tab.value("Seconds down") == "1.50"
  expect tab.texts(css("[aria-label=Catwalk] .arrival")) == ["11", "10"]
}

test "a closed corridor is left out until it's opened again" {
  tab = open_tab("/")
  choose(tab, mid)
  tab.click("Close off")
  expect first_contact(tab) == "11.5 s: 25% of the way from Pumps to Cistern"
  tab.click("Close off")
  expect first_contact(tab).starts_with("8.75 s")
}

test "deleting a chokepoint does what the report said it would" {
  tab = open_tab("/")
  choose(tab, "Cistern")
  tab.click("Delete")
  expect tab.texts(css(".head-start")) == ["Defenders first by 5.5 s", "Out of reach"]
  expect tab.texts(css(".rotations b")) == ["no route", "no route"]
  tab.click("Undo")
  expect tab.count(css(".way")) == 17
}

test "a start can be moved onto an objective, and taken away" {
  tab = open_tab("/")
  choose(tab, "Vault")
  tab.click("Attackers start here")
  expect tab.texts(css(".head-start")) == ["Defenders first by 8.5 s", "Attackers first by 9.5 s"]
  expect tab.is_visible("start here")
  tab.click("Attackers start here")
  expect first_contact(tab) == "Not yet: Give the attackers a starting room."
  tab.click("Objective here")
  expect tab.texts(css(".head-start")) == ["Defenders only"]
}

test "a half-typed name stays with its own room when another is tapped" {
  tab = open_tab("/")
  choose(tab, "Market")
  tab.type("Room name", "Bazaar")
  if each(true, false) { tab.tap(piece("Canal")) } else { tab.click(piece("Canal")) }
  expect tab.value("Room name") == "Canal"
  expect tab.count(piece("Bazaar")) == 1 and tab.count(piece("Market")) == 0
}

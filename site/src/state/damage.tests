// Stored text that can't be read, in whole or in part.
import test_tabs { BrowserTab, css, open_tab }
import ../helpers { from_menu, mine, open_saved, saved_titles, set_west_hall, showing, theirs }
import ../rules/examples { foundry }
import ../rules/exchange

with test_tabs

fn has_notice(tab: BrowserTab) -> Bool {
  tab.count(css(".alert"), showing: "couldn’t be read") == 1
}

fn stored_text(tab: BrowserTab) -> Text { tab.stored(:unsent, "maps") else panic("it's saved") }

fn reload_with(tab: BrowserTab, text: Str) {
  tab.store(:unsent, "maps", text, is_heard: false)
  tab.reload()
}

fn downloaded(tab: BrowserTab) -> Text {
  tab.click("Download")
  tab.downloads().last()?.text() else panic("a file was downloaded")
}

// Theirs is the last map, and the only one with a corridor of 4 s from Hall to East.
fn with_zero(text: Str) -> Text {
  text.replace(
    `"from":2,"to":3,"kind":"corridor","time":4.00`,
    `"from":2,"to":3,"kind":"corridor","time":0`,
  )
}

test "one damaged map leaves the others, and is offered until it's discarded" {
  tab = open_saved([foundry, mine, theirs], 2)
  reload_with(tab, with_zero(stored_text(tab)))
  expect saved_titles(tab) == ["Foundry", "Mine"] and has_notice(tab)
  set_west_hall(tab, "6")
  tab.reload()
  expect showing(tab) == "Mine at 8 s" and has_notice(tab)
  expect downloaded(tab) == with_zero(exchange.to_file(theirs))

  from_menu(tab, ["Discard", "Cancel"])
  tab.reload()
  expect downloaded(tab) == with_zero(exchange.to_file(theirs))
  from_menu(tab, ["Discard", "Discard for good"])
  expect not has_notice(tab)
  tab.reload()
  expect saved_titles(tab) == ["Foundry", "Mine"] and not has_notice(tab)
}

test "text that can't be split into maps is offered whole" {
  tab = open_saved([foundry, mine, theirs], 2)
  cut_short: Text = stored_text(tab).first_bytes(700)
  reload_with(tab, cut_short)
  expect showing(tab) == "Foundry at 8.75 s" and has_notice(tab)
  from_menu(tab, ["Maps", "New map"])
  tab.press_in(css("#map"), "n")
  tab.reload()
  expect saved_titles(tab) == ["Foundry", "Untitled map"] and tab.count(css(".room")) == 1
  expect downloaded(tab) == cut_short
}

test "text that the first version of the page set aside is offered too" {
  tab = open_saved([mine], 0)
  set_aside = with_zero(helpers.first_format([mine, theirs], 1))
  tab.store(:unsent, "maps.unread", set_aside, is_heard: false)
  tab.reload()
  expect has_notice(tab) and downloaded(tab) == set_aside
  from_menu(tab, ["Discard", "Discard for good"])
  tab.reload()
  expect showing(tab) == "Mine at 7 s" and not has_notice(tab)
}

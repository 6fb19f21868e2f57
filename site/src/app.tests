import test_tabs { css, open_tab }
import ./helpers

with test_tabs

test "the page opens on the foundry, with both teams' arrival times in each room" {
  tab = open_tab("/")
  expect tab.count(css(".room")) == 12 and tab.count(css(".way")) == 17
  expect tab.texts(css(".room .arrival.attackers"))
    == ["0", "6", "4", "5.5", "12", "11", "10", "10", "12.5", "17.5", "15", "17.5"]

  // The defenders can't climb the drop to the catwalk, which would get them there in 8.5 seconds.
  expect tab.texts(css("[aria-label=Catwalk] .arrival.defenders")) == ["20.5"]
  expect tab.texts(css("[aria-label=Yard] .tag")) == ["Attackers"]
  expect tab.texts(css("[aria-label=Vault] .objective-pin")) == ["B"]
  expect tab.texts(css(".way-ladder text")) == ["↑7 ↓3 s", "↑6 ↓2.5 s"]
}

test "the help explains the terms and lists the shortcuts" {
  tab = open_tab("/")
  tab.click("Help")
  expect tab.has_text(css("dialog"), "share no corridor") and tab.is_visible("Show the whole map")
  tab.click("Close")
  expect tab.count(css("dialog")) == 0
}

test "the page fits a phone" {
  tab = open_tab("/")
  tab.resize(390, 800)
  helpers.choose(tab, "Ladder from Market to Catwalk")
  for part in ["html", ".inspector", ".report"] { expect not tab.overflows_horizontally(css(part)) }
}

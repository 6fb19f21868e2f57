// Steps and questions that the page tests share.
import test_tabs { BrowserTab, css }

// A room or a corridor on the board.
pub fn piece(name: Str) -> Text { css("#map [aria-label='{name}']") }

pub fn walls(room: Str) -> Text { css("#map [aria-label='{room}'] .walls") }

pub fn position(tab: BrowserTab, room: Str) -> Text? { tab.attribute(piece(room), "transform") }

// Chooses a piece with the keyboard. Unlike a click on the board, that needs no real browser.
pub fn choose(tab: BrowserTab, name: Str) { tab.press_in(piece(name), "enter") }

pub fn enter(tab: BrowserTab, field: Str, text: Str) {
  tab.type(field, text)
  tab.press("enter")
}

pub fn first_contact(tab: BrowserTab) -> Text {
  tab.texts(css(".first-contact strong, .first-contact p")).join(": ")
}

pub fn from_menu(tab: BrowserTab, items: [Str]) {
  for item in items { tab.click(item) }
}

pub fn open_example(name: Str) -> BrowserTab {
  tab = test_tabs.open_tab("/")
  from_menu(tab, ["Maps", "Examples", "{name} example"])
  tab
}

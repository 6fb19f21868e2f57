// Steps and questions that the page tests share.
import test_tabs { BrowserTab, css }

// A room or a corridor on the board.
pub fn piece(name: Str) -> Text { css("#map [aria-label='{name}']") }

pub fn walls(room: Str) -> Text { css("#map [aria-label='{room}'] .walls") }

pub fn position(tab: BrowserTab, room: Str) -> Text? { tab.attribute(piece(room), "transform") }

// Saves that cross, because neither tab has heard of the other's when it makes its own.
import test_tabs { BrowserTab, css, open_tab }
import ../helpers { delete_map, enter, first_format, follow_link, from_menu, saved_titles }
import ../sample_maps { duel }

with test_tabs

type Texts = Map<Text, Text>

fn texts_in(tab: BrowserTab) -> Texts {
  Map.of(tab.stored_keys(:unsent), key => (key, tab.stored(:unsent, key) else ""))
}

// Makes the writes that turned `before` into `after`, as another tab would.
fn replay(tab: BrowserTab, before: Texts, after: Texts) {
  for key in after.keys() + before.keys() {
    if after.get(key) != before.get(key) { tab.store(:unsent, key, after.get(key)) }
  }
}

// The first tab's map is the example, or one that an earlier version saved, or one from a link.
type Origin = example | earlier_version | link

type Move = follow_link | rename | duplicate | delete | open_spare

// Makes the move, and changes `names` to the maps that should then be saved.
fn make(tab: BrowserTab, move: Move, edit names: List<Text>) {
  own = tab.value("Map name")
  match move {
    :follow_link => follow_link(tab, duel("{own} too", 4, 10))
    :rename => enter(tab, "Map name", "{own} too")
    :duplicate => from_menu(tab, "Duplicate this map")
    :delete => delete_map(tab)
    :open_spare => from_menu(tab, "Spare")
  }

  if move is :rename | :delete { names.retain(it => it != own) }
  if move is :follow_link | :rename | :duplicate { names.push(tab.value("Map name")) }
}

test "whichever two moves cross in tabs that have different maps, both take effect" {
  set_time_limit(120s)
  (origin, first_move, second_move) = (each(Origin.all), each(Move.all), each(Move.all))

  // The tabs are in browsers of their own, so that each hears of the other only by `replay`.
  first = open_tab("/")
  if origin == :earlier_version {
    first.store(:unsent, "maps", first_format([duel("Old", 4, 10)], 0), is_heard: false)
    first.reload()
  }

  if origin == :link { follow_link(first, duel("First", 4, 10)) }
  own = first.value("Map name")
  for name in ["Second", "Spare"] { follow_link(first, duel(name, 4, 10)) }
  from_menu(first, own)
  start = texts_in(first)
  second = open_tab("/", browser: "second")
  replay(second, Texts(), start)
  second.reload()
  from_menu(second, "Second")

  var names = saved_titles(first)
  make(first, first_move, edit names)
  make(second, second_move, edit names)
  shown = [first, second].map(tab => tab.value("Map name"))

  // The second tab's writes come last.
  second_texts = texts_in(second)
  replay(first, start, second_texts)
  replay(second, second_texts, texts_in(first))
  for at, tab in [first, second] {
    expect saved_titles(tab).sorted() == names.sorted()

    // A deletion opens the next map, which the other tab may have just changed.
    if [first_move, second_move][at] == :delete { continue }
    expect tab.value("Map name") == shown[at] and tab.count(css(".toast")) == 0
    expect tab.is_enabled("Undo") == ([first_move, second_move][at] == :rename)
  }
}

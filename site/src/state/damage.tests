// Stored text that can't be read, in whole or in part.
import json
import random
import test_tabs { BrowserTab, css, open_tab }
import ../helpers {
  first_format, follow_link, from_menu, open_saved, saved_titles, set_west_hall, showing,
  stored_maps,
}
import ../rules/examples { foundry }
import ../rules/exchange
import ../sample_maps { duel, mine, theirs }

with test_tabs

fn has_notice(tab: BrowserTab) -> Bool {
  tab.count(css(".alert"), showing: "couldn’t be read") == 1
}

fn stored_text(tab: BrowserTab) -> Text { tab.stored(:unsent, "maps") else panic("it's saved") }

fn reload_with(tab: BrowserTab, text: Str) {
  tab.store(:unsent, "maps", text, is_heard: false)
  tab.reload()
}

fn downloaded(tab: BrowserTab) -> Text {
  tab.click("Download")
  tab.downloads().last()?.text() else panic("a file was downloaded")
}

fn discard(tab: BrowserTab) {
  tab.click("Discard")
  tab.click("Discard for good")
}

// Theirs is the last map, and the only one with a corridor of 4 s from Hall to East.
fn with_zero(text: Str) -> Text {
  text.replace(
    `"from":2,"to":3,"kind":"corridor","time":4.00`,
    `"from":2,"to":3,"kind":"corridor","time":0`,
  )
}

test "one damaged map leaves the others, and is offered until it's discarded" {
  tab = open_saved([foundry, mine, theirs], 2)
  reload_with(tab, with_zero(stored_text(tab)))
  expect saved_titles(tab) == ["Foundry", "Mine"] and has_notice(tab)
  set_west_hall(tab, "6")
  tab.reload()
  expect showing(tab) == "Mine at 8 s" and has_notice(tab)
  expect downloaded(tab) == with_zero(exchange.to_file(theirs))

  tab.click("Discard")
  tab.click("Cancel")
  tab.reload()
  expect downloaded(tab) == with_zero(exchange.to_file(theirs))
  discard(tab)
  expect not has_notice(tab)
  tab.reload()
  expect saved_titles(tab) == ["Foundry", "Mine"] and not has_notice(tab)
}

test "a damaged map that has its own key is offered in the same way" {
  tab = open_saved([mine], 0)
  follow_link(tab, theirs)
  damaged = with_zero(exchange.to_file(theirs))
  tab.store(:unsent, stored_maps(tab).keys()[1], damaged, is_heard: each(true, false))
  tab.reload()
  expect showing(tab) == "Mine at 7 s" and downloaded(tab) == damaged
  discard(tab)
  tab.reload()
  expect saved_titles(tab) == ["Mine"] and not has_notice(tab)
}

test "text that can't be split into maps is offered whole" {
  tab = open_saved([foundry, mine, theirs], 2)
  cut_short: Text = stored_text(tab).first_bytes(700)
  (text, is_heard) = each((cut_short, false), (first_format([], 0), true))
  tab.store(:unsent, "maps", text, is_heard: is_heard)
  tab.reload()
  expect showing(tab) == "Foundry at 8.75 s" and tab.count(css(".room")) == 12 and has_notice(tab)
  from_menu(tab, "New map")
  tab.press_in(css("#map"), "n")
  tab.reload()
  expect saved_titles(tab) == ["Foundry", "Untitled map"] and tab.count(css(".room")) == 1
  expect downloaded(tab) == text
}

test "text that the first version of the page set aside is offered too" {
  tab = open_saved([mine], 0)
  set_aside = with_zero(first_format([mine, theirs], 1))
  tab.store(:unsent, "maps.unread", set_aside, is_heard: false)
  tab.reload()
  expect has_notice(tab) and downloaded(tab) == set_aside
  discard(tab)
  tab.reload()
  expect showing(tab) == "Mine at 7 s" and not has_notice(tab)
}

test "a repaired download opens as a file" {
  tab = open_saved([mine, theirs], 1)
  reload_with(tab, with_zero(stored_text(tab)))
  repaired = downloaded(tab).replace(`"time":0,`, `"time":4,`)
  tab.add_file("repaired.json", "application/json", repaired.bytes)
  tab.type(css("input[type=file]"), "repaired.json")
  expect showing(tab) == "Theirs at 3 s" and has_notice(tab)
}

test "damage outlasts more damage with no save between, and so does text that was set aside" {
  tab = open_saved([mine, theirs], 1)
  tab.store(:unsent, "maps.unread", "earlier")
  reload_with(tab, with_zero(stored_text(tab)))
  reload_with(tab, "later")
  set_aside = ["earlier", with_zero(exchange.to_file(theirs)), "later"].join("\n")
  expect downloaded(tab) == set_aside
  from_menu(tab, "New map")
  tab.reload()
  expect downloaded(tab) == set_aside
}

test "every tab offers the damage until one discards it, and none calls it a deletion" {
  (first, second) = (open_saved([mine, theirs], 1), open_tab("/"))
  first.store(:unsent, "maps", with_zero(stored_text(first)))
  for tab in [first, second] {
    expect showing(tab) == "Mine at 7 s" and tab.count(css(".toast")) == 0
    expect downloaded(tab) == with_zero(exchange.to_file(theirs))
  }

  discard(first)
  set_west_hall(second, "6")
  expect not has_notice(first) and not has_notice(second) and not has_notice(open_tab("/"))
}

test "damage that's found while Discard is being confirmed is kept" {
  tab = open_saved([mine, theirs], 1)
  reload_with(tab, with_zero(stored_text(tab)))
  tab.click("Discard")
  tab.store(:unsent, "maps", "later")
  tab.click("Discard for good")
  tab.reload()
  expect downloaded(tab) == "later"
}

test "damage that there was no room to set aside is saved with the maps" {
  tab = open_saved([mine, theirs], 1)
  tab.store(:unsent, "maps", with_zero(stored_text(tab)), is_heard: false)
  tab.set_storage_full(true)
  tab.reload()
  expect has_notice(tab)
  tab.set_storage_full(false)
  set_west_hall(tab, "6")
  expect not tab.stored_keys(:unsent).any(key => key.starts_with("maps.unread"))
  tab.reload()
  expect showing(tab) == "Mine at 8 s"
  expect downloaded(tab) == with_zero(exchange.to_file(theirs))
}

test "the notice fits a phone" {
  tab = open_saved([mine], 0)
  reload_with(tab, "later")
  tab.resize(390, 800)
  expect has_notice(tab) and not tab.overflows_horizontally(css("html"))
}

type Harm =
  | zero_time
  | missing_room
  | repeated_field
  | not_a_map
  | cut_short
  | stray_letter
  | bad_field

type Discovery = heard | reloaded | saved_over

// Returns the harmed text, and the part of it that can no longer be read, if there is one.
fn harmed(text: Str, map: Str, harm: Harm, edit dice: random.Rng) -> (Text, Text?) {
  spoiled: Text = match harm {
    :zero_time => map.replace(`"time":`, `"time":0,"was":`)
    :missing_room => map.replace(`"attackers":1`, `"attackers":99`)
    :repeated_field => map.replace(`"rooms":`, `"rooms":[],"rooms":`)
    :not_a_map => "[{map}]"
    :cut_short | :stray_letter => {
      whole: Text = if harm == :cut_short {
        text.first_bytes(dice.below(text.size))
      } else {
        "{text}x"
      }

      return (whole, whole)
    }
    :bad_field => {
      field = ["open_at", "ids", "next_id"][dice.below(3)]
      value = ["-1", "99", "null", `"x"`, "[0,0]"][dice.below(5)]
      var tree = json.parse(text).tree()
      _ = tree.put(field, json.parse(value).tree())
      return (tree.json(), none)
    }
  }

  expect text.contains(map) and spoiled != map
  (text.replace(map, spoiled), spoiled)
}

test "through any run of damage, each readable map stays listed and all the rest can be downloaded" {
  set_time_limit(120s)
  (first_harm, discovery) = (each(Harm.all), each(Discovery.all))
  var dice = random.new(u64(Int(first_harm) * 3 + Int(discovery)))
  tab = open_saved(["A", "B", "C"].map(name => duel(name, 4, 10)), dice.below(3))
  var unreadable = List<Text>()
  for round in 0..4 {
    // The stored text is then sound again, with a map whose name is new.
    follow_link(tab, duel("Round {round}", 4, 10))
    var titles = saved_titles(tab)
    harm = if round == 0 { first_harm } else { Harm.all[dice.below(Harm.all.size)] }

    // Any map may be harmed, in the list or under its own key. Only the list has other fields.
    stored = stored_maps(tab)
    in_list = json.parse(stored["maps"]).at("maps").list(it => it.json())
    victim = dice.below(if harm == :bad_field { in_list.size } else { titles.size })
    key: Text = if victim < in_list.size {
      "maps"
    } else {
      stored.keys().first_where(it => stored[it].contains("\"name\":\"{titles[victim]}\""))
        else panic("it's saved")
    }

    text = stored[key]
    (damaged, part) = harmed(text, in_list.get(victim) else text, harm, edit dice)
    if part is some(lost) {
      unreadable.push(lost)
      if key == "maps" and (lost == damaged or in_list.size == 1) {
        titles.remove_range(0, in_list.size)
        titles.insert(0, "Foundry")
      } else {
        _ = titles.remove(victim)
      }
    }

    tab.store(:unsent, key, damaged, is_heard: discovery == :heard)
    match discovery {
      :heard => {}
      :reloaded => tab.reload()
      :saved_over => {
        from_menu(tab, "Duplicate this map")
        titles.push("Round {round} copy")
      }
    }

    expect saved_titles(tab) == titles and has_notice(tab) == not unreadable.is_empty()
    if has_notice(tab) {
      file = downloaded(tab)
      expect unreadable.all(lost => file.contains(lost))
    }
  }
}

#!/usr/bin/env python3
"""Measures where Chromium puts each word, since a line's text can be in the right order while the
screen has it backward."""
import json
import sys

sys.dont_write_bytecode = True
from chromium import Browser, level, link

# Gives each line's pieces from left to right, and from its top row down. A piece is a whole name, or
# any other letter.
LINES = r"""(selector, names) => {
  const unseen = /[\p{Cc}\p{Cf}\p{Z}]/u
  const lines = new Map()
  for (const root of document.querySelectorAll(selector)) {
    const walker = document.createTreeWalker(root, NodeFilter.SHOW_TEXT)
    for (let node; node = walker.nextNode();) {
      let line = node.parentElement
      while (line.tagName != 'text' && getComputedStyle(line).display.startsWith('inline')) line = line.parentElement
      if (!lines.has(line)) lines.set(line, [])
      for (const {0: letter, index} of node.data.matchAll(/./gsu)) {
        const range = new Range()
        range.setStart(node, index)
        range.setEnd(node, index + letter.length)
        const box = range.getBoundingClientRect()
        if (!unseen.test(letter) && box.height > 0) lines.get(line).push({letter, box})
      }
    }
  }
  const spellings = names.map(name => [...name].filter(letter => !unseen.test(letter)))
  const middle = box => (box.left + box.right) / 2
  const isAbove = (a, b) => (a.top + a.bottom) / 2 < b.top
  return [...lines.values()].filter(letters => letters.length > 0).map(letters => {
    const pieces = []
    for (let at = 0; at < letters.length;) {
      const name = spellings.findIndex(it => it.every((letter, i) => letters[at + i]?.letter == letter))
      const own = letters.slice(at, at += name < 0 ? 1 : spellings[name].length)
      const [first, last] = [own[0].box, own.at(-1).box]
      const goesLeft = isAbove(first, last) ? null : middle(last) < middle(first)
      pieces.push({name, letter: own[0].letter, box: first, goesLeft})
    }
    const seen = pieces.toSorted((a, b) =>
      isAbove(a.box, b.box) ? -1 : isAbove(b.box, a.box) ? 1 : middle(a.box) - middle(b.box))
    return {written: pieces, seen}
  })
}"""

ENGLISH = ["Yard", "Gate", "Tower"]
ARABIC = ["ساحة", "بوابة", "برج"]
HEBREW = ["חצר", "שער", "מגדל"]


def lines(tab, selector, names):
    return tab.run(f"({LINES})({json.dumps(selector)}, {json.dumps(names)})")


def in_english(pieces):
    return "".join(ENGLISH[it["name"]] if it["name"] >= 0 else it["letter"] for it in pieces)


def open_tower(tab, names):
    corridors = [
        {"from": 1, "to": 2, "time": 3},
        {"from": 2, "to": 3, "kind": "ladder", "time": 6, "time_down": 2},
    ]
    show(tab, level("", names, corridors, attackers=1, defenders=3, objectives=[3, 2]))


def show(tab, map):
    title = f"Map {tab.browser.count}"
    tab.start_loading(link({**map, "name": title}))
    tab.wait_until(f"document.querySelector('.map-name')?.value == '{title}'")


def routes_read_from_start_to_end(tab, names):
    open_tower(tab, names)
    tab.click(".round-trips .finding")
    seen = [in_english(line["seen"]) for line in lines(tab, ".rotations, .details", names)]
    assert seen == [
        "ATower→BGate", "2s", "BGate→ATower", "6s", "Yard→Gate→Tower", "9s", "Tower→Gate→Yard", "5s",
    ], (names, seen)


with Browser() as browser:
    tab = browser.open()
    for names in [ENGLISH, ARABIC, HEBREW]:
        routes_read_from_start_to_end(tab, names)
        for at in range(3):
            routes_read_from_start_to_end(tab, names[:at] + [ENGLISH[at]] + names[at + 1:])

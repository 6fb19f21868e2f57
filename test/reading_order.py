#!/usr/bin/env python3
"""Measures where Chromium puts each word, since a line's text can be in the right order while the
screen has it backward."""
import json
import sys

sys.dont_write_bytecode = True
from chromium import Browser, level, link

# Gives each line's pieces from left to right, and from its top row down. A piece is a whole name, or
# any other letter.
LINES = r"""(selector, names) => {
  const unseen = /[\p{Cc}\p{Cf}\p{Z}]/u
  const lines = new Map()
  for (const root of document.querySelectorAll(selector)) {
    const walker = document.createTreeWalker(root, NodeFilter.SHOW_TEXT)
    for (let node; node = walker.nextNode();) {
      let line = node.parentElement
      while (line.tagName != 'text' && getComputedStyle(line).display.startsWith('inline')) line = line.parentElement
      if (!lines.has(line)) lines.set(line, [])
      for (const {0: letter, index} of node.data.matchAll(/./gsu)) {
        const range = new Range()
        range.setStart(node, index)
        range.setEnd(node, index + letter.length)
        const box = range.getBoundingClientRect()
        if (!unseen.test(letter) && box.height > 0) lines.get(line).push({letter, box})
      }
    }
  }
  const spellings = names.map(name => [...name].filter(letter => !unseen.test(letter)))
  const middle = box => (box.left + box.right) / 2
  const isAbove = (a, b) => (a.top + a.bottom) / 2 < b.top
  return [...lines.values()].filter(letters => letters.length > 0).map(letters => {
    const pieces = []
    for (let at = 0; at < letters.length;) {
      const name = spellings.findIndex(it => it.every((letter, i) => letters[at + i]?.letter == letter))
      const own = letters.slice(at, at += name < 0 ? 1 : spellings[name].length)
      const [first, last] = [own[0].box, own.at(-1).box]
      const goesLeft = isAbove(first, last) ? null : middle(last) < middle(first)
      pieces.push({name, letter: own[0].letter, box: first, goesLeft})
    }
    const seen = pieces.toSorted((a, b) =>
      isAbove(a.box, b.box) ? -1 : isAbove(b.box, a.box) ? 1 : middle(a.box) - middle(b.box))
    return {written: pieces, seen}
  })
}"""

ENGLISH = ["Yard", "Gate", "Tower"]
ARABIC = ["ساحة", "بوابة", "برج"]
HEBREW = ["חצר", "שער", "מגדל"]


def lines(tab, selector, names):
    return tab.run(f"({LINES})({json.dumps(selector)}, {json.dumps(names)})")


def in_english(pieces):
    return "".join(ENGLISH[it["name"]] if it["name"] >= 0 else it["letter"] for it in pieces)


def open_tower(tab, names):
    corridors = [
        {"from": 1, "to": 2, "time": 3},
        {"from": 2, "to": 3, "kind": "ladder", "time": 6, "time_down": 2},
    ]
    show(tab, level("", names, corridors, attackers=1, defenders=3, objectives=[3, 2]))


def show(tab, map):
    title = f"Map {tab.browser.count}"
    tab.start_loading(link({**map, "name": title}))
    tab.wait_until(f"document.querySelector('.map-name')?.value == '{title}'")


def routes_read_from_start_to_end(tab, names):
    open_tower(tab, names)
    tab.click(".round-trips .finding")
    seen = [in_english(line["seen"]) for line in lines(tab, ".rotations, .details", names)]
    assert seen == [
        "ATower→BGate", "2s", "BGate→ATower", "6s", "Yard→Gate→Tower", "9s", "Tower→Gate→Yard", "5s",
    ], (names, seen)


# Each name, and whether it reads from right to left. The last few hold characters that change the
# direction of the text after them, or end a paragraph.
ODD_NAMES = {
    "Quay": False, "404": False, "Old מזח": False, "桟橋": False, "٤٢": False,
    "ميناء": True, "מזח": True, "رصيف 2!": True, "7 מחסן": True, "גשר B": True, "(قبو)": True,
    "ދޮރު": True, "\U0001e900\U0001e901": True,
    "\u202eLoft": True, "Pier\u2067": False, "\u2069\u2069נמל": True, "גג\u2029בור": True,
}


def check_every_line(tab, names):
    for line in lines(tab, ".report, .inspector, #map", names):
        assert line["seen"] == line["written"], (names, [it["letter"] for it in line["seen"]])
        for piece in line["seen"]:
            if piece["name"] >= 0:
                name = names[piece["name"]]
                assert piece["goesLeft"] in (None, ODD_NAMES[name]), f"{name} reads the wrong way"


def every_line_keeps_its_order(tab, names):
    """The map has a line of each kind that names a room. The last room is a trap."""
    corridors = [
        {"from": 1, "to": 2, "time": 3},
        {"from": 2, "to": 3, "kind": "ladder", "time": 6, "time_down": 2},
        {"from": 3, "to": 4, "time": 2},
        {"from": 2, "to": 4, "kind": "drop", "time": 9},
        {"from": 1, "to": 5, "kind": "drop", "time": 1},
    ]
    sightlines = [[1, {"from": 2, "to": 4}], [2, {"from": 1, "to": 3, "is_blocked": True}]]
    show(tab, level("", names, corridors, attackers=1, defenders=4, objectives=[3, 4], sightlines=sightlines))
    for section, finding in enumerate([".round-trips", ".front-line", ".sightlines", None, None], 1):
        tab.click(f"[role=tab]:nth-child({section})")
        if finding:
            tab.click(f"{finding} .finding")
        tab.choose([".way-corridor", ".way-ladder", ".way-drop", ".sightline", ".room"][section - 1])
        check_every_line(tab, names)
    tab.click(".tool-corridor")
    tab.choose(".room")
    check_every_line(tab, names)


with Browser() as browser:
    tab = browser.open()
    for names in [ENGLISH, ARABIC, HEBREW]:
        routes_read_from_start_to_end(tab, names)
        for at in range(3):
            routes_read_from_start_to_end(tab, names[:at] + [ENGLISH[at]] + names[at + 1:])

    # Each name takes each room's place.
    odd = list(ODD_NAMES)
    for at in range(len(odd)):
        every_line_keeps_its_order(tab, (odd + odd)[at:at + 5])

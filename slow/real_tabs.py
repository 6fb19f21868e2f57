#!/usr/bin/env python3
"""Saving, with real tabs and real storage. It takes a few minutes, so the gate doesn't run it.

    stet build && SITE=site/tmp/site slow/real_tabs.py [NAME]...
"""
import json
import pathlib
import sys
import time

sys.dont_write_bytecode = True
sys.path.append(str(pathlib.Path(__file__).parent.parent / "test"))
from chromium import Browser, Site, Tab, level, link

WEST_HALL = "[aria-label='Corridor from West to Hall']"


def duel(name, west_hall=4, hall_east=10):
    corridors = [{"from": 1, "to": 2, "time": west_hall}, {"from": 2, "to": 3, "time": hall_east}]
    return level(name, ["West", "Hall", "East"], corridors, attackers=1, defenders=3)


NORTH, SOUTH = duel("North"), duel("South", 2, 4)


def expect(found, wanted):
    assert found == wanted, f"found {found}, and wanted {wanted}"


def showing(tab):
    """The open map, its first contact, and any messages."""
    tab.act_on(".map-name", "")
    name = tab.run("document.querySelector('.map-name').value")
    return ". ".join([f"{name} at {tab.texts('.first-contact strong')[0]}", *tab.texts(".toast")])


def menu(tab):
    tab.click("[aria-haspopup=menu]")
    titles = tab.texts("[role=menuitemradio]")
    tab.click("[aria-haspopup=menu]")
    return sorted(titles)


def reload(tab):
    tab.run("window.is_old = true")
    tab.call("Page.reload")
    tab.wait_until("!window.is_old && document.querySelector('.map-name')")
    time.sleep(0.5)


def open_map(browser, map):
    tab = browser.open(link(map))
    tab.wait_until(f"document.querySelector('.map-name').value == {json.dumps(map['name'])}")
    return tab


def set_west_hall(tab, seconds):
    tab.choose(WEST_HALL)
    tab.act_on(".stepper input", f"it.value = {seconds}; it.dispatchEvent(new Event('change', {{bubbles: true}}))")


def open_from_menu(tab, place):
    tab.click("[aria-haspopup=menu]")
    tab.click(f"[role=menuitemradio]:nth-child({place})")


def delete_open_map(tab):
    tab.click("[aria-haspopup=menu]")
    tab.click("[role=menu] > :last-child")
    time.sleep(0.6)
    tab.click("dialog button:last-of-type")


def open_together(browser, maps, gap=0):
    tabs = [Tab(browser) for _ in maps]
    for tab, map in zip(tabs, maps):
        tab.start_loading(link(map))
        time.sleep(gap)
    time.sleep(2 + Site.script_delay)
    return tabs


def links_at_once():
    four = [NORTH, SOUTH, duel("Up", 6), duel("Down", 8)]
    shown = ["North at 7 s", "South at 3 s", "Up at 8 s", "Down at 9 s"]
    for count, gap, delay in [(2, 0, 0), (2, 1, 2), (4, 0, 0)] * 3:
        Site.script_delay = delay
        with Browser() as browser:
            tabs = open_together(browser, four[:count], gap)
            Site.script_delay = 0
            for _ in range(2):
                expect([showing(tab) for tab in tabs], shown[:count])
                for tab in tabs:
                    expect(menu(tab), sorted(["Foundry"] + [map["name"] for map in four[:count]]))
                    reload(tab)


def edit_while_a_link_loads():
    for pause in range(0, 320, 20):
        with Browser() as browser:
            first = open_map(browser, duel("Mine"))
            first.choose(WEST_HALL)
            second = Tab(browser)
            second.start_loading(link(NORTH))
            time.sleep(pause / 1000)
            first.run("document.querySelector('.stepper button:last-child').click()")
            time.sleep(1)
            expect([showing(first), showing(second)], ["Mine at 7.25 s", "North at 7 s"])
            expect([menu(first), menu(second)], [["Foundry", "Mine", "North"]] * 2)
            first.click("[aria-label=Undo]")
            expect(showing(first), "Mine at 7 s")


def full_storage():
    with Browser() as browser:
        second, first = open_map(browser, SOUTH), open_map(browser, duel("Mine"))
        time.sleep(1)
        first.run("""for (let size = 1 << 23, text = ''; size >= 1; size /= 2) {
          try { localStorage.filler = text + 'x'.repeat(size); text = localStorage.filler } catch {}
        }""")
        for seconds in [100, 200]:
            set_west_hall(first, seconds)
            assert "“Mine” isn’t saved" in first.texts("[role=alert].unsaved")[0]
        delete_open_map(second)
        time.sleep(0.5)
        set_west_hall(first, 300)
        expect(first.texts(".unsaved"), [])
        reload(first)
        expect((showing(first), menu(first)), ("Mine at 155 s", ["Foundry", "Mine"]))


def link_after_a_crash():
    for pause in [1, 20]:
        with Browser() as browser:
            set_west_hall(open_map(browser, duel("Mine")), 6)
            time.sleep(pause)
            browser.restart(crashes=True)
            tab = browser.open(link(NORTH))
            time.sleep(1)
            for _ in range(2):
                expect((showing(tab), menu(tab)), ("North at 7 s", ["Foundry", "Mine", "North"]))
                reload(tab)
            open_from_menu(tab, 2)
            expect(showing(tab), "Mine at 8 s")


def link_to_a_map_that_changed_before_a_crash():
    with Browser() as browser:
        open_map(browser, NORTH)
        browser.restart(crashes=False)
        delete_open_map(browser.open())
        time.sleep(1)
        browser.restart(crashes=True)
        tab = browser.open(link(NORTH))
        time.sleep(1)
        expect((showing(tab), menu(tab)), ("North at 7 s", ["Foundry", "North"]))


def crash_after_links_at_once():
    maps = [duel(f"Map {number}") for number in range(6)]
    for _ in range(5):
        with Browser() as browser:
            open_together(browser, maps)
            time.sleep(2)
            browser.restart(crashes=True)
            expect(menu(browser.open()), ["Foundry"] + [map["name"] for map in maps])


def after_a_restart(last_move, address, crashes):
    with Browser() as browser:
        open_map(browser, NORTH)
        browser.restart(crashes=False)
        last_move(browser.open())
        time.sleep(1)
        browser.restart(crashes)
        tab = browser.open(address)
        time.sleep(1)
        first = showing(tab)
        reload(tab)
        return first, showing(tab), menu(tab)


def a_crash_makes_no_difference():
    moves = [
        lambda tab: set_west_hall(tab, 6),
        lambda tab: open_from_menu(tab, 1),
        lambda tab: tab.start_loading(link(duel("Up", 6))),
        delete_open_map,
    ]
    for move in moves:
        for address in ["/", link(NORTH), link(SOUTH)]:
            expect(after_a_restart(move, address, crashes=True), after_a_restart(move, address, crashes=False))


CHECKS = [
    links_at_once,
    edit_while_a_link_loads,
    full_storage,
    link_after_a_crash,
    link_to_a_map_that_changed_before_a_crash,
    crash_after_links_at_once,
    a_crash_makes_no_difference,
]

for check in CHECKS:
    if check.__name__ in sys.argv or len(sys.argv) == 1:
        check()
        print(f"{check.__name__}: passed")

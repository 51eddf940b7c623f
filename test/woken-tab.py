#!/usr/bin/env python3
"""A tab that's really frozen, while another plays or says yes to New card, loses nothing newer as it wakes."""
import time
from chromium import Tab, address, blank_tab, new_profile

BLANK = ({}, "Whistle both floats through to earn a stamp.")

TANGLES = """Object.fromEntries(Object.entries(localStorage).filter(([key]) => key.includes("samba/panel/"))
  .map(([key, text]) => [key.split("/").pop(), JSON.parse(text).panel.shot.tangle]))"""


def start(tab):
    tab.resize(900, 560)
    tab.visit(is_paused=True)
    tab.hold_time()
    return tab


def earn_stamp(tab):
    tab.clear_intersection()
    panels, stamp = card(tab)
    assert len(panels) == 10 and stamp == "Intersection cleared in 54.5 s", (panels, stamp)
    return panels, stamp


# The stored tangle of each panel that the tab shows, and its stamp.
def card(tab):
    shown = tab.run("[...document.querySelectorAll('.panel:not(.blank) .numeral')].map(it => it.textContent)")
    tangles = tab.run(TANGLES)
    assert sorted(shown) == sorted(tangles), (shown, tangles)
    return tangles, tab.run("document.querySelector('.stamp').textContent")


def freeze(tab):
    tab.call("Page.setWebLifecycleState", state="frozen")


def wake(tab):
    tab.call("Page.setWebLifecycleState", state="active")
    tab.call("Emulation.setFocusEmulationEnabled", enabled=True)
    time.sleep(2)


def cards_then_reloaded(tabs):
    cards = [card(tab) for tab in tabs]
    for tab in tabs:
        tab.visit(is_paused=True)
        time.sleep(1)
    return cards + [card(tab) for tab in tabs]


for is_b_closed in [False, True]:
    with new_profile() as profile, blank_tab(profile) as a:
        start(a).say_yes_to_new_card()
        a.click("Play")
        a.play_for(2)
        a.click("Pause")
        first = card(a)[0]["1"]
        freeze(a)
        b = Tab(a.browser)
        b.call("Storage.clearDataForOrigin", origin=address().rstrip("/"), storageTypes="all")
        assert card(start(b)) == BLANK
        panels, stamp = earn_stamp(b)
        if is_b_closed:
            b.call("Page.close")
        wake(a)
        for seen in cards_then_reloaded([a] if is_b_closed else [a, b]):
            assert seen == ({**panels, "1": max(first, panels["1"])}, stamp), f"an old yes left only {seen}"

with new_profile() as profile, blank_tab(profile) as a:
    earn_stamp(start(a))
    freeze(a)
    b = start(Tab(a.browser))
    b.say_yes_to_new_card()
    wake(a)
    for seen in cards_then_reloaded([a, b]):
        assert seen == BLANK, f"{seen} came back after New card"

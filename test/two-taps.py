#!/usr/bin/env python3
"""Start over may open under New card, and a second tap there mustn't be a yes."""
import time
from chromium import blank_tab, new_profile

NEW_CARD, START_OVER = ".controls button:last-child", "dialog .danger"


def fill_panel(tab):
    tab.visit(is_paused=True)
    tab.hold_time()
    tab.click("Play")
    tab.play_for(2)
    tab.click("Pause")
    assert has_panel(tab)


def has_panel(tab):
    return tab.run("document.querySelector('.print') != null")


def close_question(tab):
    tab.run("document.querySelector('dialog[open]')?.requestClose()")
    tab.wait_for("body:not(:has(dialog[open]))")


for minimum, window, place in [(20, (360, 560), (264, 328)), (0, (568, 320), (460, 176))]:
    with new_profile() as profile, blank_tab(profile, minimum) as tab:
        tab.resize(*window, is_phone=True)
        fill_panel(tab)
        for gap in [0.4, 0.9]:
            ended = tab.tap(*place)
            tab.wait_for("dialog[open]")
            tab.tap(*place, at=ended + gap)
            assert has_panel(tab), f"two taps {gap} seconds apart erased the card in {window}"
            close_question(tab)

        ended = tab.tap(*place)
        tab.wait_for("dialog[open]")
        tab.tap(*place, at=ended + 2)
        assert not has_panel(tab), f"Start over did nothing in {window}"

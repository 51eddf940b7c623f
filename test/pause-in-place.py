#!/usr/bin/env python3
"""On a phone in large type, a second tap where Pause was plays the parade, and nothing has moved."""
from chromium import blank_tab, new_profile

PAUSE = "[aria-keyshortcuts=p]"
PLACES = """JSON.stringify([...document.querySelectorAll("#street, .controls button")].map(it => it.getBoundingClientRect()))"""

for minimum, width in [(16, 412), (14, 375), (18, 360), (20, 390), (20, 402)]:
    with new_profile() as profile, blank_tab(profile, minimum) as tab:
        tab.resize(width, 800, is_phone=True)
        tab.visit()
        tab.run("window.clicked = []; addEventListener('click', event => clicked.push(event.target.closest('button')?.innerText), true)")
        places, middle, at = tab.run(PLACES), tab.middle(PAUSE), None
        for label in ["Play", "Pause"]:
            at = tab.tap(*middle, at=at) + 2
            assert tab.run(f"document.querySelector('{PAUSE}').innerText") == label
            assert tab.run(PLACES) == places, f"things moved at size {minimum} and {width} wide"
        assert tab.run("clicked") == ["Pause", "Play"]

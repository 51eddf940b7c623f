#!/usr/bin/env python3
"""A browser wipes its canvases when its GPU process restarts, and the page has to repaint them."""
from chromium import blank_tab, new_profile

# This is what the HTML standard has a browser do when it loses a canvas's pixels.
WIPE = """
for (const canvas of document.querySelectorAll("canvas")) {
  canvas.getContext("2d").reset();
  canvas.dispatchEvent(new Event("contextlost"));
  canvas.dispatchEvent(new Event("contextrestored"));
}"""

with new_profile() as profile, blank_tab(profile) as tab:
    tab.visit()

    # The parade stands still while a report is open.
    tab.wait_for(".print")
    tab.open_dialog(".print")
    tab.wait_for(".report canvas")
    before = tab.pictures("canvas")
    tab.run(WIPE)
    lost = sum(old != new for old, new in zip(before, tab.pictures("canvas"), strict=True))
    assert lost == 0, f"{lost} of {len(before)} pictures didn't come back"

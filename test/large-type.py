#!/usr/bin/env python3
"""With a minimum font size, which a page test can't set, all lettering is whole and off the pictures."""
import pathlib
from chromium import blank_tab, new_profile

LETTERING = pathlib.Path("test/lettering.js").read_text()

with new_profile() as profile, blank_tab(profile, 14) as tab:
    tab.resize(1280, 640)
    tab.visit()
    tab.fill_card()
    tab.visit(is_paused=True)
    tab.run(LETTERING)
    faults = tab.run("letteringFaults(14)")
    assert not faults, "\n".join(faults)

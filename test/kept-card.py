#!/usr/bin/env python3
"""A full card outlasts a browser that's killed, and one that refuses all storage still plays."""
import time
from chromium import blank_tab, new_profile

# This is what a browser does when it's told to block a site's data.
REFUSE = """
for (const name of ["localStorage", "sessionStorage", "indexedDB"]) {
  Object.defineProperty(window, name, { get() { throw new DOMException("", "SecurityError") } });
}"""

SPOIL = """
for (const key of Object.keys(localStorage)) if (key.includes("samba/")) localStorage[key] = "nonsense"
"""

ASKS_ON_LEAVING = "!dispatchEvent(new Event('beforeunload', { cancelable: true }))"


def card(tab):
    return tab.pictures(".print canvas"), tab.run("document.querySelector('ol').textContent")


def reopened_card(tab):
    tab.visit(is_paused=True)
    time.sleep(2)  # What a crash took comes back a moment after the page opens.
    return card(tab)


with new_profile() as profile:
    with blank_tab(profile) as tab:
        tab.resize(900, 560)
        blank = reopened_card(tab)
        tab.visit()
        tab.fill_card()
        full = card(tab)
        assert len(full[0]) == 12 and "Rev. 2" in full[1] and not tab.run(ASKS_ON_LEAVING)
        time.sleep(2)
        tab.kill_browser()

    with blank_tab(profile) as tab:
        tab.visit(is_paused=True)
        tab.wait_for(".spread:not(:has(.blank))")
        assert reopened_card(tab) == full, "the card isn't as it was"
        tab.say_yes_to_new_card()
        assert reopened_card(tab) == blank, "panels came back after New card"

        tab.click("Play")
        tab.wait_for(".print")
        tab.click("Pause")
        tab.run(SPOIL)
        assert reopened_card(tab) == blank, "nonsense wasn't taken as blank"

        tab.call("Page.enable")
        tab.call("Page.addScriptToEvaluateOnNewDocument", source=REFUSE)
        tab.visit()
        tab.wait_for(".print")
        tab.wait_for(".notice.unkept")
        assert tab.run(ASKS_ON_LEAVING)

#!/usr/bin/env python3
"""With a minimum font size, which a page test can't set, all lettering is whole and off the pictures."""
import json, pathlib, re
import everywhere
from chromium import NEW_CARD, blank_tab, new_profile

LETTERING = pathlib.Path("test/lettering.js").read_text()
NOTICES = re.findall(r'\| "(.*)"', pathlib.Path("site/src/rules/notice.stet").read_text())

MINIMUMS = everywhere.minimums(usual=[0, 12, 14, 20])

# Every report is opened in the first four windows.
WINDOWS = [(360, 640), (900, 560), (1280, 640), (1440, 900), (700, 360), (1110, 900), (1850, 560), (2560, 1440)]
WINDOWS += everywhere.further_windows()

# Tries each notice and the stamp, with the gauge at its widest and the clock past a day. A street that
# moved would move his goal.
TRY_NOTICES = """
function noticeFaults(minimumSize, notices) {
  const write = (element, words) => document.createTreeWalker(element, NodeFilter.SHOW_TEXT).nextNode().data = words;
  const faults = [], tops = new Set();
  const noteTop = () => tops.add(Math.round(document.querySelector("#street").getBoundingClientRect().top + scrollY));
  for (const tempo of document.querySelectorAll(".tempo b")) write(tempo, "114");
  write(document.querySelector(".agreed"), "100% in step");
  write(document.querySelector(".clock"), "99999.9 s");
  faults.push(...letteringFaults(minimumSize));
  const stamp = document.querySelector(".stamp"), wasStamped = stamp.matches(".stamped"), was = stamp.textContent;
  for (const [isStamped, words] of [[false, stamp.dataset.longest], [true, "Intersection cleared in 99999.9 s"], [wasStamped, was]]) {
    stamp.classList.toggle("stamped", isStamped);
    write(stamp, words);
    stamp.getAnimations({ subtree: true }).forEach(it => it.finish());
    faults.push(...letteringFaults(minimumSize, document.querySelector("header")));
    noteTop();
  }

  for (const notice of notices) {
    write(document.querySelector(".notice"), notice);
    faults.push(...letteringFaults(minimumSize, document.querySelector(".stage")));
    noteTop();
  }

  return tops.size == 1 ? faults : [...faults, "the street moves when the notice or the stamp changes"];
}"""


# A new panel begins larger than its place, as it's stamped on the card.
SCROLLS_AS_STAMPED = """{
  const stamps = [...document.querySelectorAll(".panel, .stamp > span")].map(it => it.animate({ scale: [1.35, 1.35] }, 1000));
  const page = document.documentElement, scrolls = page.scrollWidth > page.clientWidth;
  stamps.forEach(it => it.cancel());
  scrolls
}"""


def dialog_faults(tab, minimum, opener):
    tab.open_dialog(opener)
    faults = tab.run(f"letteringFaults({minimum})")
    tab.close_dialog()
    return faults


def card_faults(tab, minimum, is_full):
    tab.visit(is_paused=True)
    tab.run(LETTERING + TRY_NOTICES)
    tab.wait_for(".spread:not(:has(.blank))" if is_full else ".spread:not(:has(.print))")
    tab.wait_for_frames()
    tab.run("requestAnimationFrame = () => {}")  # Drawing the street would take most of the time.
    tab.finish_animations()
    for i, window in enumerate(WINDOWS):
        tab.resize(*window)
        faults = tab.run(f"noticeFaults({minimum}, {json.dumps(NOTICES)})")
        if tab.run("document.querySelector('.keyed').innerText") != ("W" if window[0] >= 900 else ""):
            faults.append("the W isn't shown just in windows from 900 wide")
        if tab.run(SCROLLS_AS_STAMPED):
            faults.append("the page scrolls sideways as a panel is stamped")
        if not is_full and i < 4:
            faults += dialog_faults(tab, minimum, NEW_CARD)
        elif is_full and (i < 4 or window[1] == 360):
            for number in range(1, 13) if i < 4 else [10]:
                faults += dialog_faults(tab, minimum, f".panel:nth-child({number}) button")
        yield from (f"minimum {minimum} in {window}: {fault}" for fault in dict.fromkeys(faults))


assert len(NOTICES) >= 16
faults = []
with new_profile() as full:
    with blank_tab(full) as tab:
        tab.resize(900, 560)
        tab.visit()
        tab.fill_card()
        tab.wait_for(".revision")

    for minimum in MINIMUMS:
        with blank_tab(full, minimum) as tab:
            faults += card_faults(tab, minimum, is_full=True)
        with new_profile() as blank, blank_tab(blank, minimum) as tab:
            faults += card_faults(tab, minimum, is_full=False)

assert not faults, f"{len(faults)} faults:\n" + "\n".join(faults)

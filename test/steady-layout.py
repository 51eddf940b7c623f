#!/usr/bin/env python3
"""In any window and size of type, the street, the buttons and the panels have one place each, whatever the card holds or a button says."""
import concurrent.futures, json, random
import everywhere
from chromium import blank_tab, new_profile

MINIMUMS = everywhere.minimums(usual=[0, 14, 16, 18, 20])

draws = random.Random(1)
DRAWN_WINDOWS = [(draws.randrange(360, most), draws.randrange(320, 1200)) for most in [500, 900, 2000] * 3]
WINDOWS = [(360, 640), (390, 800), (412, 800), (900, 560), (1366, 650), (1440, 900), (1920, 950)]
WINDOWS += everywhere.further_windows(usual=DRAWN_WINDOWS)

# The buttons wrap differently every few pixels, so the first two cards, paused and playing, are tried at many more widths.
PHONES = [(width, 801) for width in range(360, 560, 1 if everywhere.IS_ON else 7)]

# Keeps the card's markup each time that a panel, the stamp or a button changes.
RECORD = """{
  const text = () => [...document.querySelectorAll("ol, header")].map(it => it.innerHTML).join();
  const keep = () => cards.has(text()) || cards.set(text(), document.querySelector("main").innerHTML);
  window.cards = new Map();
  keep();
  new MutationObserver(keep).observe(document.body, { subtree: true, childList: true, characterData: true });
}"""

# Shows each card in turn, with all of it landing at once, and lists what isn't where it was on the first.
MOVED = """{
  const page = document.documentElement, first = new Map(), moved = new Set();
  const note = (name, ...lengths) => {
    if (!first.has(name)) first.set(name, lengths);
    if (lengths.some((length, i) => Math.abs(length - first.get(name)[i]) > 0.05)) moved.add(name);
  };
  const measure = selector => document.querySelectorAll(selector).forEach((it, i) => {
    const { x, y, width, height } = it.getBoundingClientRect();
    note(`${selector} ${i + 1}`, x, y, width, height);
  });

  for (const card of shown) {
    document.querySelector("main").innerHTML = card;
    const flourishes = document.getAnimations();
    for (const ms of [0, 1000]) {
      flourishes.forEach(it => it.currentTime = ms);
      note("the page", page.clientWidth, page.clientHeight, page.scrollWidth, page.scrollHeight);
      ["#street", ".controls button"].forEach(measure);
    }

    measure(".panel");
  }

  [...moved]
}"""


def recorded_cards():
    with new_profile() as profile, blank_tab(profile) as tab:
        tab.resize(900, 560)
        tab.visit(is_paused=True)
        tab.hold_time()
        tab.run(RECORD)
        tab.clear_intersection()
        cards = tab.run("[...cards.values()]")
        tab.visit()
        tab.run(RECORD)
        tab.fill_card()
        return cards + tab.run("[...cards.values()]")


def faults_at(minimum):
    with new_profile() as profile, blank_tab(profile, minimum) as tab:
        tab.call("Page.enable")
        tab.call("Page.setBypassCSP", enabled=True)  # The page's own policy forbids innerHTML.
        tab.visit()
        tab.run(f"requestAnimationFrame = () => {{}}; cards = {json.dumps(CARDS)}")
        faults = []
        for window in WINDOWS + PHONES:
            tab.resize(*window)
            if moved := tab.run(f"{{ const shown = cards.slice(0, {len(CARDS) if window in WINDOWS else 2}); {MOVED} }}"):
                faults.append(f"minimum {minimum} in {window}: {', '.join(moved)}")
        return faults


CARDS = recorded_cards()
assert "Play<" in CARDS[0] and "Pause<" in CARDS[1] and "Awaiting" in CARDS[1]
assert all(words in CARDS[-1] for words in ["Rev. 2", "54.5 s"]) and "Awaiting" not in CARDS[-1]
with concurrent.futures.ThreadPoolExecutor(2) as pool:
    faults = sum(pool.map(faults_at, MINIMUMS), [])
assert not faults, f"things move in {len(faults)} layouts:\n" + "\n".join(faults)

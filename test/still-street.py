#!/usr/bin/env python3
"""The street keeps its place in every frame as the panels fill, with scrollbars that take up room, or scrolled away."""
import concurrent.futures
from chromium import blank_tab, new_profile

WATCH = """(async () => {
  const page = document.documentElement, places = new Set(), landed = new Set();
  addEventListener("animationstart", event => event.target.matches(".panel") && landed.add(event.target.querySelector("b").textContent));
  while (parseFloat(document.querySelector(".clock").textContent) < 30) {
    await new Promise(requestAnimationFrame);
    const { x, y, width, height } = document.querySelector("#street").getBoundingClientRect();
    places.add(`${[x, y, width, height]} in ${[page.clientWidth, page.clientHeight]}`);
  }

  return [[...places], [...landed]];
})()"""


def watch(window, scroll=0):
    with new_profile() as profile, blank_tab(profile) as tab:
        tab.resize(*window)
        tab.visit()
        tab.point_at_street(500, 505)
        tab.run(f"scrollTo(0, {scroll})")
        places, landed = tab.run(WATCH)
        assert set("456789") <= set(landed), f"only panels {landed} landed with a flourish"
        assert len(places) == 1, f"the street was at {places}"
        assert scroll or places[0].endswith("in %d,%d" % window), "there's a scrollbar"

        tab.resize(window[0], 300)
        assert tab.run("innerWidth > document.documentElement.clientWidth"), "scrollbars take up no room here"


with concurrent.futures.ThreadPoolExecutor() as pool:
    list(pool.map(watch, [(1440, 900), (1366, 650), (405, 600)], [0, 0, 700]))

#!/usr/bin/env python3
"""Start over may open under New card, and a second tap there mustn't be a yes."""
import concurrent.futures, random, time
from chromium import NEW_CARD, START_OVER, blank_tab, new_profile


def fill_panel(tab):
    tab.visit(is_paused=True)
    tab.hold_time()
    tab.click("Play")
    tab.play_for(2)
    tab.click("Pause")
    assert has_panel(tab)


def has_panel(tab):
    return tab.has(".print")


# It waits first, so that the browser doesn't take this for the second half of a double tap.
def ask(tab, place, is_mouse=False):
    ended = tab.tap(*place, at=time.time() + 0.6, is_mouse=is_mouse)
    tab.wait_for("dialog[open]")
    return ended


# Where the two buttons overlap, with the page scrolled to bring them together if it can be.
def overlap(tab):
    tab.open_dialog(NEW_CARD)
    yes = tab.box(START_OVER)
    tab.close_dialog()
    tab.run(f"scrollBy(0, {tab.box(NEW_CARD)['top'] - yes['top']})")
    tab.wait_for_frames()
    new = tab.box(NEW_CARD)
    spans = [(max(yes[low], new[low]) + 4, min(yes[high], new[high]) - 4) for low, high in [("left", "right"), ("top", "bottom")]]
    return spans if all(low < high for low, high in spans) else None


def try_place(minimum, window, place):
    with new_profile() as profile, blank_tab(profile, minimum) as tab:
        tab.resize(*window, is_phone=True)
        fill_panel(tab)
        for gap in [0.4, 0.9]:
            ended = ask(tab, place)
            tab.tap(*place, at=ended + gap)
            assert has_panel(tab), f"two taps {gap} seconds apart erased the card in {window}"
            tab.close_dialog()

        # The first tap is a second finger's, for which the browser sends no click.
        resting, tapping = {"id": 1, "x": 50, "y": 30}, {"id": 2, "x": place[0], "y": place[1]}
        at = time.time()
        for kind, points in [("Start", [resting]), ("Start", [resting, tapping]), ("End", [tapping]), ("End", [])]:
            tab.call("Input.dispatchTouchEvent", type=f"touch{kind}", touchPoints=points, timestamp=at)
        tab.wait_for("dialog[open]")
        tab.tap(*place, at=at + 0.7)
        assert has_panel(tab), f"a tap that repeated a second finger's erased the card in {window}"
        tab.close_dialog()

        ended = ask(tab, place)
        tab.tap(*place, at=ended + 2)
        assert not has_panel(tab), f"Start over did nothing in {window}"


# Any run of taps or clicks in one place, with up to a second between them, however long each is held.
def try_drawn_places(minimum):
    draws = random.Random(minimum)
    with new_profile() as profile, blank_tab(profile, minimum) as tab:
        fill_panel(tab)
        for is_mouse, gaps, held in [(False, [1], 0.3), (True, [1], 1.2), (False, [0.3, 1, 0.6], 0.05), (True, [0.1, 0.5, 0.8], 0.05)]:
            spans = None
            while not spans:
                window = draws.randrange(360, 800), draws.randrange(240, 560)
                tab.resize(*window, is_phone=not is_mouse)
                spans = overlap(tab)

            place = [draws.uniform(*span) for span in spans]
            ended = ask(tab, place, is_mouse)
            for gap in gaps:
                wobbled = [at + draws.uniform(-3, 3) for at in place]
                ended = tab.tap(*wobbled, at=ended + gap, held=held, is_mouse=is_mouse)
                assert has_panel(tab), f"at size {minimum} in {window}, presses at {place} after {gaps} seconds erased the card"
            tab.close_dialog()


# They mostly wait, so they run side by side.
with concurrent.futures.ThreadPoolExecutor(3) as pool:
    trials = [pool.submit(try_drawn_places, minimum) for minimum in [0, 16, 20]]
    trials += [pool.submit(try_place, 20, (360, 560), (264, 328)), pool.submit(try_place, 0, (568, 320), (460, 176))]
    for trial in trials:
        trial.result()

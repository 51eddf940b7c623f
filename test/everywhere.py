"""What --everywhere adds to the scripts that try many layouts, which is too slow for the gate."""
import sys

IS_ON = "--everywhere" in sys.argv


def minimums(usual):
    """The minimum font sizes to try, where 0 is none."""
    return [0, *range(6, 21)] if IS_ON else usual


def further_windows(usual=()):
    """The windows to try beyond those that a script always does."""
    return [(width, height) for width in range(360, 2000, 23) for height in [360, 560, 900]] if IS_ON else list(usual)

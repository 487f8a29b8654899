#!/usr/bin/env python3
"""Times a large company with recorded shows, and recording another. It's apart for the same reason as large_swap.py."""
import sys

sys.dont_write_bytecode = True
from large_company import Trial, cover_for_busiest, soloist, time_screens


def recorded():
    """The soloist's company after three recorded shows, whose pieces are all over the wardrobe."""
    register = soloist()
    for _, dancer in register["dancers"]:
        dancer["recorded"] = [dancer["wore"][show::4] for show in range(3)]
    return register


def record_and_cover(page, register):
    yield "menu", page.press("This show", then="[role=menuitem]")
    yield "record as worn", page.press("Record as worn", then=".toast")
    if "Recorded" not in page.texts(".toast")[0]:
        sys.exit("The show wasn't recorded.")
    yield from cover_for_busiest(page, register)


time_screens(Trial(recorded, "of 1,920 pieces", alterations=None, job=record_and_cover))

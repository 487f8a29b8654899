#!/usr/bin/env python3
"""Times a swap in all 30 dances. It's apart from large_company.py, to keep each under a minute."""
import sys

sys.dont_write_bytecode = True
from large_company import Trial, confirm, soloist, time_screens, watch_for_stalls


def twins():
    """The soloist is joined by a dancer of her size, in one costume throughout, for the most to swap."""
    register = soloist()
    (first, one), (second, other), *_ = register["dancers"]
    other["body"], costume = one["body"], register["costumes"][1][0]
    for dance in register["shows"][0][1]["dances"]:
        rest = [it for it in dance["cast"] if it[0] not in (first, second)]
        dance["cast"] = [[first, costume], [second, costume]] + rest[:14]
    return register


def swap_twins(page, register):
    yield "program", page.open_tab("Program", then=".cast")
    yield "menu", page.press("Swap with…", then="[role=menuitem]")
    watch_for_stalls(page)
    yield "swap's preview", page.press("Dancer 1", then=".preview [aria-label=Dances] li:nth-child(30)")
    yield from confirm(page)


time_screens(Trial(twins, "of 1,920 pieces", alterations=None, job=swap_twins))

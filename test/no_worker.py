#!/usr/bin/env python3
"""Swaps and covers in a page whose worker can't be loaded. A page test can't arrange that."""
import sys

sys.dont_write_bytecode = True
import browser

JALISCO, F1, F2, ANA, BEA, CATA, EVA, LA_NEGRA, GALA = range(1, 10)

# Ana has worn F-1 and Bea F-2, so Cata has no skirt. Eva is in no dance.
REGISTER = {
    "costumes": [(JALISCO, {"name": "Jalisco", "kinds": ["skirt"]})],
    "pieces": [(id, {"tag": tag, "kind": "skirt", "costumes": [JALISCO]}) for id, tag in [(F1, "F-1"), (F2, "F-2")]],
    "dancers": [(ANA, {"name": "Ana", "wore": [F1]}), (BEA, {"name": "Bea", "wore": [F2]}),
                (CATA, {"name": "Cata"}), (EVA, {"name": "Eva"})],
    "shows": [(GALA, {"name": "Gala", "dances": [
        {"id": LA_NEGRA, "title": "La Negra", "length": 200, "cast": [[id, JALISCO] for id in (ANA, BEA, CATA)]}]})],
    "last_id": GALA,
}


def expect(page, selector, *texts):
    if (found := page.texts(selector)) != list(texts):
        sys.exit(f"{selector} reads {found}, and should read {list(texts)}.")


with browser.open_page(has_worker=False) as page:
    page.restore(REGISTER, then="[aria-label='La Negra']")

    page.press("Ana: Swap with…", then="[role=menuitem]")
    page.press("Bea", then=".preview")
    expect(page, ".preview [aria-label=Dances] li", "La Negra: Ana would have skirt F-2. Bea would have skirt F-1.")
    page.press("Confirm", then=".moves")
    expect(page, ".moves li", "F-1 goes from Ana's rack to Bea's rack.", "F-2 goes from Bea's rack to Ana's rack.")

    page.press("This show", then="[role=menuitem]")
    page.press("Someone is out", then="dialog select")
    page.select("dialog select", ANA, then=".stand-in")
    page.press("Choose Eva", then=".stand-in [aria-pressed=true]")
    page.press("Preview", then=".preview")
    expect(page, ".preview [aria-label='Pieces to move'] li", "F-2 goes from Ana's rack to Eva's rack.")
    page.press("Confirm", then=".rack[aria-label=Eva]")
    expect(page, ".moves li", "F-2 goes from Ana's rack to Eva's rack.")

    # This notice also shows that the worker really was missing.
    page.open_tab("Gaps", then=".alert.warning")
    expect(page, ".gaps .headline", "Cata has no skirt in La Negra")
    expect(page, ".alert.warning", "The search for alterations couldn't be loaded. Check your connection, and reload.")

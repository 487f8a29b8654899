#!/usr/bin/env python3
"""Restores very large companies into the built page, in Chromium, and times each screen.

To add a company, write a function that returns its register, and give it a line in TRIALS.
"""
import dataclasses, random, statistics, sys, typing

sys.dont_write_bytecode = True
import browser

# This is only meant to catch a hang. The times are printed for a person to judge.
MOST_SECONDS = 20

SIZES = {"height": (152, 185), "chest": (80, 108), "waist": (60, 92), "head": (53, 60)}
KINDS = {"blouse": ["chest"], "skirt": ["waist", "height"], "rebozo": [], "hat": ["head"]}


def company():
    """48 dancers and 768 pieces, for 20 dances of 16. The wardrobe is too small, which is slowest."""
    rng = random.Random(7)
    ids = iter(range(1, 10_000))

    def size(measure, build):
        low, high = SIZES[measure]
        return round(low + (high - low) * build + rng.uniform(-2, 2))

    def span(measure, build):
        middle, half = size(measure, build), 1 if measure == "head" else 5
        return {"low": middle - half, "high": middle + half}

    costumes, pieces = {}, {}
    for region in range(12):
        costume = next(ids)
        is_uniform = region % 3 == 0
        costumes[costume] = {"name": f"Region {region}", "kinds": list(KINDS),
                             "matched": ["blouse", "skirt"], "is_uniform": is_uniform}
        for outfit in range(16):
            build = rng.random()
            for kind, measures in KINDS.items():
                id = next(ids)
                pieces[id] = {"tag": f"P-{id}", "kind": kind, "costumes": [costume], "allowance": 4,
                              "set": f"{region}/{outfit % 2 if is_uniform else outfit}",
                              "ranges": [[it, span(it, build)] for it in measures]}

    dancers = {}
    for number in range(48):
        build = rng.random()
        dancers[next(ids)] = {"name": f"Dancer {number}", "wore": rng.sample(list(pieces), 30),
                              "body": [[it, size(it, build)] for it in SIZES]}

    dances = [{"id": next(ids), "title": f"Dance {number}", "length": 200, "pause": 30,
               "cast": [[it, list(costumes)[number * 12 // 20]] for it in rng.sample(list(dancers), 16)]}
              for number in range(20)]
    shows = {next(ids): {"name": "Large", "dances": dances}}
    tables = {"dancers": dancers, "costumes": costumes, "pieces": pieces, "shows": shows}
    return {name: list(table.items()) for name, table in tables.items()} | {"last_id": next(ids)}


def one_costume():
    """The same dancers, who all share 32 outfits of one costume. Alterations take minutes here."""
    register = company()
    costume, details = register["costumes"][1]
    register["costumes"] = [(costume, details)]
    register["pieces"] = [(id, piece | {"costumes": [costume], "set": f"Outfit {at // len(KINDS)}"})
                          for at, (id, piece) in enumerate(register["pieces"][:32 * len(KINDS)])]
    kept = dict(register["pieces"])
    for _, dancer in register["dancers"]:
        dancer["wore"] = [id for id in dancer["wore"] if id in kept]
    for dance in register["shows"][0][1]["dances"]:
        dance["cast"] = [[dancer, costume] for dancer, _ in dance["cast"]]
    return register


def pinned_elsewhere():
    """The first company, whose dancers are pinned to pieces that fit them in three more shows."""
    register, rng = company(), random.Random(7)
    bodies = {id: dict(dancer["body"]) for id, dancer in register["dancers"]}
    dances = register["shows"][0][1]["dances"]

    def fitting(dancer, costume, kind):
        return [id for id, piece in register["pieces"]
                if piece["kind"] == kind and costume in piece["costumes"]
                and all(span["low"] <= bodies[dancer][it] <= span["high"] for it, span in piece["ranges"])]

    for number in range(3):
        pins = [[{"dance": dance["id"], "dancer": dancer, "costume": costume, "kind": kind}, rng.choice(ids)]
                for dance in dances for dancer, costume in dance["cast"] for kind in KINDS
                if (ids := fitting(dancer, costume, kind))]
        register["last_id"] += 1
        register["shows"].insert(0, (register["last_id"], {"name": f"Tour {number}", "dances": dances, "pins": pins}))
    return register


def short_lines():
    """The same dancers in 30 dances. In each line, all but one have an outfit that they've worn."""
    register, rng = company(), random.Random(7)
    ids = iter(range(register["last_id"] + 1, 10_000))
    register["pieces"], dances = [], []
    for _, dancer in register["dancers"]:
        dancer["wore"] = []
    for costume, details in register["costumes"][:10]:
        line = rng.sample(register["dancers"], 16)
        for number, (_, dancer) in enumerate(line[1:]):
            body = dict(dancer["body"])
            for kind, measures in KINDS.items():
                id = next(ids)
                ranges = [[it, {"low": body[it] - rng.randrange(7), "high": body[it] + rng.randrange(7)}]
                          for it in measures]
                register["pieces"].append((id, {"tag": f"P-{id}", "kind": kind, "costumes": [costume], "ranges": ranges,
                                                "set": f"{costume}/{0 if details['is_uniform'] else number}"}))
                dancer["wore"].append(id)
        for _ in range(3):
            dances.append({"id": next(ids), "title": f"Dance {len(dances)}", "length": 200, "pause": 15,
                           "cast": [[id, costume] for id, _ in rng.sample(line, 16)]})
    register["shows"][0][1]["dances"] = dances
    return register | {"last_id": next(ids)}


def soloist():
    """30 dances with about 670 gaps, and one dancer who's in them all, for the most to cover."""
    register, rng = company(), random.Random(7)
    (first, _), *rest = register["dancers"]
    register["shows"][0][1]["dances"] = [
        {"id": register["last_id"] + 1 + number, "title": f"Dance {number}", "length": 200, "pause": 30,
         "cast": [[id, register["costumes"][number * 12 // 30][0]] for id in [first] + rng.sample(list(dict(rest)), 15)]}
        for number in range(30)]
    return register | {"last_id": register["last_id"] + 30}


def watch_for_stalls(page):
    page.run("""
        let beat = performance.now();
        window.stall = 0;
        setInterval(() => { stall = Math.max(stall, performance.now() - beat); beat = performance.now() }, 5)""")


def confirm(page):
    yield "longest stall while choosing", page.run("return stall / 1000")
    yield "confirm", page.press("Confirm", then=".moves")


def cover_for_busiest(page, register):
    """Gives one substitute all the dances of the dancer who's in the most."""
    busiest = statistics.mode(id for dance in register["shows"][-1][1]["dances"] for id, _ in dance["cast"])
    yield "menu", page.press("This show", then="[role=menuitem]")
    yield "someone is out", page.press("Someone is out", then="dialog select")
    watch_for_stalls(page)
    yield "stand-ins", page.select("dialog select", busiest, then=".stand-in")
    yield "stand-ins, with every dance given", page.run("""
        document.querySelector(".stand-in .ghost").click();
        return timed(() => document.querySelector(".parts > :last-child .part").click(), ".parts > :last-child .stand-in")""")
    yield "preview", page.press("Preview", then=".preview")
    yield from confirm(page)


@dataclasses.dataclass
class Trial:
    """A company, with all that's expected of it."""
    build: typing.Callable
    # What the show's heading has to say of its pieces.
    assigned: str
    # Selectors for what Handovers and the alterations show once they're ready. In the slowest shows the
    # second is None, and the keeper goes on to the next tab without waiting for the tickets.
    handovers: str = ".timeline"
    alterations: str | None = ".ticket"
    # What the keeper does after seeing each tab. It yields each step's name and seconds.
    job: typing.Callable = cover_for_busiest


def see_each_tab(page, trial):
    yield "handovers", page.open_tab("Handovers", then=trial.handovers)
    yield "gaps", page.open_tab("Gaps", then=".gaps li")
    if trial.alterations:
        yield "alterations", page.wait_for(trial.alterations)
    else:
        yield "a second's wait", page.run("return timed(() => setTimeout(() => document.body.id = 'awake', 1000), '#awake')")
    yield "rack lists", page.open_tab("Rack lists", then=".rack")


def time_screens(trial):
    register = trial.build()
    with browser.open_page() as page:
        times = [("restore and plan", page.restore(register, then="[aria-label='Dance 19']")), *see_each_tab(page, trial)]
        summary = page.texts("hgroup p")[0]
        times += trial.job(page, register)

    print(f"{trial.build.__name__}: {summary}")
    for name, seconds in times:
        print(f"{name}: {seconds:.2f} s")
    if trial.assigned not in summary or any(seconds > MOST_SECONDS for _, seconds in times):
        sys.exit("The large company wasn't planned in time.")


TRIALS = [
    Trial(company, "of 1,280 pieces"),
    Trial(one_costume, "of 1,280 pieces", alterations=None),
    Trial(pinned_elsewhere, "of 1,280 pieces"),
    # Each line lacks one outfit of four pieces, which makes 120 gaps, with nothing to hand over or to sew.
    Trial(short_lines, "1800 of 1,920 pieces", handovers="p.empty", alterations="p.empty:not([role])"),
    Trial(soloist, "of 1,920 pieces", alterations=None),
]

if __name__ == "__main__":
    for trial in TRIALS:
        time_screens(trial)

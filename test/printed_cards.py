#!/usr/bin/env python3
"""Prints the rack lists to PDF in Chromium, and reads back each column of each page."""
import collections, random, re, sys, zlib

sys.dont_write_bytecode = True
import browser

PAPERS = {"A4": (8.27, 11.69), "Letter": (8.5, 11)}
NAMES = "Ana Bea Cata Dora Eva Flor Gabi Hilda Irma Juana Karla Luz Mar Nora Olga Paz".split()
KINDS = ["blouse", "skirt", "rebozo", "hat", "shirt", "dress", "trousers", "jacket", "apron", "sash", "sarape", "headpiece"]


def company(dances_of, kind_count):
    """Each dancer is in the first so many dances. Each piece is pinned, and its tag names its dancer and dance."""
    ids, kinds = iter(range(2, 100_000)), KINDS[:kind_count]
    dancers, pieces, pins = [], [], []
    dances = [{"id": next(ids), "title": f"Dance {number}", "length": 180, "cast": []}
              for number in range(max(dances_of.values()))]
    for name, count in dances_of.items():
        dancer = next(ids)
        dancers.append((dancer, {"name": name}))
        for number, dance in enumerate(dances[:count]):
            dance["cast"].append([dancer, 1])
            for kind in kinds:
                piece = next(ids)
                pieces.append((piece, {"tag": f"{name[0]}{number}-{piece}", "kind": kind, "costumes": [1]}))
                pins.append([{"dance": dance["id"], "dancer": dancer, "costume": 1, "kind": kind}, piece])
    return {"dancers": dancers, "costumes": [(1, {"name": "Jalisco", "kinds": kinds})], "pieces": pieces,
            "shows": [(next(ids), {"name": "Gala", "dances": dances, "pins": pins})], "last_id": next(ids)}


def drawn(seed):
    rng = random.Random(seed)
    return {name: rng.randint(1, 20) for name in NAMES[:rng.randint(1, 5)]}, rng.randint(1, len(KINDS))


# A long card beside a short one, many long cards, one whose rail alone is taller than a page, and cards
# that break anywhere.
COMPANIES = [({"Ana": 14, "Bea": 2}, 4), (dict.fromkeys(NAMES, 15), 4), ({"Ana": 30}, 12), *map(drawn, range(8))]


def columns_in(pdf, width):
    """The lines of each column of each page, from the top. This reads just what Chromium writes."""
    objects = {int(number): body for number, body in re.findall(rb"(\d+) 0 obj\n(.*?)\nendobj", pdf, re.S)}

    def stream(owner, key):
        head, _, data = objects[int(re.search(key + rb" (\d+) 0 R", owner)[1])].partition(b"stream\n")
        return (zlib.decompressobj().decompress(data) if b"/FlateDecode" in head else data).decode("latin-1")

    def letters_of(font):
        text = stream(objects[font], b"/ToUnicode").partition("endcodespacerange")[2]
        return {glyph: chr(int(letter[:4], 16) + glyph - int(first, 16))
                for first, last, letter in re.findall(r"^<(\w+)> (?:<(\w+)> )?<(\w+)>$", text, re.M)
                for glyph in range(int(first, 16), int(last or first, 16) + 1)}

    for page in (body for body in objects.values() if re.search(rb"/Type /Page\b", body)):
        fonts = {name.decode(): letters_of(int(font)) for name, font in re.findall(rb"/(F\d+) (\d+) 0 R", page)}
        origins, lines = [(1, 1, 0, 0)], collections.defaultdict(str)
        for line in filter(None, stream(page, b"/Contents").splitlines()):
            *operands, operator = line.split()
            x_scale, y_scale, left, top = origins[-1]
            if operator == "q":
                origins.append(origins[-1])
            elif operator == "Q":
                origins.pop()
            elif operator in ("cm", "Tm"):
                across, _, _, down, x, y = map(float, operands)
                x, y = left + x * x_scale, top + y * y_scale
                if operator == "cm":
                    origins[-1] = (x_scale * across, y_scale * down, x, y)
                else:
                    place = (x > width * 72 / 2, round(-y))
            elif operator == "Tf":
                letters = fonts[operands[0][1:]]
            elif operator == "Tj":
                lines[place] += "".join(letters[int(glyph, 16)] for glyph in re.findall("....", operands[-1][1:-1]))
        for side in (False, True):
            yield [text for place, text in sorted(lines.items()) if place[0] == side]


def faults_in(columns, dances_of, kind_count):
    """Each tag has to be below its own dancer's name, and each dance's pieces below that dance's title."""
    counts = collections.Counter()
    for number, lines in enumerate(columns, 1):
        name = dance = None
        for line in lines:
            if line in dances_of:
                name, dance = line, None
            elif title := re.search(r"Dance (\d+)$", line):
                dance = title[1]
            for initial, worn_in in re.findall(r"([A-Z])(\d+)-", line):
                if not name or name[0] != initial:
                    yield f"column {number} doesn't say whose card has {line}"
                elif "White" in line and dance != worn_in:
                    yield f"column {number} has {line} apart from its dance"
                counts[initial] += "White" in line
    if counts != {name[0]: count * kind_count for name, count in dances_of.items()}:
        yield f"the pieces that were printed came to {dict(counts)}"


def main():
    for dances_of, kind_count in COMPANIES:
        with browser.open_page() as page:
            page.restore(company(dances_of, kind_count), then="[aria-label='Dance 0']")
            page.open_tab("Rack lists", then=".rack")
            for paper, (width, height) in PAPERS.items():
                columns = list(columns_in(page.print(width, height), width))
                for fault in faults_in(columns, dances_of, kind_count):
                    sys.exit(f"On {paper}, for {dances_of} in {kind_count} pieces, {fault}.")
                print(f"{paper}: {len(dances_of)} cards of {kind_count} pieces a dance, in {len(columns)} columns")


if __name__ == "__main__":
    main()

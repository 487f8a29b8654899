#!/usr/bin/env python3
"""Prints the rack lists to PDF in Chromium, and reads back each column of each page."""
import base64, collections, functools, http.server, json, os, random, re, shutil, subprocess, sys, tempfile, threading, zlib

PAPERS = {"A4": (8.27, 11.69), "Letter": (8.5, 11)}
NAMES = "Ana Bea Cata Dora Eva Flor Gabi Hilda Irma Juana Karla Luz Mar Nora Olga Paz".split()
KINDS = ["blouse", "skirt", "rebozo", "hat", "shirt", "dress", "trousers", "jacket", "apron", "sash", "sarape", "headpiece"]


def company(dances_of, kind_count):
    """Each dancer is in the first so many dances. Each piece is pinned, and its tag names its dancer and dance."""
    ids, kinds = iter(range(2, 100_000)), KINDS[:kind_count]
    dancers, pieces, pins = [], [], []
    dances = [{"id": next(ids), "title": f"Dance {number}", "length": 180, "cast": []}
              for number in range(max(dances_of.values()))]
    for name, count in dances_of.items():
        dancer = next(ids)
        dancers.append((dancer, {"name": name}))
        for number, dance in enumerate(dances[:count]):
            dance["cast"].append([dancer, 1])
            for kind in kinds:
                piece = next(ids)
                pieces.append((piece, {"tag": f"{name[0]}{number}-{piece}", "kind": kind, "costumes": [1]}))
                pins.append([{"dance": dance["id"], "dancer": dancer, "costume": 1, "kind": kind}, piece])
    return {"dancers": dancers, "costumes": [(1, {"name": "Jalisco", "kinds": kinds})], "pieces": pieces,
            "shows": [(next(ids), {"name": "Gala", "dances": dances, "pins": pins})], "last_id": next(ids)}


def drawn(seed):
    rng = random.Random(seed)
    return {name: rng.randint(1, 20) for name in NAMES[:rng.randint(1, 5)]}, rng.randint(1, len(KINDS))


# The owner's two cases, one whose rail alone is taller than a page, and cards that break anywhere.
COMPANIES = [({"Ana": 14, "Bea": 2}, 4), (dict.fromkeys(NAMES, 15), 4), ({"Ana": 30}, 12), *map(drawn, range(8))]

RESTORE = """async text => {
  const showing = async selector => {
    while (!document.querySelector(selector)) await new Promise(go => setTimeout(go, 5));
    return document.querySelector(selector);
  };
  (await showing("[aria-label=Backups]")).click();
  const field = await showing("input[type=file]"), chosen = new DataTransfer();
  chosen.items.add(new File([text], "company.json"));
  field.files = chosen.files;
  field.dispatchEvent(new Event("change", {bubbles: true}));
  await showing("[aria-label='Dance 0']");
  document.querySelectorAll("[role=tab]")[3].click();
  await showing(".rack");
}"""


class Browser:
    """Chromium, which reads commands from file 3 and answers on file 4."""

    def __init__(self, chromium, profile):
        self.process = subprocess.Popen(
            ["sh", "-c", 'exec "$@" 3<&0 4>&1 >&2', "sh", chromium, "--headless", "--no-sandbox",
             "--disable-background-networking", "--remote-debugging-pipe", f"--user-data-dir={profile}"],
            stdin=subprocess.PIPE, stdout=subprocess.PIPE, stderr=subprocess.DEVNULL)
        self.unread, self.session = b"", {}

    def next_message(self):
        while b"\0" not in self.unread:
            self.unread += self.process.stdout.read1() or sys.exit("Chromium has stopped.")
        message, _, self.unread = self.unread.partition(b"\0")
        return json.loads(message)

    def call(self, method, **params):
        self.process.stdin.write(json.dumps({"id": 1, "method": method, "params": params} | self.session).encode() + b"\0")
        self.process.stdin.flush()
        while "id" not in (message := self.next_message()):
            pass
        return message["result"] if "result" in message else sys.exit(f"{method} failed: {message}")

    def open_racks(self, address, register):
        self.session = {}
        target = self.call("Target.createTarget", url="about:blank", **self.call("Target.createBrowserContext"))
        self.session = self.call("Target.attachToTarget", flatten=True, **target)
        self.call("Page.navigate", url=address)
        self.call("Runtime.evaluate", expression=f"({RESTORE})({json.dumps(json.dumps(register))})", awaitPromise=True)

    def print(self, width, height):
        return base64.b64decode(self.call("Page.printToPDF", paperWidth=width, paperHeight=height)["data"])


def columns_in(pdf, width):
    """The lines of each column of each page, from the top. This reads just what Chromium writes."""
    objects = {int(number): body for number, body in re.findall(rb"(\d+) 0 obj\n(.*?)\nendobj", pdf, re.S)}

    def stream(owner, key):
        head, _, data = objects[int(re.search(key + rb" (\d+) 0 R", owner)[1])].partition(b"stream\n")
        return (zlib.decompressobj().decompress(data) if b"/FlateDecode" in head else data).decode("latin-1")

    def letters_of(font):
        text = stream(objects[font], b"/ToUnicode").partition("endcodespacerange")[2]
        return {glyph: chr(int(letter[:4], 16) + glyph - int(first, 16))
                for first, last, letter in re.findall(r"^<(\w+)> (?:<(\w+)> )?<(\w+)>$", text, re.M)
                for glyph in range(int(first, 16), int(last or first, 16) + 1)}

    for page in (body for body in objects.values() if re.search(rb"/Type /Page\b", body)):
        fonts = {name.decode(): letters_of(int(font)) for name, font in re.findall(rb"/(F\d+) (\d+) 0 R", page)}
        origins, lines = [(1, 1, 0, 0)], collections.defaultdict(str)
        for line in filter(None, stream(page, b"/Contents").splitlines()):
            *operands, operator = line.split()
            x_scale, y_scale, left, top = origins[-1]
            if operator == "q":
                origins.append(origins[-1])
            elif operator == "Q":
                origins.pop()
            elif operator in ("cm", "Tm"):
                across, _, _, down, x, y = map(float, operands)
                x, y = left + x * x_scale, top + y * y_scale
                if operator == "cm":
                    origins[-1] = (x_scale * across, y_scale * down, x, y)
                else:
                    place = (x > width * 72 / 2, round(-y))
            elif operator == "Tf":
                letters = fonts[operands[0][1:]]
            elif operator == "Tj":
                lines[place] += "".join(letters[int(glyph, 16)] for glyph in re.findall("....", operands[-1][1:-1]))
        for side in (False, True):
            yield [text for place, text in sorted(lines.items()) if place[0] == side]


def faults_in(columns, dances_of, kind_count):
    """Each tag has to be below its own dancer's name, and each dance's pieces below that dance's title."""
    counts = collections.Counter()
    for number, lines in enumerate(columns, 1):
        name = dance = None
        for line in lines:
            if line in dances_of:
                name, dance = line, None
            elif title := re.search(r"Dance (\d+)$", line):
                dance = title[1]
            for initial, worn_in in re.findall(r"([A-Z])(\d+)-", line):
                if not name or name[0] != initial:
                    yield f"column {number} doesn't say whose card has {line}"
                elif "White" in line and dance != worn_in:
                    yield f"column {number} has {line} apart from its dance"
                counts[initial] += "White" in line
    if counts != {name[0]: count * kind_count for name, count in dances_of.items()}:
        yield f"the pieces that were printed came to {dict(counts)}"


class Handler(http.server.SimpleHTTPRequestHandler):
    def log_message(self, *args):
        pass


def main():
    chromium = os.environ.get("CHROME_PATH") or shutil.which("chromium")
    if not chromium:
        with open(os.environ["SKIP_FILE"], "w") as reason:
            return reason.write("Chromium wasn't found.")

    server = http.server.ThreadingHTTPServer(("127.0.0.1", 0), functools.partial(Handler, directory=os.environ["SITE"]))
    threading.Thread(target=server.serve_forever, daemon=True).start()
    with tempfile.TemporaryDirectory(ignore_cleanup_errors=True) as profile:
        browser = Browser(chromium, profile)
        try:
            for dances_of, kind_count in COMPANIES:
                browser.open_racks(f"http://127.0.0.1:{server.server_port}/", company(dances_of, kind_count))
                for paper, (width, height) in PAPERS.items():
                    columns = list(columns_in(browser.print(width, height), width))
                    for fault in faults_in(columns, dances_of, kind_count):
                        sys.exit(f"On {paper}, for {dances_of} in {kind_count} pieces, {fault}.")
                    print(f"{paper}: {len(dances_of)} cards of {kind_count} pieces a dance, in {len(columns)} columns")
        finally:
            browser.process.communicate()  # Chromium ends once its commands do.


if __name__ == "__main__":
    main()

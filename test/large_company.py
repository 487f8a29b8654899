#!/usr/bin/env python3
"""Restores very large companies into the built page, in Chromium, and times each screen."""
import http.server, json, os, queue, random, shutil, signal, statistics, subprocess, sys, tempfile, threading

# This is only meant to catch a hang. The times are printed for a person to judge.
MOST_SECONDS = 20

SIZES = {"height": (152, 185), "chest": (80, 108), "waist": (60, 92), "head": (53, 60)}
KINDS = {"blouse": ["chest"], "skirt": ["waist", "height"], "rebozo": [], "hat": ["head"]}


def company():
    """48 dancers and 768 pieces, for 20 dances of 16. The wardrobe is too small, which is slowest."""
    rng = random.Random(7)
    ids = iter(range(1, 10_000))

    def size(measure, build):
        low, high = SIZES[measure]
        return round(low + (high - low) * build + rng.uniform(-2, 2))

    def span(measure, build):
        middle, half = size(measure, build), 1 if measure == "head" else 5
        return {"low": middle - half, "high": middle + half}

    costumes, pieces = {}, {}
    for region in range(12):
        costume = next(ids)
        is_uniform = region % 3 == 0
        costumes[costume] = {"name": f"Region {region}", "kinds": list(KINDS),
                             "matched": ["blouse", "skirt"], "is_uniform": is_uniform}
        for outfit in range(16):
            build = rng.random()
            for kind, measures in KINDS.items():
                id = next(ids)
                pieces[id] = {"tag": f"P-{id}", "kind": kind, "costumes": [costume], "allowance": 4,
                              "set": f"{region}/{outfit % 2 if is_uniform else outfit}",
                              "ranges": [[it, span(it, build)] for it in measures]}

    dancers = {}
    for number in range(48):
        build = rng.random()
        dancers[next(ids)] = {"name": f"Dancer {number}", "wore": rng.sample(list(pieces), 30),
                              "body": [[it, size(it, build)] for it in SIZES]}

    dances = [{"id": next(ids), "title": f"Dance {number}", "length": 200, "pause": 30,
               "cast": [[it, list(costumes)[number * 12 // 20]] for it in rng.sample(list(dancers), 16)]}
              for number in range(20)]
    shows = {next(ids): {"name": "Large", "dances": dances}}
    tables = {"dancers": dancers, "costumes": costumes, "pieces": pieces, "shows": shows}
    return {name: list(table.items()) for name, table in tables.items()} | {"last_id": next(ids)}


def one_costume():
    """The same dancers, who all share 32 outfits of one costume. Alterations take minutes here."""
    register = company()
    costume, details = register["costumes"][1]
    register["costumes"] = [(costume, details)]
    register["pieces"] = [(id, piece | {"costumes": [costume], "set": f"Outfit {at // len(KINDS)}"})
                          for at, (id, piece) in enumerate(register["pieces"][:32 * len(KINDS)])]
    kept = dict(register["pieces"])
    for _, dancer in register["dancers"]:
        dancer["wore"] = [id for id in dancer["wore"] if id in kept]
    for dance in register["shows"][0][1]["dances"]:
        dance["cast"] = [[dancer, costume] for dancer, _ in dance["cast"]]
    return register


def pinned_elsewhere():
    """The first company, whose dancers are pinned to pieces that fit them in three more shows."""
    register, rng = company(), random.Random(7)
    bodies = {id: dict(dancer["body"]) for id, dancer in register["dancers"]}
    dances = register["shows"][0][1]["dances"]

    def fitting(dancer, costume, kind):
        return [id for id, piece in register["pieces"]
                if piece["kind"] == kind and costume in piece["costumes"]
                and all(span["low"] <= bodies[dancer][it] <= span["high"] for it, span in piece["ranges"])]

    for number in range(3):
        pins = [[{"dance": dance["id"], "dancer": dancer, "costume": costume, "kind": kind}, rng.choice(ids)]
                for dance in dances for dancer, costume in dance["cast"] for kind in KINDS
                if (ids := fitting(dancer, costume, kind))]
        register["last_id"] += 1
        register["shows"].insert(0, (register["last_id"], {"name": f"Tour {number}", "dances": dances, "pins": pins}))
    return register


def short_lines():
    """The same dancers in 30 dances. In each line, all but one have an outfit that they've worn."""
    register, rng = company(), random.Random(7)
    ids = iter(range(register["last_id"] + 1, 10_000))
    register["pieces"], dances = [], []
    for _, dancer in register["dancers"]:
        dancer["wore"] = []
    for costume, details in register["costumes"][:10]:
        line = rng.sample(register["dancers"], 16)
        for number, (_, dancer) in enumerate(line[1:]):
            body = dict(dancer["body"])
            for kind, measures in KINDS.items():
                id = next(ids)
                ranges = [[it, {"low": body[it] - rng.randrange(7), "high": body[it] + rng.randrange(7)}]
                          for it in measures]
                register["pieces"].append((id, {"tag": f"P-{id}", "kind": kind, "costumes": [costume], "ranges": ranges,
                                                "set": f"{costume}/{0 if details['is_uniform'] else number}"}))
                dancer["wore"].append(id)
        for _ in range(3):
            dances.append({"id": next(ids), "title": f"Dance {len(dances)}", "length": 200, "pause": 15,
                           "cast": [[id, costume] for id, _ in rng.sample(line, 16)]})
    register["shows"][0][1]["dances"] = dances
    return register | {"last_id": next(ids)}


def soloist():
    """30 dances with about 670 gaps, and one dancer who's in them all, for the most to cover."""
    register, rng = company(), random.Random(7)
    (first, _), *rest = register["dancers"]
    register["shows"][0][1]["dances"] = [
        {"id": register["last_id"] + 1 + number, "title": f"Dance {number}", "length": 200, "pause": 30,
         "cast": [[id, register["costumes"][number * 12 // 30][0]] for id in [first] + rng.sample(list(dict(rest)), 15)]}
        for number in range(30)]
    return register | {"last_id": register["last_id"] + 30}


def twins():
    """The soloist is joined by a dancer of her size, in one costume throughout, for the most to swap."""
    register = soloist()
    (first, one), (second, other), *_ = register["dancers"]
    other["body"], costume = one["body"], register["costumes"][1][0]
    for dance in register["shows"][0][1]["dances"]:
        rest = [it for it in dance["cast"] if it[0] not in (first, second)]
        dance["cast"] = [[first, costume], [second, costume]] + rest[:14]
    return register


def recorded():
    """The soloist's company after three recorded shows, whose pieces are all over the wardrobe."""
    register = soloist()
    for _, dancer in register["dancers"]:
        dancer["recorded"] = [dancer["wore"][show::4] for show in range(3)]
    return register


def busiest(register):
    """The dancer who's in the most dances of the open show."""
    return statistics.mode(id for dance in register["shows"][-1][1]["dances"] for id, _ in dance["cast"])


COMPANIES = {it.__name__: it for it in [company, one_costume, pinned_elsewhere, short_lines, soloist, twins, recorded]}

DRIVER = """<!doctype html><iframe src="/" width="1280" height="900"></iframe><script type="module">
const page = () => frames[0].document, company = location.hash.slice(1), times = {};
const until = async find => { while (!find()) await new Promise(go => setTimeout(go, 5)); return find() };
const showing = selector => until(() => page().querySelector(selector));
const timed = async (name, act, selector) => {
  const start = performance.now();
  act();
  await showing(selector);
  times[name] = (performance.now() - start) / 1000;
};
const tab = at => () => page().querySelectorAll("[role=tab]")[at].click();

(await showing("[aria-label=Backups]")).click();
const field = await showing("input[type=file]"), chosen = new DataTransfer();
chosen.items.add(new File([await (await fetch(`/${company}.json`)).text()], "company.json"));
field.files = chosen.files;
await timed("restore and plan", () => field.dispatchEvent(new Event("change", {bubbles: true})), "[aria-label='Dance 19']");
// The short lines have nothing to hand over or to sew.
await timed("handovers", tab(1), company == "short_lines" ? "p.empty" : ".timeline");
await timed("gaps", tab(2), ".gaps li");
// In the slowest shows, the keeper goes on to the next tab without waiting for the tickets.
if (!["one_costume", "soloist", "twins", "recorded"].includes(company)) await timed("alterations", () => {}, company == "short_lines" ? "p.empty:not([role])" : ".ticket");
else await timed("a second's wait", () => setTimeout(() => page().body.id = "awake", 1000), "#awake");
await timed("rack lists", tab(3), ".rack");
const summary = page().querySelector("hgroup p").textContent;

// The pause keeps a press from being taken for the second half of a double one.
const press = async (name, text, selector) => {
  await new Promise(go => setTimeout(go, 600));
  const button = await until(() => [...page().querySelectorAll("button, [role=menuitem]")].find(it => it.textContent.trim() == text));
  await timed(name, () => button.click(), selector);
};
let beat, stall = 0, pulse;
const watchForStalls = () => {
  beat = performance.now();
  pulse = setInterval(() => { stall = Math.max(stall, performance.now() - beat); beat = performance.now() }, 5);
};
if (company == "recorded") {
  await press("menu", "This show", "[role=menuitem]");
  await press("record as worn", "Record as worn", ".toast");
  if (!page().querySelector(".toast").textContent.includes("Recorded")) throw "it wasn't recorded";
}
if (company == "twins") {
  await timed("program", tab(0), ".cast");
  await press("menu", "Swap with…", "[role=menuitem]");
  watchForStalls();
  await press("swap's preview", "Dancer 1", ".preview [aria-label=Dances] li:nth-child(30)");
} else {
  await press("menu", "This show", "[role=menuitem]");
  await press("someone is out", "Someone is out", "dialog select");
  watchForStalls();
  const who = page().querySelector("dialog select");
  who.value = await (await fetch(`/${company}.busiest`)).text();
  await timed("stand-ins", () => who.dispatchEvent(new Event("change", {bubbles: true})), ".stand-in");
  page().querySelector(".stand-in .ghost").click();
  await timed("stand-ins, with every dance given", () => page().querySelector(".parts > :last-child .part").click(), ".parts > :last-child .stand-in");
  await press("preview", "Preview", ".preview");
}
clearInterval(pulse);
times["longest stall while choosing"] = stall / 1000;
await press("confirm", "Confirm", ".moves");
fetch("/done", {method: "POST", body: JSON.stringify([summary, times])});
</script>"""

results = queue.Queue()


class Handler(http.server.SimpleHTTPRequestHandler):
    def __init__(self, *args):
        super().__init__(*args, directory=os.environ["SITE"])

    def do_GET(self):
        name, _, part = self.path[1:].partition(".")
        if name in COMPANIES:
            register = COMPANIES[name]()
            made = json.dumps(busiest(register) if part == "busiest" else register)
        else:
            made = {"/driver": DRIVER}.get(self.path)
        if made is None:
            return super().do_GET()
        self.send_response(200)
        self.send_header("Content-Type", "text/html; charset=utf-8")
        self.end_headers()
        self.wfile.write(made.encode())

    def do_POST(self):
        results.put(json.loads(self.rfile.read(int(self.headers["Content-Length"]))))

    def log_message(self, *args):
        pass


def main(names):
    chromium = os.environ.get("CHROME_PATH") or shutil.which("chromium")
    if not chromium:
        with open(os.environ["SKIP_FILE"], "w") as reason:
            return reason.write("Chromium wasn't found.")

    server = http.server.ThreadingHTTPServer(("127.0.0.1", 0), Handler)
    threading.Thread(target=server.serve_forever, daemon=True).start()
    for name in names:
        time_screens(chromium, server, name)


def time_screens(chromium, server, company_name):
    with tempfile.TemporaryDirectory(ignore_cleanup_errors=True) as profile:
        browser = subprocess.Popen(
            [chromium, "--headless", "--no-sandbox", "--disable-background-networking",
             "--remote-debugging-port=0", f"--user-data-dir={profile}",
             f"http://127.0.0.1:{server.server_port}/driver#{company_name}"],
            stderr=subprocess.DEVNULL, start_new_session=True)
        try:
            summary, times = results.get(timeout=MOST_SECONDS * 5)
        finally:
            os.killpg(browser.pid, signal.SIGKILL)
            browser.wait()

    print(f"{company_name}: {summary}")
    for name, seconds in times.items():
        print(f"{name}: {seconds:.2f} s")
    # A short line lacks one outfit of four pieces, so its dances have 120 gaps in all.
    assigned = {"short_lines": "1800 of 1,920 pieces", "soloist": "of 1,920 pieces",
                "twins": "of 1,920 pieces", "recorded": "of 1,920 pieces"}.get(company_name, "of 1,280 pieces")
    if assigned not in summary or max(times.values()) > MOST_SECONDS:
        sys.exit("The large company wasn't planned in time.")


if __name__ == "__main__":
    main(name for name in COMPANIES if name not in ("twins", "recorded"))

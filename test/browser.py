"""Serves the built page and drives it in Chromium, for the scripts beside this file."""
import base64, contextlib, http.server, json, os, select, shutil, signal, subprocess, sys, tempfile, threading, time

# This is only meant to catch a hang.
MOST_SECONDS_OPEN = 100

HELPERS = """
window.until = async find => { while (!find()) await new Promise(go => setTimeout(go, 5)); return find() };
window.showing = selector => until(() => document.querySelector(selector));
window.button = text => until(() => [...document.querySelectorAll("button, [role=menuitem]")]
  .find(it => it.textContent.trim() == text || it.ariaLabel == text));
window.change = field => field.dispatchEvent(new Event("change", {bubbles: true}));
window.timed = async (act, selector) => {
  const start = performance.now();
  act();
  await showing(selector);
  return (performance.now() - start) / 1000;
};"""


class Page:
    """A tab in Chromium. Each step waits for a match of the selector `then`, and returns the seconds that took."""

    def __init__(self, process, address):
        self.process, self.unread, self.session = process, b"", {}
        self.deadline = time.monotonic() + MOST_SECONDS_OPEN
        self.session = self.call("Target.attachToTarget", flatten=True, **self.call("Target.createTarget", url="about:blank"))
        self.call("Emulation.setDeviceMetricsOverride", width=1280, height=900, deviceScaleFactor=1, mobile=False)
        self.call("Page.navigate", url=address)
        self.run(HELPERS)

    def next_message(self):
        while b"\0" not in self.unread:
            if not select.select([self.process.stdout], [], [], max(0, self.deadline - time.monotonic()))[0]:
                sys.exit("The page didn't answer in time.")
            self.unread += self.process.stdout.read1() or sys.exit("Chromium has stopped.")
        message, _, self.unread = self.unread.partition(b"\0")
        return json.loads(message)

    def call(self, method, **params):
        self.process.stdin.write(json.dumps({"id": 1, "method": method, "params": params} | self.session).encode() + b"\0")
        self.process.stdin.flush()
        while "id" not in (message := self.next_message()):
            pass
        return message["result"] if "result" in message else sys.exit(f"{method} failed: {message}")

    def run(self, script, **values):
        """Runs the body of an async function in the page, with these values as its parameters."""
        answer = self.call("Runtime.evaluate", awaitPromise=True, returnByValue=True,
                           expression=f"(async ({{{', '.join(values)}}}) => {{ {script} }})({json.dumps(values)})")
        if "exceptionDetails" in answer:
            sys.exit(f"A script failed in the page: {answer['exceptionDetails']}")
        return answer["result"].get("value")

    def restore(self, register, then):
        return self.run("""
            (await showing("[aria-label=Backups]")).click();
            const field = await showing("input[type=file]"), chosen = new DataTransfer();
            chosen.items.add(new File([text], "company.json"));
            field.files = chosen.files;
            return timed(() => change(field), then)""", text=json.dumps(register), then=then)

    def wait_for(self, selector):
        return self.run("return timed(() => {}, selector)", selector=selector)

    def open_tab(self, name, then):
        return self.run("""
            const tab = [...document.querySelectorAll("[role=tab]")].find(it => it.textContent.trim().startsWith(name));
            return timed(() => tab.click(), then)""", name=name, then=then)

    def press(self, label, then):
        # The pause keeps a press from being taken for the second half of a double one.
        time.sleep(0.6)
        return self.run("const it = await button(label); return timed(() => it.click(), then)", label=label, then=then)

    def select(self, selector, value, then):
        return self.run("const it = await showing(selector); it.value = value; return timed(() => change(it), then)",
                        selector=selector, value=value, then=then)

    def texts(self, selector):
        return self.run("return [...document.querySelectorAll(selector)].map(it => it.textContent.trim())", selector=selector)

    def print(self, width, height):
        return base64.b64decode(self.call("Page.printToPDF", paperWidth=width, paperHeight=height)["data"])


def find_chromium():
    """Without Chromium, this ends the script as skipped."""
    if chromium := os.environ.get("CHROME_PATH") or shutil.which("chromium"):
        return chromium
    with open(os.environ["SKIP_FILE"], "w") as reason:
        reason.write("Chromium wasn't found.")
    sys.exit()


@contextlib.contextmanager
def serve_site(has_worker):
    class Handler(http.server.SimpleHTTPRequestHandler):
        def __init__(self, *args):
            super().__init__(*args, directory=os.environ["SITE"])

        def do_GET(self):
            if self.headers["Sec-Fetch-Dest"] == "worker" and not has_worker:
                return self.send_error(503)
            super().do_GET()

        def log_message(self, *args):
            pass

    with http.server.ThreadingHTTPServer(("127.0.0.1", 0), Handler) as server:
        threading.Thread(target=server.serve_forever, args=[0.05], daemon=True).start()
        try:
            yield f"http://127.0.0.1:{server.server_port}/"
        finally:
            server.shutdown()


@contextlib.contextmanager
def open_page(has_worker=True):
    """A first visit, in a browser of its own. Without a worker, all but the worker's script is served."""
    chromium = find_chromium()
    with serve_site(has_worker) as address, tempfile.TemporaryDirectory(ignore_cleanup_errors=True) as profile:
        # Chromium reads commands from file 3, and answers on file 4.
        process = subprocess.Popen(
            ["sh", "-c", 'exec "$@" 3<&0 4>&1 >&2', "sh", chromium, "--headless", "--no-sandbox",
             "--disable-background-networking", "--remote-debugging-pipe", f"--user-data-dir={profile}"],
            stdin=subprocess.PIPE, stdout=subprocess.PIPE, stderr=subprocess.DEVNULL, start_new_session=True)
        try:
            yield Page(process, address)
        finally:
            os.killpg(process.pid, signal.SIGKILL)
            process.wait()

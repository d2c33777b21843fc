"""Serves the built site on the loopback address, and drives Chromium through its debugging pipe."""
import base64
import contextlib
import functools
import http.server
import json
import os
import pathlib
import shutil
import subprocess
import tempfile
import threading
import time

PLUCKS = pathlib.Path(__file__).with_name("plucks.js").read_text()


def find_program():
    names = [os.environ.get("CHROME"), os.environ.get("CHROME_PATH")]
    names += ["chrome-headless-shell", "chromium", "chromium-browser", "google-chrome"]
    for name in filter(None, names):
        if path := shutil.which(name):
            return path
    raise SystemExit("This test needs Chromium, on PATH or in CHROME_PATH.")


class QuietHandler(http.server.SimpleHTTPRequestHandler):
    def log_message(self, *_):
        pass


class Browser:
    def __init__(self, process, address):
        self.process, self.address, self.calls = process, address, 0

    def call(self, method, session=None, **params):
        self.calls += 1
        request = {"id": self.calls, "method": method, "params": params}
        if session:
            request["sessionId"] = session
        self.process.stdin.write(json.dumps(request).encode() + b"\0")
        self.process.stdin.flush()
        while (reply := self.read()).get("id") != self.calls:
            pass
        if "error" in reply or "exceptionDetails" in reply["result"]:
            raise RuntimeError(f"{method}: {reply}")
        return reply["result"]

    def read(self):
        message = bytearray()
        while (byte := self.process.stdout.read(1)) != b"\0":
            if not byte:
                raise RuntimeError("Chromium has stopped.")
            message += byte
        return json.loads(message)


class Tab:
    """A tab that's open at a song, with storage of its own. `script` runs before the page's."""

    def __init__(self, browser, text, script="", **rhythm):
        self.browser = browser
        self.profile = browser.call("Target.createBrowserContext")
        self.session = browser.call("Target.attachToTarget", flatten=True, **self.open_blank())["sessionId"]
        song = base64.b64encode(json.dumps({"line": text, "rhythm": rhythm}).encode()).decode()
        self.call("Page.enable")
        self.call("Page.addScriptToEvaluateOnNewDocument", source=PLUCKS + script)
        self.call("Page.navigate", url=f"{browser.address}#{song}")
        self.until(f"document.querySelector('#chords')?.value === {json.dumps(text)}")
        self.run("document.querySelector('#guitar').focus()")

    def open_blank(self):
        return self.browser.call("Target.createTarget", url="about:blank", **self.profile)

    def call(self, method, **params):
        return self.browser.call(method, self.session, **params)

    def run(self, code):
        reply = self.call("Runtime.evaluate", expression=code, awaitPromise=True, returnByValue=True, userGesture=True)
        return reply["result"].get("value")

    def until(self, condition):
        while not self.run(condition):
            time.sleep(0.02)

    def press(self, key, code=None):
        for kind in ["keyDown", "keyUp"]:
            self.call("Input.dispatchKeyEvent", type=kind, key=key, code=code or key)

    def click(self, label, then=""):
        """Clicks a button, and gives the value of the code `then`, which runs in the same turn."""
        is_it = f"button => (button.ariaLabel ?? button.textContent) === {json.dumps(label)}"
        return self.run(f"[...document.querySelectorAll('button')].find({is_it}).click(); {then}")

    def hide(self):
        """Opens another tab in front of this one."""
        self.open_blank()
        self.until("document.hidden")

    def plucks(self):
        """Those that weren't dropped, each with its `time` by the sound's clock, and its `chord`."""
        return self.run("heardPlucks()")

    def strokes(self):
        """The first pluck of each stroke."""
        plucks = self.plucks()
        return plucks[:1] + [pluck for last, pluck in zip(plucks, plucks[1:]) if pluck["time"] - last["time"] > 0.1]

    def close(self):
        self.browser.call("Target.disposeBrowserContext", **self.profile)


@contextlib.contextmanager
def browse(site, most_seconds=240):
    handler = functools.partial(QuietHandler, directory=site)
    server = http.server.ThreadingHTTPServer(("127.0.0.1", 0), handler)
    threading.Thread(target=server.serve_forever, daemon=True).start()

    with server, tempfile.TemporaryDirectory(ignore_cleanup_errors=True) as profile:
        command = [find_program(), "--headless", "--remote-debugging-pipe", "--window-size=1280,1000"]
        command += ["--disable-background-networking", f"--user-data-dir={profile}"]
        if os.geteuid() == 0:
            command.append("--no-sandbox")  # Root can't have one, as in Stet's own page tests.

        # Chromium's pipe is on descriptors 3 and 4.
        shell = ["sh", "-c", 'exec "$@" 3<&0 4>&1 </dev/null >/dev/null 2>&1', "sh"]
        process = subprocess.Popen(shell + command, stdin=subprocess.PIPE, stdout=subprocess.PIPE)
        deadline = threading.Timer(most_seconds, process.kill)
        deadline.start()
        try:
            yield Browser(process, f"http://127.0.0.1:{server.server_port}/")
        finally:
            process.terminate()
            process.communicate()
            deadline.cancel()
            server.shutdown()

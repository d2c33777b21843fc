"""Serves the built site on the loopback address, and drives Chromium through its debugging pipe."""
import contextlib
import functools
import http.server
import json
import os
import shutil
import subprocess
import tempfile
import threading


def find_program():
    names = [os.environ.get("CHROME"), os.environ.get("CHROME_PATH")]
    names += ["chrome-headless-shell", "chromium", "chromium-browser", "google-chrome"]
    for name in filter(None, names):
        if path := shutil.which(name):
            return path
    raise SystemExit("This test needs Chromium, on PATH or in CHROME_PATH.")


class QuietHandler(http.server.SimpleHTTPRequestHandler):
    def log_message(self, *_):
        pass


class Browser:
    def __init__(self, process, address):
        self.process, self.address, self.calls = process, address, 0

    def call(self, method, session=None, **params):
        self.calls += 1
        request = {"id": self.calls, "method": method, "params": params}
        if session:
            request["sessionId"] = session
        self.process.stdin.write(json.dumps(request).encode() + b"\0")
        self.process.stdin.flush()
        while (reply := self.read()).get("id") != self.calls:
            pass
        if "error" in reply or "exceptionDetails" in reply["result"]:
            raise RuntimeError(f"{method}: {reply}")
        return reply["result"]

    def read(self):
        message = bytearray()
        while (byte := self.process.stdout.read(1)) != b"\0":
            if not byte:
                raise RuntimeError("Chromium has stopped.")
            message += byte
        return json.loads(message)


@contextlib.contextmanager
def browse(site, most_seconds=240):
    handler = functools.partial(QuietHandler, directory=site)
    server = http.server.ThreadingHTTPServer(("127.0.0.1", 0), handler)
    threading.Thread(target=server.serve_forever, daemon=True).start()

    with server, tempfile.TemporaryDirectory(ignore_cleanup_errors=True) as profile:
        command = [find_program(), "--headless", "--remote-debugging-pipe", "--window-size=1280,1000"]
        command += ["--disable-background-networking", f"--user-data-dir={profile}"]
        if os.geteuid() == 0:
            command.append("--no-sandbox")  # Root can't have one, as in Stet's own page tests.

        # Chromium's pipe is on descriptors 3 and 4.
        shell = ["sh", "-c", 'exec "$@" 3<&0 4>&1 </dev/null >/dev/null 2>&1', "sh"]
        process = subprocess.Popen(shell + command, stdin=subprocess.PIPE, stdout=subprocess.PIPE)
        deadline = threading.Timer(most_seconds, process.kill)
        deadline.start()
        try:
            yield Browser(process, f"http://127.0.0.1:{server.server_port}/")
        finally:
            process.terminate()
            process.communicate()
            deadline.cancel()
            server.shutdown()

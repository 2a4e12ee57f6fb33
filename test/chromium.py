"""Opens the built site in Chromium, for the scripts beside this file."""
import contextlib
import functools
import http.server
import json
import os
import pathlib
import shutil
import subprocess
import sys
import tempfile
import threading

# A saved course is on the trailer after its last score.
SCORE = {
    "ending": {"fault": {"broken": "strap"}, "verdict": "gave_up"}, "checks": 0, "useful_checks": 0,
}
SLOTS = {"basic": "course", "advanced": "advanced-course"}
IN_PAGE = pathlib.Path(__file__).with_name("in_page.js").read_text()


class Browser:
    """One tab of Chromium, which is driven by the DevTools protocol over pipes 3 and 4."""

    def __init__(self, profile, address):
        named = os.environ.get("CHROME") or os.environ.get("CHROME_PATH")
        found = map(shutil.which, ["chromium", "chromium-browser", "google-chrome"])
        program = named or next(filter(None, found), None) or sys.exit("Chromium wasn't found.")
        flags = ["--headless", "--remote-debugging-pipe", f"--user-data-dir={profile}"]
        flags += ["--disable-background-networking", "--disable-gpu"]
        if os.environ.get("STET_NO_BROWSER_SANDBOX") == "1":
            flags.append("--no-sandbox")  # That's as for the Chromium that stet starts.
        self.process = subprocess.Popen(
            ["sh", "-c", 'exec "$@" 3<&0 4>&1 >/dev/null 2>&1', "sh", program, *flags],
            stdin=subprocess.PIPE,
            stdout=subprocess.PIPE,
        )
        self.address = address
        self.unread, self.events, self.session = b"", [], {}
        target = self.call("Target.createTarget", url="about:blank")
        self.session = self.call("Target.attachToTarget", flatten=True, **target)
        self.call("Page.enable")
        self.call("Page.addScriptToEvaluateOnNewDocument", source=IN_PAGE)

    def receive(self):
        while b"\0" not in self.unread:
            self.unread += self.process.stdout.read1() or sys.exit("Chromium has stopped.")
        text, self.unread = self.unread.split(b"\0", 1)
        message = json.loads(text)
        self.events.append(message.get("method"))
        return message

    def call(self, method, **params):
        request = {"id": 1, "method": method, "params": params, **self.session}
        self.process.stdin.write(json.dumps(request).encode() + b"\0")
        self.process.stdin.flush()
        while "id" not in (reply := self.receive()):
            pass
        if "error" in reply or "exceptionDetails" in reply["result"]:
            sys.exit(f"{method} failed: {reply}")
        return reply["result"]

    def open_trailer(self, trailer, course="basic"):
        saved = {
            SLOTS[course]: {"level": course, "finished": [SCORE] * (trailer - 1), "moves": []},
            "chosen-course": {"level": course},
        }
        source = "".join(
            f"localStorage.setItem('{key}', {json.dumps(json.dumps(value))});"
            for key, value in saved.items()
        )
        script = self.call("Page.addScriptToEvaluateOnNewDocument", source=source)
        self.events.clear()
        self.call("Page.navigate", url=self.address)
        while "Page.loadEventFired" not in self.events:
            self.receive()
        self.call("Page.removeScriptToEvaluateOnNewDocument", **script)
        self.evaluate("tester.waitForDiagram()")

    def evaluate(self, code):
        reply = self.call("Runtime.evaluate", expression=code, awaitPromise=True, returnByValue=True)
        return reply["result"].get("value")

    def close(self):
        self.process.communicate()  # Chromium ends when its pipe is closed.


@contextlib.contextmanager
def open_browser(address):
    with tempfile.TemporaryDirectory(ignore_cleanup_errors=True) as profile:
        with contextlib.closing(Browser(profile, address)) as browser:
            yield browser


class QuietFiles(http.server.SimpleHTTPRequestHandler):
    def log_message(self, *_):
        pass


def serve_site():
    """Returns the site's address. The server ends with the script."""
    files = functools.partial(QuietFiles, directory=os.environ["SITE"])
    server = http.server.ThreadingHTTPServer(("127.0.0.1", 0), files)
    threading.Thread(target=server.serve_forever, daemon=True).start()
    return f"http://127.0.0.1:{server.server_port}/"

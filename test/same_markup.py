#!/usr/bin/env python3
"""Checks that until the answer, the built page's markup depends only on the readings.

It takes one tour of the page with each of the 50 faults, in Chromium. Whenever two trailers have
shown the same lamps, fuse and meter readings so far, their whole documents have to be the same,
apart from the trailer's number. A page test can only ask for the attributes that it knows of, so it
would miss a new class, style or tooltip that gave the fault away.
"""
import difflib
import functools
import http.server
import json
import os
import re
import shutil
import subprocess
import sys
import tempfile
import threading
from concurrent.futures import ThreadPoolExecutor

TRAILERS = range(1, 51)
BROWSER_COUNT = 3

# A saved course is on the trailer after its last score.
SCORE = {
    "ending": {"fault": {"broken": "strap"}, "verdict": "gave_up"}, "checks": 0, "useful_checks": 0,
}

# These are the controls to click, in order. One that isn't on the page is passed over.
HINTS = ["Hint", "Suggest a check"]
NAMING = [
    "Name the fault",
    "Break", "Choose Broken rear yellow wire",
    "Short", "Choose Shorted brown harness wire",
    "Corroded ground", "Choose Corroded hinge strap",
    "Keep testing",
]
TOUR = [
    "(the start)", "Field guide", "Close", *HINTS, *NAMING, "Hide the hint",
    "Tail switch", "Replace the blown fuse", "Switch feed",
    "Left lamp connector", "Trailer connector", "Ohms", "Read",
    *HINTS, "Do it for me", *HINTS, *NAMING,
]

# After any other click, the meter mustn't show anything new.
TAKES_A_READING = {"Switch feed", "Read", "Do it for me"}

# Otherwise a toast would go at a different step on each tour, and the widgets would get other ids.
NO_TIMERS_OR_CHANCE = """{
  const start = setTimeout;
  window.setTimeout = (run, delay, ...rest) => delay > 0 ? 0 : start(run, 0, ...rest);
  let draws = 0;
  crypto.getRandomValues = numbers => numbers.fill(++draws);
}"""

TAKE_TOUR = """async labels => {
  const all = selector => [...document.querySelectorAll(selector)];
  const nameOf = element => element.getAttribute("aria-label") ?? element.textContent;
  const settle = () => new Promise(done => setTimeout(done, 0));
  const stops = [];

  // Painting is much of the work, and nobody's watching.
  document.adoptedStyleSheets.push(await new CSSStyleSheet().replace("body { opacity: 0 }"));
  while (!document.querySelector("#diagram")) await settle();
  await new Promise(done => requestAnimationFrame(() => requestAnimationFrame(done)));
  for (const label of labels) {
    const control = all("button, [role=button]").find(element => nameOf(element) == label);
    control?.dispatchEvent(new PointerEvent("click", { bubbles: true }));
    await settle();
    stops.push({
      was_clicked: control != undefined,
      lamps: all(".bulb").map(nameOf).join(),
      is_fuse_blown: all(".fuse.blown").length > 0,
      display: document.querySelector(".digits")?.textContent,
      markup: document.documentElement.outerHTML.replace(/<style id="css">.*?<.style>/s, "")
        + `<focus ${all("*").indexOf(document.activeElement)}>`
        + `<fields ${all("select, input").map(field => field.value)}>`,
    });
  }
  return stops;
}"""


class Browser:
    """One tab of Chromium, which is driven by the DevTools protocol over pipes 3 and 4."""

    def __init__(self, profile):
        named = os.environ.get("CHROME") or os.environ.get("CHROME_PATH")
        found = map(shutil.which, ["chromium", "chromium-browser", "google-chrome"])
        program = named or next(filter(None, found), None) or sys.exit("Chromium wasn't found.")
        flags = ["--headless", "--remote-debugging-pipe", f"--user-data-dir={profile}"]
        flags += ["--disable-background-networking", "--disable-gpu"]
        if os.environ.get("STET_NO_BROWSER_SANDBOX") == "1":
            flags.append("--no-sandbox")  # That's as for the Chromium that stet starts.
        self.process = subprocess.Popen(
            ["sh", "-c", 'exec "$@" 3<&0 4>&1 >/dev/null 2>&1', "sh", program, *flags],
            stdin=subprocess.PIPE,
            stdout=subprocess.PIPE,
        )
        self.unread, self.events, self.session = b"", [], {}
        target = self.call("Target.createTarget", url="about:blank")
        self.session = self.call("Target.attachToTarget", flatten=True, **target)
        self.call("Page.enable")
        self.call("Page.addScriptToEvaluateOnNewDocument", source=NO_TIMERS_OR_CHANCE)

    def receive(self):
        while b"\0" not in self.unread:
            self.unread += self.process.stdout.read1() or sys.exit("Chromium has stopped.")
        text, self.unread = self.unread.split(b"\0", 1)
        message = json.loads(text)
        self.events.append(message.get("method"))
        return message

    def call(self, method, **params):
        request = {"id": 1, "method": method, "params": params, **self.session}
        self.process.stdin.write(json.dumps(request).encode() + b"\0")
        self.process.stdin.flush()
        while "id" not in (reply := self.receive()):
            pass
        if "error" in reply or "exceptionDetails" in reply["result"]:
            sys.exit(f"{method} failed: {reply}")
        return reply["result"]

    def take_tour(self, address, trailer):
        course = json.dumps({"finished": [SCORE] * (trailer - 1), "moves": []})
        source = f"localStorage.setItem('course', {json.dumps(course)})"
        script = self.call("Page.addScriptToEvaluateOnNewDocument", source=source)
        self.events.clear()
        self.call("Page.navigate", url=address)
        while "Page.loadEventFired" not in self.events:
            self.receive()
        self.call("Page.removeScriptToEvaluateOnNewDocument", **script)
        code = f"({TAKE_TOUR})({json.dumps(TOUR)})"
        reply = self.call("Runtime.evaluate", expression=code, awaitPromise=True, returnByValue=True)
        return reply["result"]["value"]

    def close(self):
        self.process.communicate()  # Chromium ends when its pipe is closed.


class QuietFiles(http.server.SimpleHTTPRequestHandler):
    def log_message(self, *_):
        pass


def differences(one, other):
    tags = [markup.replace("<", "\n<").splitlines() for markup in (one, other)]
    return "\n".join(list(difflib.unified_diff(*tags, n=1, lineterm=""))[2:30])


def take_tours(address, trailers):
    with tempfile.TemporaryDirectory(ignore_cleanup_errors=True) as profile:
        browser = Browser(profile)
        try:
            return [(trailer, browser.take_tour(address, trailer)) for trailer in trailers]
        finally:
            browser.close()


def compare(tours):
    first_with = {}
    compared = set()
    for trailer, stops in tours:
        known = ()
        for label, stop in zip(TOUR, stops):
            display = stop["display"] if label in TAKES_A_READING else None
            known += ((stop["lamps"], stop["is_fuse_blown"], display),)
            markup, count = re.subn(f"Trailer {trailer} ·", "Trailer ·", stop["markup"])
            if label == TOUR[0] and count != 1:
                sys.exit(f"The page isn't on trailer {trailer}.")

            twin, twins_markup = first_with.setdefault(known, (trailer, markup))
            if markup != twins_markup:
                sys.exit(
                    f"Trailers {twin} and {trailer} have given the same readings, "
                    f"but differ after {label}:\n{differences(twins_markup, markup)}"
                )
            if twin != trailer and stop["was_clicked"]:
                compared.add(len(known) - 1)

    # Without this, the test would go on passing once a control had been renamed.
    missed = [TOUR[step] for step in range(1, len(TOUR)) if step not in compared]
    if missed:
        sys.exit(f"No two trailers were compared after {missed}.")


def main():
    files = functools.partial(QuietFiles, directory=os.environ["SITE"])
    server = http.server.ThreadingHTTPServer(("127.0.0.1", 0), files)
    threading.Thread(target=server.serve_forever, daemon=True).start()
    address = f"http://127.0.0.1:{server.server_port}/"
    shares = [TRAILERS[first::BROWSER_COUNT] for first in range(BROWSER_COUNT)]
    with ThreadPoolExecutor() as pool:
        compare(sum(pool.map(functools.partial(take_tours, address), shares), []))


main()

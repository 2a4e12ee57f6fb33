"""Runs a script's cases side by side, and reports all of their mistakes at the end."""
import sys
from concurrent.futures import ThreadPoolExecutor

from chromium import open_browser, serve_site

mistakes = []


def note_mistake(text):
    mistakes.append(text)


def in_browsers(work, cases):
    """Returns `work(browser, case)` for each case. Each has a browser of its own."""
    address = serve_site()

    def run(case):
        with open_browser(address) as browser:
            return work(browser, case)

    with ThreadPoolExecutor() as pool:
        return list(pool.map(run, cases))


def check(work, cases):
    """Runs the cases, and fails the script if any of them has noted a mistake."""
    in_browsers(work, cases)
    if mistakes:
        sys.exit("\n".join([*mistakes, f"That's {len(mistakes)} mistakes."]))

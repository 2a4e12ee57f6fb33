#!/usr/bin/env python3
"""Checks that a click on the diagram goes to the control that's seen at that spot.

A control may have an invisible margin, but not over another one. This tries the whole diagram, and
then all round the red probe on each test point, with the connectors plugged in and unplugged. A page
test can't ask what's under the pointer.
"""
import sys

from chromium import open_browser, serve_site

# There are 34 test points, 3 switches, 3 connectors, 2 probes and the fuse.
CONTROL_COUNT = 43

SURVEY = """(async () => {
  const all = selector => [...document.querySelectorAll(selector)];
  const settle = () => new Promise(done => setTimeout(done, 0));
  const click = async control => {
    control.dispatchEvent(new PointerEvent("click", { bubbles: true }));
    await settle();
    for (const animation of document.getAnimations()) animation.finish();
  };
  const controlOf = shape => {
    const control = shape?.closest("[role=button], .probe");
    return control?.getAttribute("aria-label") ?? control?.getAttribute("class");
  };
  const isPainted = shape => {
    const { fill, stroke } = getComputedStyle(shape);
    return [fill, stroke].some(paint => paint != "none" && paint != "rgba(0, 0, 0, 0)");
  };

  const seen = new Set(), mistakes = new Set();
  const survey = area => {
    const box = area.getBoundingClientRect();
    for (let x = box.left; x < box.right; x += 3) {
      for (let y = box.top; y < box.bottom; y += 3) {
        const shapes = document.elementsFromPoint(x, y);
        const meant = controlOf(shapes.find(isPainted)), hit = controlOf(shapes[0]);
        if (meant) seen.add(meant);
        if (meant && hit != meant) mistakes.add(`A click on "${meant}" can go to "${hit}".`);
      }
    }
  };

  while (!document.querySelector("#diagram")) await settle();
  for (const _ of ["plugged in", "unplugged"]) {
    survey(document.querySelector("#diagram"));
    for (const point of all(".pad")) {
      await click(point);
      survey(document.querySelector(".red .grip"));
    }
    for (const connector of all("[aria-label$=connector]")) await click(connector);
  }
  return { seen: [...seen], mistakes: [...mistakes] };
})()"""

with open_browser() as browser:
    window = {"width": 1600, "height": 900, "deviceScaleFactor": 1, "mobile": False}
    browser.call("Emulation.setDeviceMetricsOverride", **window)
    browser.open_trailer(serve_site(), 1)
    found = browser.evaluate(SURVEY)

if found["mistakes"]:
    sys.exit("\n".join(found["mistakes"]))
if len(found["seen"]) != CONTROL_COUNT:
    sys.exit(f"There should be {CONTROL_COUNT} controls, but these were seen: {found['seen']}")

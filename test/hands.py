"""Works the diagram with a mouse, fingers or the keyboard, for the scripts beside this file.

A finger here has a width, which a page test's doesn't. The browser goes by that to choose what's
been touched.
"""
import json


def moved(spot, right, down):
    return (spot[0] + right, spot[1] + down)


class Hand:
    """With no `finger_width` it holds a mouse at a desk, and otherwise it's on a phone."""

    def __init__(self, browser, finger_width=None, window=None):
        self.browser, self.finger_width, self.down = browser, finger_width, {}
        self.is_settled = False
        self.name = f"a finger {finger_width} px wide" if finger_width else "the mouse"
        is_phone = finger_width is not None
        width, height = window or ((390, 844) if is_phone else (1400, 700))
        screen = {"width": width, "height": height, "deviceScaleFactor": 1, "mobile": is_phone}
        browser.call("Emulation.setDeviceMetricsOverride", **screen)
        browser.call("Emulation.setTouchEmulationEnabled", enabled=is_phone, maxTouchPoints=5)

    def open_trailer(self, trailer):
        self.browser.open_trailer(trailer)

    def put(self, spot, finger=0):
        self.down[finger] = spot
        self.send("touchStart", "mousePressed", self.down)

    def slide(self, spot, finger=0):
        self.down[finger] = spot
        self.send("touchMove", "mouseMoved", self.down)

    def lift(self, finger=0):
        self.send("touchEnd", "mouseReleased", {finger: self.down.pop(finger)})

    def send(self, touch_kind, mouse_kind, spots):
        self.is_settled = False
        if self.finger_width:
            size = {"radiusX": self.finger_width / 2, "radiusY": self.finger_width / 2}
            points = [{"id": finger, "x": x, "y": y, **size} for finger, (x, y) in spots.items()]
            self.browser.call("Input.dispatchTouchEvent", type=touch_kind, touchPoints=points)
        else:
            x, y = spots[0]
            press = {"button": "left", "clickCount": 1}
            self.browser.call("Input.dispatchMouseEvent", type=mouse_kind, x=x, y=y, **press)

    def press_tab(self, is_backward):
        self.is_settled = False
        key = {"key": "Tab", "windowsVirtualKeyCode": 9, "modifiers": 8 if is_backward else 0}
        for kind in ("keyDown", "keyUp"):
            self.browser.call("Input.dispatchKeyEvent", type=kind, **key)

    def ask(self, code):
        if not self.is_settled:
            self.browser.evaluate("tester.settleAfterFrame()")
            self.is_settled = True
        return self.browser.evaluate(code)

    def act(self, code):
        self.ask(code)
        self.is_settled = False

    def fire(self, selector, event):
        """Sends an event straight to an element, with no pointer."""
        self.act(f"{find(selector)}.dispatchEvent({event})")

    def click(self, selector):
        self.act(f"tester.click({find(selector)})")

    def click_button(self, words):
        self.act(f"tester.click(tester.control({json.dumps(words)}))")

    def right_click(self, selector):
        self.fire(selector, "new PointerEvent('contextmenu', { bubbles: true, cancelable: true })")

    def zoom_in_on(self, selector):
        x, y = self.middle(selector)
        wheel = f"{{ bubbles: true, ctrlKey: true, deltaY: -100, clientX: {x}, clientY: {y} }}"
        while self.box("#diagram")["width"] < self.box(".floor")["width"] * 2.1:
            self.fire("#diagram", f"new WheelEvent('wheel', {wheel})")

    def box(self, selector):
        return self.ask(f"{find(selector)}.getBoundingClientRect().toJSON()")

    def middle(self, selector):
        box = self.box(selector)
        return (box["x"] + box["width"] / 2, box["y"] + box["height"] / 2)

    def labels(self, selector):
        return self.ask(f"{find_all(selector)}.map(tester.nameOf)")

    def work(self):
        """All that's saved, which is the bench and the notebook, and all that the meter shows."""
        meter = f"{find_all('.meter button, .meter .screen')}.map(one => one.outerHTML)"
        return self.ask(f"[localStorage.getItem('course'), ...{meter}]")


def find(selector):
    return f"document.querySelector({json.dumps(selector)})"


def find_all(selector):
    return f"tester.all({json.dumps(selector)})"

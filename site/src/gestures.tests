import test_tabs { BrowserTab, css, wait }
import ./diagram/layout { Spot, spot }
import ./page_helpers { display, open_trailer, outcomes, phone, probes }

with test_tabs

// Fingers go by pixels from the frame's corner, which holds still while the diagram moves.
fn middle_of(tab: BrowserTab, target: Str) -> Spot {
  (box, frame) = (tab.bounding_box(target), tab.bounding_box(css(".floor")))
  spot(box.x + box.width / 2.0 - frame.x, box.y + box.height / 2.0 - frame.y)
}

fn put_finger(tab: BrowserTab, finger: Int, at: Spot) {
  tab.finger_down(css(".floor"), at.x, at.y, finger: finger)
}

fn slide_finger(tab: BrowserTab, finger: Int, from: Spot, right: F64, down: F64) {
  tab.finger_move(css(".floor"), from.x + right, from.y + down, finger: finger)
}

fn scale(tab: BrowserTab) -> F64 {
  tab.bounding_box(css("#diagram")).width / tab.bounding_box(css(".zoomable-frame")).width
}

test "a pinch with a finger on a test point, a switch or a connector zooms, and presses nothing" {
  tab = open_trailer(:basic, 2, screen: phone)
  control = middle_of(tab, each("Frame", "Tail switch", "Left lamp connector"))
  bare = spot(control.x, 70)
  put_finger(tab, 1, control)
  put_finger(tab, 2, bare)
  slide_finger(tab, 1, control, 0, 30)
  slide_finger(tab, 2, bare, 0, -30)
  for finger in [1, 2] { tab.finger_up(finger: finger) }
  expect scale(tab) > 1.4 and outcomes(tab) == []
  for pressed in ["Tail switch", "Left lamp connector"] {
    expect tab.attribute(pressed, "aria-pressed") == "true"
  }
}

test "when it's zoomed in, a drag from a test point pans the diagram, and takes no reading" {
  tab = open_trailer(:basic, 2, screen: phone)
  tab.tap("Zoom in")
  wait(1s)
  start = middle_of(tab, "Junction, brown")
  put_finger(tab, 1, start)
  slide_finger(tab, 1, start, 60, 0)
  tab.finger_up()
  expect (middle_of(tab, "Junction, brown").x - start.x - 60.0).abs() < 1.0
  expect outcomes(tab) == [] and probes(tab) == ["Not touching", "Battery −"]
}

test "a pinch with a finger on the red probe zooms, and leaves the probe where it is" {
  tab = open_trailer(:basic, 2, screen: phone)
  tab.tap("Frame")
  handle = middle_of(tab, css(".red .body"))
  beside = spot(handle.x - 80.0, handle.y)
  put_finger(tab, 1, handle)
  put_finger(tab, 2, beside)
  slide_finger(tab, 1, handle, 55, 16)
  slide_finger(tab, 2, beside, -55, -16)
  for finger in [1, 2] { tab.finger_up(finger: finger) }
  expect scale(tab) > 2.0
  expect probes(tab) == ["Frame", "Battery −"] and outcomes(tab) == ["0.12 V"]
}

// A phone reports a long press as a right click, while the finger is still down.
test "a long press moves the black probe once the finger lifts" {
  tab = open_trailer(:basic, 1, screen: phone)
  put_finger(tab, 1, middle_of(tab, "Frame"))
  tab.fire_event("Frame", "contextmenu")
  expect probes(tab)[1] == "Battery −"
  tab.finger_up()
  expect probes(tab)[1] == "Frame"
}

test "a click or a tap on a probe's handle picks it up, and takes no reading" {
  set_time_limit(120s)
  is_phone = each(false, true)
  tab = open_trailer(:basic, 6, screen: if is_phone { phone } else { none })
  press(tab, css(".black .body"), is_phone)
  expect tab.texts(css(".caption")) == ["Pick a point for the black probe"]
  press(tab, "Tongue", is_phone)
  expect probes(tab) == ["Not touching", "Tongue"] and outcomes(tab) == []
  press(tab, "Frame", is_phone)
  expect outcomes(tab) == ["0.01 V"]
  press(tab, "Tail switch", is_phone)
  press(tab, css(".red .body"), is_phone)
  expect outcomes(tab) == ["0.01 V"] and display(tab) == "- - -"
  press(tab, "Read", is_phone)
  expect outcomes(tab).size == 2 and display(tab) != "- - -"
}

fn press(tab: BrowserTab, target: Str, is_phone: Bool) {
  if is_phone { tab.tap(target) } else { tab.click(target) }
}

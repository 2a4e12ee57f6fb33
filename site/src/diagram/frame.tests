// Zooming and panning the diagram.
import test_tabs { BrowserTab, css, open_tab, wait }
import ./fingers { middle_of, put_finger, slide_finger }
import ./layout { spot }
import ../page_helpers { Screen, give_up, marked, open_trailer, outcomes, phone, probes }

with test_tabs

fn scale(tab: BrowserTab) -> F64 {
  tab.bounding_box(css("#diagram")).width / tab.bounding_box(css(".zoomable-frame")).width
}

test "the diagram's controls work when it's zoomed in, and don't move it" {
  tab = open_tab("/")
  whole = tab.bounding_box(css("#diagram"))
  tab.double_click("Tail switch")
  wait(1s)
  expect tab.bounding_box(css("#diagram")) == whole
  tab.click("Plug, yellow")
  tab.click("Zoom in")
  wait(1s)
  zoomed = tab.bounding_box(css("#diagram"))
  expect zoomed.width > whole.width * 1.9
  tab.point_at(css("#diagram"), 384, 428)
  tab.pointer_down()
  tab.point_at(css("#diagram"), 599, 428)
  tab.pointer_up()
  expect probes(tab)[0] == "Junction, yellow"
  tab.click("Junction, green")
  expect probes(tab)[0] == "Junction, green"
  expect tab.bounding_box(css("#diagram")) == zoomed
}

test "a pinch with a finger on a test point, a switch or a connector zooms, and presses nothing" {
  tab = open_trailer(:basic, 2, screen: phone)
  control = middle_of(tab, each("Frame", "Tail switch", "Left lamp connector"))
  bare = spot(control.x, 70)
  put_finger(tab, 1, control)
  put_finger(tab, 2, bare)
  slide_finger(tab, 1, control, 0, 30)
  slide_finger(tab, 2, bare, 0, -30)
  for finger in [1, 2] { tab.finger_up(finger: finger) }
  expect scale(tab) > 1.4 and outcomes(tab) == []
  for pressed in ["Tail switch", "Left lamp connector"] {
    expect tab.attribute(pressed, "aria-pressed") == "true"
  }
}

test "a pinch with a finger on the red probe zooms, and leaves the probe where it is" {
  tab = open_trailer(:basic, 2, screen: phone)
  tab.tap("Frame")
  handle = middle_of(tab, css(".red .body"))
  beside = spot(handle.x - 80.0, handle.y)
  put_finger(tab, 1, handle)
  put_finger(tab, 2, beside)
  slide_finger(tab, 1, handle, 55, 16)
  slide_finger(tab, 2, beside, -55, -16)
  for finger in [1, 2] { tab.finger_up(finger: finger) }
  expect scale(tab) > 2.0
  expect probes(tab) == ["Frame", "Battery −"] and outcomes(tab) == ["0.12 V"]
}

// Spreads two fingers apart, the first from this target and the second from beside it.
fn pinch_from(tab: BrowserTab, target: Str) {
  first = middle_of(tab, target)
  second = spot(first.x - 80.0, first.y)
  put_finger(tab, 1, first)
  put_finger(tab, 2, second)
  slide_finger(tab, 1, first, 25, 0)
  slide_finger(tab, 2, second, -25, 0)
  for finger in [1, 2] { tab.finger_up(finger: finger) }
}

test "a pinch with a finger on a fault's marker zooms, and it takes a tap to choose it" {
  tab = open_trailer(:basic, 2, screen: phone)
  tab.tap("Name the fault")
  pinch_from(tab, "Choose Broken front brown wire")
  expect scale(tab) > 1.5 and marked(tab, "chosen") == []
  tab.tap("Choose Broken front brown wire")
  expect marked(tab, "chosen") == ["Broken front brown wire"]
}

test "in the replay a probe can't be dragged, a pinch on it zooms, and neither changes the save" {
  tab = open_trailer(:basic, 2, screen: phone)
  tab.tap("Frame")
  give_up(tab)
  wait(2100ms)
  saved = tab.stored(:local, "course")
  handle = middle_of(tab, css(".red .body"))
  put_finger(tab, 1, handle)
  slide_finger(tab, 1, handle, 55, 16)
  tab.finger_up()
  expect tab.attribute(css(".red .grip"), "transform") == "translate(900 320) rotate(15)"
  pinch_from(tab, css(".red .body"))
  expect scale(tab) > 1.5 and tab.stored(:local, "course") == saved
}

test "when it's zoomed in, a drag from a test point pans the diagram, and takes no reading" {
  tab = open_trailer(:basic, 2, screen: phone)
  tab.tap("Zoom in")
  wait(1s)
  start = middle_of(tab, "Junction, brown")
  put_finger(tab, 1, start)
  slide_finger(tab, 1, start, 60, 0)
  tab.finger_up()
  expect (middle_of(tab, "Junction, brown").x - start.x - 60.0).abs() < 1.0
  expect outcomes(tab) == [] and probes(tab) == ["Not touching", "Battery −"]
}

// On a phone that's held sideways, there's little else to scroll by.
test "a finger that isn't on a probe still scrolls the page" {
  tab = open_trailer(:basic, 1, screen: Screen { width: 844, height: 390, has_touch: true })
  top = tab.bounding_box(css("#diagram")).y
  tab.finger_down(css("#diagram"), 800, 270)
  tab.finger_move(css("#diagram"), 800, 70)
  tab.finger_up()
  expect tab.bounding_box(css("#diagram")).y < top - 50.0
}

test "pans from a control or the bare diagram go all the way, and quick ones don't zoom" {
  tab = open_trailer(:basic, 1, screen: phone)
  tab.tap("Zoom in")
  wait(1s)
  for is_bare in [false, true, true] {
    start = if is_bare { spot(100, 30) } else { middle_of(tab, "Junction, brown") }
    before = tab.bounding_box(css("#diagram"))
    put_finger(tab, 1, start)
    slide_finger(tab, 1, start, 40, 0)
    tab.finger_up()
    after = tab.bounding_box(css("#diagram"))
    expect (after.x - before.x - 40.0).abs() < 1.0 and (after.width - before.width).abs() < 0.01
  }
}

test "the diagram doesn't glide after a pan, but does again for a button or a key" {
  tab = open_trailer(:basic, 1, screen: phone)
  tab.tap("Zoom in")
  wait(1s)
  start = middle_of(tab, "Junction, brown")
  put_finger(tab, 1, start)
  slide_finger(tab, 1, start, 60, 0)
  tab.finger_up()
  expect tab.count(css(".floor.steered")) == 1
  if each(false, true) { tab.tap("Zoom in") } else { tab.press_in(css(".zoomable-frame"), "0") }
  expect tab.count(css(".floor.steered")) == 0
}

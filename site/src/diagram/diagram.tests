// Working the switches, the connectors and the fuse.
import test_tabs { css, open_tab, wait }
import ../page_helpers { lamps, open_trailer, outcomes }

with test_tabs

test "the switches and connectors work the lamps" {
  tab = open_tab("/")
  expect lamps(tab) == "bright bright bright dark"
  tab.click("Tail switch")
  expect lamps(tab) == "bright dark dark dark"
  expect tab.attribute("Tail switch", "aria-pressed") == "false"
  tab.press_in("Tail switch", "enter")
  tab.click("Right lamp connector")
  expect lamps(tab) == "dark dark bright dark"
  tab.click("Trailer connector")
  expect lamps(tab) == "dark dark dark dark"
}

test "switches and connectors are drawn as they stand" {
  tab = open_tab("/")
  tab.click("Tail switch")
  tab.click("Right lamp connector")
  expect tab.count(css(".blade.open")) == 1
  expect tab.count(css("[aria-label='Tail switch'] .blade.open")) == 1
  expect tab.texts(css("[aria-label$='connector'] text")) == ["Unplug", "Plug in", "Unplug"]
}

// Both spots are on the connector's housing, the first by a test point and the second by the probe.
test "a click near the edge of a connector plugs it in, and takes no reading" {
  (x, y) = each((781.0, 110.0), (833.0, 160.0))
  tab = open_tab("/")
  for target in ["Right pigtail, green", "Right lamp connector"] { tab.click(target) }
  wait(1s)
  tab.point_at(css("#diagram"), x, y)
  tab.pointer_down()
  tab.pointer_up()
  expect tab.texts(css(".notebook .setup")) == ["All switches on"]
  expect tab.attribute("Right lamp connector", "aria-pressed") == "true"
}

test "a short blows each new fuse until it's unplugged" {
  tab = open_trailer(:basic, 3)
  expect tab.texts(css("aside h2")) == ["The fuse blows"]
  tab.click("Left lamp connector")
  tab.click("Replace the blown fuse")
  expect lamps(tab) == "dark dark dark dark"
  expect tab.is_visible("Pop! The fuse has blown.")
  tab.click("Left lamp connector")
  tab.click("Right lamp connector")
  tab.click("Replace the blown fuse")
  expect lamps(tab) == "dark dark bright bright"
  expect outcomes(tab) == ["Every bulb as it should be", "The fuse blows"]
}

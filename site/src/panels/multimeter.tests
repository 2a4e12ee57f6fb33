// The meter's display and its keys.
import test_tabs { css, open_tab }
import ../page_helpers { display, open_trailer, outcomes, suspects }

with test_tabs

test "the display never shows a reading from another setup" {
  tab = open_tab("/")
  tab.right_click("Left harness end, yellow")
  tab.click("Junction, yellow")
  tab.click("Ohms")
  expect display(tab) == "- - -"
  tab.click("Read")
  expect display(tab) == "LIVE"
  tab.click("Trailer connector")
  expect display(tab) == "- - -"
  tab.click("Read")
  expect display(tab) == "OL"
  tab.click("Trailer connector")
  expect display(tab) == "LIVE"
}

test "the meter doesn't ask for the power to be switched off when every switch is off" {
  tab = open_tab("/")
  for target in ["Ohms", "Switch feed"] { tab.click(target) }
  for switch in ["Right turn switch", "Tail switch", "Left turn switch"] {
    expect tab.texts(css(".caption")) == ["Switch the power off to read ohms"]
    for target in [switch, "Read"] { tab.click(target) }
  }

  expect display(tab) == "LIVE"
  expect tab.texts(css(".caption")) == ["Live from the battery, so use volts"]
}

// The left turn's current lifts the frame a little, and some of it strays through the tail bulbs.
test "the ohmmeter shows LIVE for a tiny voltage, and keeps every suspect that has one" {
  tab = open_trailer(:basic, each(3, 15))
  for target in ["Right turn switch", "Tail switch", "Replace the blown fuse", "Ohms"] {
    tab.click(target)
  }

  before = suspects(tab)
  expect before.size == 5
  tab.right_click("Junction, brown")
  tab.click("Left tail bulb contact")
  expect display(tab) == "LIVE" and suspects(tab) == before
}

test "the ohmmeter reads between two live points that balance exactly" {
  tab = open_trailer(:basic, 6)
  tab.click("Ohms")
  tab.right_click("Junction, yellow")
  tab.click("Junction, green")
  expect outcomes(tab) == ["0.1 Ω"] and suspects(tab).size == 4
}

test "the keys work the meter, except while it's put down" {
  tab = open_tab("/")
  tab.press("p")
  tab.click("Fuse input")
  tab.click("Fuse output")
  expect display(tab) == "-0.03 V"
  tab.press("o")
  tab.click("Name the fault")
  tab.press("r")
  expect display(tab) == "- - -"
  tab.click("Keep testing")
  tab.press("r")
  expect display(tab) == "LIVE"
  tab.press("v")
  expect display(tab) == "-0.03 V"
}

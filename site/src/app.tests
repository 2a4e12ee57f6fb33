import test_tabs { open_tab }
import ./page_helpers { lamps }

with test_tabs

test "the switches and connectors work the lamps" {
  tab = open_tab("/")
  expect lamps(tab) == "bright bright bright dark"
  tab.click("Tail switch")
  expect lamps(tab) == "bright dark dark dark"
  expect tab.attribute("Tail switch", "aria-pressed") == "false"
  tab.press_in("Tail switch", "enter")
  tab.click("Right lamp connector")
  expect lamps(tab) == "dark dark bright dark"
  tab.click("Trailer connector")
  expect lamps(tab) == "dark dark dark dark"
}

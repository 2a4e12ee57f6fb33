import test_tabs { css, open_tab }
import ../page_helpers { answer }

with test_tabs

test "the logbook lists each finished trailer once, newest first" {
  tab = open_tab("/")
  for target in ["Frame", "Junction, yellow", "Left harness end, yellow", "Logbook"] {
    tab.click(target)
  }

  expect tab.is_visible("Name your first fault, and it will be listed here.")
  tab.click("Close")
  answer(tab, "Break", "Broken rear yellow wire")
  tab.click("Next trailer")
  tab.click("Frame")
  answer(tab, "Corroded ground", "Corroded left ground bolt")
  tab.click("Logbook")
  cells = tab.texts(css("tbody td"))
  expect cells[..5] == ["2", "Corroded left ground bolt", "Right, but lucky", "1", "0"]
  expect cells[5..] == ["1", "Broken rear yellow wire", "Found and proved", "3", "2"]
  expect tab.texts(css(".totals"))
    == ["You've proved 1 of 2 faults, and 2 of your 4 checks narrowed the search."]
}

import test_tabs { css, open_tab }
import ./page_helpers { Screen, answer, display, open_trailer }

with test_tabs

test "a hunt can be played on a phone" {
  tab = open_trailer(:basic, 1, screen: Screen { width: 390, height: 800, has_touch: true })
  tab.tap("Junction, yellow")
  expect display(tab) == "12.51 V" and not tab.overflows_horizontally(css("html"))
  answer(tab, "Break", "Broken rear yellow wire")
  expect tab.is_visible("Right, but lucky") and not tab.overflows_horizontally(css("html"))
}

test "random clicks and reloads never break the page" {
  set_time_limit(120s)
  open_tab("/").run_random_steps(150)
}

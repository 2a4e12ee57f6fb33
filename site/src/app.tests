import test_tabs { css, open_tab }
import ./page_helpers { Screen, answer, display, open_trailer, outcomes, par_line, verdict }

with test_tabs

test "README.md's example runs as shown" {
  tab = open_tab("/")
  expect tab.texts(css("aside h2")) == ["Left turn dead"] and par_line(tab) == ["Par: 3 checks"]
  for point in ["Junction, yellow", "Plug, yellow", "Left harness end, yellow"] { tab.click(point) }
  expect outcomes(tab).reversed() == ["12.51 V", "12.51 V", "0.10 V"]
  for target in ["Name the fault", "Choose Broken rear yellow wire", "That's my answer"] {
    tab.click(target)
  }

  expect verdict(tab)[0] == "Found and proved" and par_line(tab)[1] == "On par"
  expect tab.texts(css(".tally dd"))[1] == "2 of 3"
  expect tab.texts(css(".change"))
    == ["50 → 7 suspects", "7 → 4 suspects", "No help, still 4", "4 → 1 suspect"]
  for target in ["The coach's", "Next trailer"] { tab.click(target) }
  expect tab.is_visible("Trailer 2 · The complaint")
}

test "a hunt can be played on a phone" {
  tab = open_trailer(:basic, 1, screen: Screen { width: 390, height: 800, has_touch: true })
  tab.tap("Junction, yellow")
  expect display(tab) == "12.51 V" and not tab.overflows_horizontally(css("html"))
  answer(tab, "Break", "Broken rear yellow wire")
  expect tab.is_visible("Right, but lucky") and not tab.overflows_horizontally(css("html"))
}

test "random clicks and reloads never break the page" {
  set_time_limit(120s)
  open_tab("/").run_random_steps(150)
}

import test_tabs { css, open_tab }
import ../page_helpers { outcomes }

with test_tabs

test "the notebook lists each reading once, newest first" {
  tab = open_tab("/")
  expect tab.texts(css("h2")) == ["Left turn dead"]
  tab.click("Junction, yellow")
  tab.click("Junction, yellow")
  tab.click("Trailer connector")
  tab.click("Battery +")
  expect outcomes(tab) == ["12.60 V", "12.51 V"]
  expect tab.texts(css(".notebook .method"))
    == ["Battery + → Battery −", "Junction, yellow → Battery −"]
  expect tab.texts(css(".notebook .setup"))
    == ["All switches on, trailer unplugged", "All switches on"]
}

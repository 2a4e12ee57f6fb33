import test_tabs { BrowserTab, css, open_tab }
import ./page_helpers { answer, marked }

with test_tabs

fn verdict(tab: BrowserTab) -> List<Text> { tab.texts(css(".verdict, .explanation")) }

test "an answer that the readings pin down is proved" {
  tab = open_tab("/")
  for point in ["Battery +", "Junction, yellow", "Plug, yellow", "Left harness end, yellow"] {
    tab.click(point)
  }

  expect marked(tab, "culprit") == []
  answer(tab, "Break", "Broken rear yellow wire")
  expect verdict(tab) == ["Found and proved", "Your readings left no other suspect."]
  expect tab.texts(css(".tally dd")) == ["4 checks", "2 of 4", "3 checks"]
  expect marked(tab, "culprit") == ["Broken rear yellow wire"]
}

test "a right guess is called lucky" {
  tab = open_tab("/")
  tab.click("Junction, yellow")
  answer(tab, "Break", "Broken rear yellow wire")
  expect verdict(tab) == ["Right, but lucky", "3 other suspects fit your readings just as well."]
}

test "a wrong answer is told what had ruled it out" {
  (kind, fault, reason) = each(
    ("Break", "Broken left turn switch", "Check 1 had already ruled that out."),
    ("Short", "Shorted yellow harness wire", "The complaint had already ruled that out."),
    ("Break", "Broken left turn bulb", "That fit your readings too, so you needed another check."),
  )

  tab = open_tab("/")
  tab.click("Junction, yellow")
  answer(tab, kind, fault)
  expect verdict(tab) == ["Missed", "You said “{fault}”. {reason}"]
  expect tab.texts(css("aside h2")) == ["Broken rear yellow wire"]
}

test "giving up reveals the fault" {
  tab = open_tab("/")
  tab.click("Name the fault")
  tab.click("Give up, and show me")
  expect verdict(tab) == ["Gave up", "You had it down to 7 suspects."]
  expect tab.texts(css(".tally dd")) == ["0 checks", "0 of 0", "3 checks"]
}

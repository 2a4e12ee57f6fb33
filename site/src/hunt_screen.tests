import test_tabs { css, open_tab }
import ./page_helpers { answer, display, give_up, marked, open_trailer, outcomes }

with test_tabs

test "the notebook lists each reading once, newest first" {
  tab = open_tab("/")
  expect tab.texts(css("h2")) == ["Left turn dead"]
  tab.click("Junction, yellow")
  tab.click("Junction, yellow")
  tab.click("Trailer connector")
  tab.click("Battery +")
  expect outcomes(tab) == ["12.60 V", "12.51 V"]
  expect tab.texts(css(".notebook .method"))
    == ["Battery + → Battery −", "Junction, yellow → Battery −"]
  expect tab.texts(css(".notebook .setup"))
    == ["All switches on, trailer unplugged", "All switches on"]
}

test "a hint marks the suspects that fit the readings so far" {
  tab = open_tab("/")
  tab.click("Left pigtail, yellow")
  tab.click("Plug, yellow")
  expect marked(tab, "suspect") == []
  tab.click("Hint")
  expect tab.is_visible("3 suspects fit your readings")
  expect marked(tab, "suspect")
    == ["Broken front yellow wire", "Broken rear yellow wire", "Broken left yellow lamp pin"]
}

test "a suggested check holds still until it's been made" {
  tab = open_tab("/")
  tab.click("Hint")
  tab.click("Suggest a check")
  tab.click("Left turn switch")
  tab.click("Ohms")
  tab.right_click("Frame")
  expect tab.texts(css(".suggestion li")) == [
    "Turn the left turn switch on.",
    "Turn the dial to volts.",
    "Move the black probe to Battery −.",
    "Read volts with red on Junction, yellow and black on Battery −.",
  ]
  expect tab.texts(css(".coach .setup")) == ["All switches on:"]
  expect tab.texts(css(".branches li"))
    == ["About 0.10 V would fit 3 of them.", "About 12.51 V would fit 4 of them."]
  expect tab.attribute(css(".target.red"), "cx") == "620"
  tab.click("Do it for me")
  expect display(tab) == "12.51 V"
  expect tab.count(css(".suggestion")) == 0 and tab.is_enabled("Hint")
}

test "with one suspect left, the hint is to name it" {
  tab = open_tab("/")
  tab.click("Junction, yellow")
  tab.click("Left harness end, yellow")
  tab.click("Hint")
  expect tab.is_visible("One suspect fits your readings")
  expect marked(tab, "suspect") == ["Broken rear yellow wire"]
  tab.click("Hide the hint")
  expect marked(tab, "suspect") == []
}

test "a fault is chosen on the diagram or from the list, and dropped if its kind changes" {
  tab = open_tab("/")
  tab.click("Name the fault")
  expect tab.is_disabled("That's my answer") and marked(tab, "option").size == 35
  tab.click("Choose Broken hinge strap")
  expect tab.value("Fault") == "Broken hinge strap"
  tab.click("Corroded ground")
  expect tab.is_disabled("That's my answer") and marked(tab, "option").size == 8
  tab.type("Fault", "Corroded white wire")
  expect tab.is_enabled("That's my answer") and marked(tab, "chosen") == ["Corroded white wire"]
}

test "backing out of an answer leaves the hunt as it was" {
  tab = open_tab("/")
  tab.click("Junction, yellow")
  tab.click("Name the fault")
  tab.click("Choose Broken hinge strap")
  tab.click("Keep testing")
  expect display(tab) == "12.51 V" and tab.count(css(".marker")) == 0
}

test "the field guide's way finds a corroded ground" {
  tab = open_tab("/")
  tab.click("Field guide")
  expect tab.is_visible("Dim bulbs: look for a corroded ground")
  tab.press("escape")
  give_up(tab)
  tab.click("Next trailer")

  // The left lamp's 4.8 Ω and the corrosion's 4 Ω share about 12.3 V, on top of the frame's 0.1 V.
  tab.click("Left ground lug")
  expect display(tab) == "5.69 V"
  tab.click("Frame")
  expect display(tab) == "0.12 V"
  answer(tab, "Corroded ground", "Corroded left ground bolt")
  expect tab.is_visible("Found and proved")
}

test "the field guide's way finds a short" {
  tab = open_trailer(:basic, 3)
  for target in ["Right turn switch", "Tail switch", "Left turn switch", "Ohms"] {
    tab.click(target)
  }

  tab.right_click("Frame")
  for target in ["Junction, green", "Junction, brown", "Right lamp connector", "Read"] {
    tab.click(target)
  }

  expect outcomes(tab) == ["24.1 Ω", "0.1 Ω", "6.1 Ω"]
  answer(tab, "Short", "Shorted right brown pigtail")
  expect tab.is_visible("Found and proved")
}

test "a hint that needs a new fuse says so, and doesn't blow it" {
  tab = open_trailer(:basic, 3)
  tab.click("Hint")
  tab.click("Suggest a check")
  expect tab.texts(css(".suggestion li")) == [
    "Turn all the switches off.",
    "Replace the fuse.",
    "Turn the dial to ohms.",
    "Move the black probe to Frame.",
    "Read ohms with red on Junction, brown and black on Frame.",
  ]
  tab.click("Do it for me")
  expect tab.is_visible("10 A fuse") and display(tab) == "0.1 Ω"
}

// Whole hunts in the Advanced course. The figures for its first five trailers are the owner's.
import test_tabs { BrowserTab, css }
import ./page_helpers { answer, lamps, open_trailer, outcomes, read, suspects, verdict }

with test_tabs

fn complaint(tab: BrowserTab) -> Text { tab.texts(css("aside h2"))[0] }

// The switch that the page says the customer tried, and those that are drawn as on.
fn switches(tab: BrowserTab) -> List<Text> {
  tab.texts(css("hgroup b")) + tab.texts(css("[aria-label$=switch][aria-pressed=true] text"))
}

test "trailer 1: three drops find a corroded lamp pin" {
  tab = open_trailer(:advanced, 1)
  expect complaint(tab) == "Left turn dim" and lamps(tab) == "dark dark dark dim"
  expect switches(tab) == ["the left turn switch", "Left turn"]
  expect suspects(tab) == [
    "Corroded hinge strap", "Corroded white wire", "Corroded white plug pin",
    "Corroded negative cable", "Corroded positive cable", "Corroded switch feed wire",
    "Corroded left turn switch", "Corroded yellow plug pin", "Corroded front yellow wire",
    "Corroded rear yellow wire", "Corroded left yellow lamp pin", "Corroded left yellow pigtail",
  ]
  expect read(tab, "Junction, yellow", "Battery −") == "12.54 V"
  expect read(tab, "Left pigtail, yellow", "Battery −") == "5.39 V"
  expect read(tab, "Left harness end, yellow", "Left pigtail, yellow") == "7.13 V"
  answer(tab, "Corroded feed", "Corroded left yellow lamp pin")
  expect verdict(tab)[0] == "Found and proved" and tab.texts(css(".tally dd"))[1] == "3 of 3"
  expect tab.texts(css(".change"))
    == ["78 → 12 suspects", "12 → 7 suspects", "7 → 2 suspects", "2 → 1 suspect"]
}

test "trailer 1: an unloaded wire hides its corrosion from volts, but not from ohms" {
  tab = open_trailer(:advanced, 1)
  tab.click("Left lamp connector")
  expect read(tab, "Left harness end, yellow", "Battery −") == "12.60 V"
  expect suspects(tab).size == 12
  for target in ["Left turn switch", "Left lamp connector", "Ohms"] { tab.click(target) }
  expect read(tab, "Left harness end, yellow", "Left pigtail, yellow") == "8.0 Ω"
  expect suspects(tab) == ["Corroded left yellow lamp pin"]
  answer(tab, "Break", "Broken left yellow lamp pin")
  expect verdict(tab) == [
    "Missed",
    "You said “Broken left yellow lamp pin”. The complaint had already ruled that out.",
  ]
}

test "trailer 2: unplugging the lamp takes its touching pigtails with it" {
  tab = open_trailer(:advanced, 2)
  expect complaint(tab) == "Left turn bright when it should be off"
  expect switches(tab) == ["the tail switch", "Tail"]
  expect suspects(tab) == ["Brown and yellow harness wires touching", "Left pigtails touching"]
  tab.click("Left lamp connector")
  expect outcomes(tab) == []
  expect read(tab, "Junction, yellow", "Battery −") == "0.00 V"
  expect suspects(tab) == ["Left pigtails touching"]
}

test "trailer 2: with every switch on, touching wires look sound" {
  tab = open_trailer(:advanced, 2)
  for target in ["Right turn switch", "Left turn switch"] { tab.click(target) }
  expect lamps(tab) == "bright bright bright bright" and outcomes(tab) == []
  answer(tab, "Wires touching", "Left pigtails touching")
  expect verdict(tab)[0] == "Right, but lucky"
}

test "trailer 3: trying a second switch is a check" {
  tab = open_trailer(:advanced, 3)
  expect complaint(tab) == "Right turn dim" and suspects(tab).size == 12
  expect switches(tab) == ["the right turn switch", "Right turn"]
  tab.click("Left turn switch")
  expect tab.texts(css(".notebook li"))
    == ["1 Right turn and left turn dim A look at the lamps Right turn and left turn on"]
  expect tab.texts(css("hgroup b")) == ["the right turn switch"] and suspects(tab).size == 6
  expect read(tab, "Frame", "Battery −") == "0.03 V"
  expect suspects(tab) == ["Corroded positive cable", "Corroded switch feed wire"]
  expect read(tab, "Battery +", "Fuse input") == "9.08 V"
  expect suspects(tab) == ["Corroded positive cable"]
}

test "trailer 4: a lamp with no ground lights both tail bulbs" {
  tab = open_trailer(:advanced, 4)
  expect complaint(tab) == "Left turn dead, right tail and left tail dim when they should be off"
  expect switches(tab) == ["the left turn switch", "Left turn"] and suspects(tab).size == 2
  expect read(tab, "Left ground lug", "Battery −") == "11.18 V"
  expect suspects(tab) == ["Broken left ground bolt"]
}

test "trailer 5: the customer's switch says which wire is shorted" {
  tab = open_trailer(:advanced, 5)
  expect complaint(tab) == "The fuse blows" and tab.is_visible("Blown!")
  expect switches(tab) == ["the tail switch", "Tail"]
  expect suspects(tab)
    == ["Shorted brown harness wire", "Shorted right brown pigtail", "Shorted left brown pigtail"]
}

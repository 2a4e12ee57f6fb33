// The field guide has its lessons, and they work.
import test_tabs { css, open_tab }
import ../circuit/faults { Fault, Pair }
import ../page_helpers {
  answer, display, give_up, open_job, open_trailer, outcomes, read, suspects,
}
import ../rules/jobs

with test_tabs

test "the field guide's way finds a corroded ground" {
  tab = open_tab("/")
  tab.click("Field guide")
  expect tab.is_visible("Dim bulbs: look for a corroded ground")
  tab.press("escape")
  give_up(tab)
  tab.click("Next trailer")

  // The left lamp's 4.8 Ω and the corrosion's 4 Ω share about 12.3 V, on top of the frame's 0.1 V.
  tab.click("Left ground lug")
  expect display(tab) == "5.69 V"
  tab.click("Frame")
  expect display(tab) == "0.12 V"
  answer(tab, "Corroded ground", "Corroded left ground bolt")
  expect tab.is_visible("Found and proved")
}

test "the field guide's way finds a short" {
  tab = open_trailer(:basic, 3)
  for target in ["Right turn switch", "Tail switch", "Left turn switch", "Ohms"] {
    tab.click(target)
  }

  tab.right_click("Frame")
  for target in ["Junction, green", "Junction, brown", "Right lamp connector", "Read"] {
    tab.click(target)
  }

  expect outcomes(tab) == ["24.1 Ω", "0.1 Ω", "6.1 Ω"]
  answer(tab, "Short", "Shorted right brown pigtail")
  expect tab.is_visible("Found and proved")
}

test "the field guide has the Advanced course's three lessons" {
  tab = open_trailer(:advanced, 1)
  tab.click("Field guide")
  expect tab.texts(css(".guide h3")).filter(title => title.starts_with("Advanced")) == [
    "Advanced: try the other switches",
    "Advanced: measure a drop with the lamps on",
    "Advanced: a bulb that should be off",
  ]
}

test "the field guide's way tells a corroded feed from a corroded ground" {
  (fault, at_contact) =
    each((Fault.corroded_feed(:feed_wire), "5.38 V"), (Fault.corroded(:white_wire), "12.45 V"))

  tab = open_job(jobs.advanced(fault, :left_turn))
  expect read(tab, "Left turn bulb contact", "Battery −") == at_contact
  expect suspects(tab).size == if fault is :corroded(_) { 4 } else { 8 }
}

test "the field guide's way tells touching pigtails from touching harness wires" {
  (pair, at_junction) = each((Pair.left_pigtails, "OL"), (Pair.brown_yellow, "0.1 Ω"))
  tab = open_job(jobs.advanced(:touching(pair), :tail))
  for target in ["Tail switch", "Right lamp connector", "Left lamp connector", "Ohms"] {
    tab.click(target)
  }

  expect read(tab, "Junction, brown", "Junction, yellow") == at_junction
  expect suspects(tab) == [Fault.touching(pair).label()]
}

test "the field guide explains par" {
  tab = open_trailer(:basic, 1)
  tab.click("Field guide")
  expect tab.texts(css(".guide h3")).has("Par")
  expect tab.has_text(css(".guide"), "Par is the most checks that it takes to prove a fault")
}

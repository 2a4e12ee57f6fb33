import test_tabs { css, open_tab, wait }
import ../page_helpers { Screen, display, marked, open_trailer }

with test_tabs

test "a fault is chosen on the diagram or from the list, and dropped if its kind changes" {
  tab = open_tab("/")
  tab.click("Name the fault")
  expect tab.is_disabled("That's my answer") and marked(tab, "option").size == 35
  tab.click("Choose Broken hinge strap")
  expect tab.value("Fault") == "Broken hinge strap"
  tab.click("Corroded ground")
  expect tab.is_disabled("That's my answer") and marked(tab, "option").size == 8
  tab.type("Fault", "Corroded white wire")
  expect tab.is_enabled("That's my answer") and marked(tab, "chosen") == ["Corroded white wire"]
}

test "backing out of an answer leaves the hunt as it was" {
  tab = open_tab("/")
  tab.click("Junction, yellow")
  tab.click("Name the fault")
  tab.click("Choose Broken hinge strap")
  tab.click("Keep testing")
  expect display(tab) == "12.51 V" and tab.count(css(".marker")) == 0
}

test "the list and the diagram offer every corroded feed and touching pair, suspect or not" {
  (kind, count) = each((Kind.corroded_feed, 23), (Kind.touching, 5))
  tab = open_tab("/")
  for target in ["Advanced", "Name the fault", kind.label] { tab.click(target) }
  expect marked(tab, "option").size == count and tab.count(css("option")) == count + 1
  for fault in faults.of_kind(kind) {
    tab.type("Fault", fault.label())
    expect tab.attribute(css(".marker.chosen"), "aria-label") == fault.label()
    if fault is :touching(pair) {
      expect tab.attribute(css(".bridge-chosen"), "data-pair") == pair.name
    }
  }
}

test "each kind of fault has a symbol of its own" {
  tab = open_tab("/")
  for target in ["Advanced", "Name the fault"] { tab.click(target) }
  var symbols = Set<Text?>()
  for kind in Kind.all {
    tab.click(kind.label)
    tab.type("Fault", faults.of_kind(kind)[0].label())
    symbols.add(tab.attribute(css(".marker.chosen path"), "d"))
  }

  expect symbols.size == 5
}

test "on a phone or a desktop, every kind is in view and each Advanced-only fault can be tapped" {
  set_time_limit(120s)
  width = each(320, 390, 1400)
  tab = open_trailer(:basic, 1, screen: Screen { width, height: 800, has_touch: true })
  for target in ["Advanced", "Name the fault"] { tab.tap(target) }
  expect not tab.overflows_horizontally(css("html"))
  expect not tab.overflows_horizontally(css("[aria-label='Kind of fault']"))
  if width == 1400 { expect not tab.overflows_horizontally(css("aside")) }
  for kind in [Kind.corroded_feed, :touching] {
    wait(1s)  // Or else Chromium may take this and the tap before it for a double tap.
    tab.tap(kind.label)
    for fault in faults.of_kind(kind) {
      tab.tap("Choose {fault.label()}")
      expect tab.value("Fault") == fault.label()
    }
  }

  tab.tap("That's my answer")
  expect tab.is_visible("Missed") and not tab.overflows_horizontally(css("html"))
}

import json
import test_tabs { BrowserTab, css, open_tab }
import ./circuit/faults { Fault }
import ./rules/course { Course }

// How the four bulbs are drawn, from the right turn bulb at the top to the left one at the bottom.
pub fn lamps(tab: BrowserTab) -> Text {
  var glows = List<Text>()
  for bulb in ["Right turn", "Right tail", "Left tail", "Left turn"] {
    for glow in ["dark", "dim", "bright"] {
      if tab.count(css(".glow-{glow}[aria-label='{bulb} bulb: {glow}']")) == 1 { glows.push(glow) }
    }
  }

  glows.join(" ")
}

pub fn display(tab: BrowserTab) -> Text { tab.texts(css(".digits"))[0] }

// Where the meter says that the red and the black probe are.
pub fn probes(tab: BrowserTab) -> List<Text> { tab.texts(css(".leads .place")) }

// The faults that are marked on the diagram with this class.
pub fn marked(tab: BrowserTab, standing: Str) -> List<Text> {
  labels = faults.all().map(fault => fault.label())
  labels.filter(label => tab.count(css(".marker.{standing}[aria-label=\"{label}\"]")) == 1)
}

pub fn answer(tab: BrowserTab, kind: Str, fault: Str) {
  tab.click("Name the fault")
  tab.click(kind)
  tab.click("Choose {fault}")
  tab.click("That's my answer")
}

pub fn skip_trailers(tab: BrowserTab, count: Int) {
  for _ in 0..count {
    for button in ["Name the fault", "Give up, and show me", "Next trailer"] { tab.click(button) }
  }
}

pub fn open_trailer_with(fault: Fault, browser: Str = "tab") -> BrowserTab {
  var course = Course { moves: [:give_up] }
  while course.current_hunt().ending()?.fault != fault {
    course.move_on()
    course.moves.push(:give_up)
  }

  tab = open_tab("/", browser: browser)
  tab.store(:local, "course", json.encode(Course { finished: course.finished }))
  tab
}

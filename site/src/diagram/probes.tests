// Moving a probe, by a click, a long press or a drag.
import test_tabs { BrowserTab, css, open_tab, wait }
import ./fingers { middle_of, put_finger }
import ../page_helpers { Screen, display, open_trailer, outcomes, phone, probes }

with test_tabs

// The three bulbs that work draw 3.1 A, which drops 0.09 V across the 0.03 Ω before the switches.
test "the red probe reads whichever point is clicked" {
  tab = open_tab("/")
  expect display(tab) == "- - -" and tab.is_disabled("Read")
  tab.click("Junction, yellow")
  expect display(tab) == "12.51 V"
  expect probes(tab) == ["Junction, yellow", "Battery −"]
  expect tab.attribute(css(".red .grip"), "transform") == "translate(620 350) rotate(15)"
}

test "the black probe is moved by picking it up, or by a right click" {
  tab = open_tab("/")
  tab.click(css(".lead-black"))
  tab.click("Plug, yellow")
  tab.click("Battery −")
  expect display(tab) == "-12.51 V"
  tab.right_click("Frame")
  expect probes(tab) == ["Battery −", "Frame"] and display(tab) == "- - -"
}

test "a double click that places the black probe takes no reading" {
  tab = open_tab("/")
  tab.click(css(".lead-black"))
  tab.double_click("Frame")
  expect tab.texts(css(".notebook .method")) == []
  expect probes(tab) == ["Not touching", "Frame"]
}

test "a point's name doesn't get in the way of the point below it" {
  tab = open_tab("/")
  tab.hover("Junction, green")
  wait(1s)
  expect tab.texts(css("[role=tooltip]")) == ["Junction, green"]
  tab.point_at(css("#diagram"), 620, 284)
  tab.pointer_down()
  tab.pointer_up()
  expect probes(tab)[0] == "Junction, brown"
}

// A phone reports a long press as a right click, while the finger is still down.
test "a long press moves the black probe once the finger lifts" {
  tab = open_trailer(:basic, 1, screen: phone)
  put_finger(tab, 1, middle_of(tab, "Frame"))
  tab.fire_event("Frame", "contextmenu")
  expect probes(tab)[1] == "Battery −"
  tab.finger_up()
  expect probes(tab)[1] == "Frame"
}

fn press(tab: BrowserTab, target: Str, is_phone: Bool) {
  if is_phone { tab.tap(target) } else { tab.click(target) }
}

test "a click or a tap on a probe's handle picks it up, and takes no reading" {
  set_time_limit(120s)
  is_phone = each(false, true)
  tab = open_trailer(:basic, 6, screen: if is_phone { phone } else { none })
  press(tab, css(".black .body"), is_phone)
  expect tab.texts(css(".caption")) == ["Pick a point for the black probe"]
  press(tab, "Tongue", is_phone)
  expect probes(tab) == ["Not touching", "Tongue"] and outcomes(tab) == []
  press(tab, "Frame", is_phone)
  expect outcomes(tab) == ["0.01 V"]
  press(tab, "Tail switch", is_phone)
  press(tab, css(".red .body"), is_phone)
  expect outcomes(tab) == ["0.01 V"] and display(tab) == "- - -"
  press(tab, "Read", is_phone)
  expect outcomes(tab).size == 2 and display(tab) != "- - -"
}

// Takes the red probe from the floor, and holds its tip at this place on the diagram.
fn carry_red_probe(tab: BrowserTab, x: F64, y: F64) {
  tab.point_at(css("#diagram"), 275, 566)
  tab.pointer_down()
  tab.point_at(css("#diagram"), x - 15.0, y + 56.0)
}

test "a dragged probe lands on a point nearby, or else springs back" {
  tab = open_tab("/")
  carry_red_probe(tab, 450, 60)
  tab.pointer_up()
  expect probes(tab)[0] == "Not touching"
  carry_red_probe(tab, 630, 360)
  expect display(tab) == "- - -"
  tab.pointer_up()
  expect probes(tab)[0] == "Junction, yellow" and display(tab) == "12.51 V"
}

test "a drag that's interrupted takes no reading" {
  tab = open_tab("/")
  carry_red_probe(tab, 620, 350)
  tab.fire_event(css(".red .grip"), "pointercancel")
  tab.pointer_up()
  expect probes(tab)[0] == "Not touching"
}

test "a probe can be dragged by the middle of its handle, which lies beside the next point" {
  tab = open_tab("/")
  tab.click("Junction, green")
  tab.point_at(css("#diagram"), 605, 286)
  tab.pointer_down()
  tab.point_at(css("#diagram"), 885, 376)
  tab.pointer_up()
  expect probes(tab)[0] == "Frame"
}

test "a probe can be dragged with a finger" {
  tab = open_trailer(:basic, 1, screen: Screen { width: 820, height: 1100, has_touch: true })
  tab.finger_down(css("#diagram"), 275, 566)
  tab.finger_move(css("#diagram"), 295, 286)
  tab.finger_up()
  expect probes(tab)[0] == "Socket, green"
}

type Pointer = mouse | finger

// The middle of the handle of a probe that's touching this point.
fn handle_at(point: Point) -> Spot { spot(spot_of(point).x - 15.0, spot_of(point).y + 56.0) }

test "any pointer can drag either probe in any direction, and the diagram stays where it is" {
  set_time_limit(120s)
  (pointer, is_zoomed) = (each(Pointer.all), each(false, true))
  screen = Screen { width: 820, height: 700, has_touch: pointer == :finger }
  tab = open_trailer(:basic, 1, screen: screen)
  diagram = css("#diagram")
  if is_zoomed { tab.click("Zoom in") }
  wait(1s)
  for probe in Probe.all {
    var from = Point.plug_right
    tab.click(css(".lead-{probe.name}"))
    tab.click(from.label)
    place = tab.bounding_box(diagram)
    for to in [Point.plug_left, :junction_left, :junction_right, :plug_tail] {
      (start, end) = (handle_at(from), handle_at(to))
      if pointer == :finger {
        tab.finger_down(diagram, start.x, start.y)
        tab.finger_move(diagram, end.x, end.y)
        tab.finger_up()
      } else {
        tab.point_at(diagram, start.x, start.y)
        tab.pointer_down()
        tab.point_at(diagram, end.x, end.y)
        tab.pointer_up()
      }

      expect probes(tab)[Int(probe)] == to.label
      expect tab.bounding_box(diagram) == place
      from = to
    }
  }
}

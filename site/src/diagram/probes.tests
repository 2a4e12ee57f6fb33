import test_tabs { css, wait }
import ../page_helpers { Screen, open_trailer, probes }

with test_tabs

type Pointer = mouse | finger

// The middle of the handle of a probe that's touching this point.
fn handle_at(point: Point) -> Spot { spot(spot_of(point).x - 15.0, spot_of(point).y + 56.0) }

test "any pointer can drag either probe in any direction, and the diagram stays where it is" {
  set_time_limit(120s)
  (pointer, is_zoomed) = (each(Pointer.all), each(false, true))
  screen = Screen { width: 820, height: 700, has_touch: pointer == :finger }
  tab = open_trailer(:basic, 1, screen: screen)
  diagram = css("#diagram")
  if is_zoomed { tab.click("Zoom in") }
  wait(1s)
  for probe in Probe.all {
    var from = Point.plug_right
    tab.click(css(".lead-{probe.name}"))
    tab.click(from.label)
    place = tab.bounding_box(diagram)
    for to in [Point.plug_left, :junction_left, :junction_right, :plug_tail] {
      (start, end) = (handle_at(from), handle_at(to))
      if pointer == :finger {
        tab.finger_down(diagram, start.x, start.y)
        tab.finger_move(diagram, end.x, end.y)
        tab.finger_up()
      } else {
        tab.point_at(diagram, start.x, start.y)
        tab.pointer_down()
        tab.point_at(diagram, end.x, end.y)
        tab.pointer_up()
      }

      expect probes(tab)[Int(probe)] == to.label
      expect tab.bounding_box(diagram) == place
      from = to
    }
  }
}

// On a phone that's held sideways, there's little else to scroll by.
test "a finger that isn't on a probe still scrolls the page" {
  tab = open_trailer(:basic, 1, screen: Screen { width: 844, height: 390, has_touch: true })
  top = tab.bounding_box(css("#diagram")).y
  tab.finger_down(css("#diagram"), 800, 270)
  tab.finger_move(css("#diagram"), 800, 70)
  tab.finger_up()
  expect tab.bounding_box(css("#diagram")).y < top - 50.0
}

import test_tabs { BoundingBox, css, wait }
import ./circuit/wiring { Point }
import ./page_helpers { Screen, give_up, open_trailer, probes }

with test_tabs

const low_window = Screen { width: 1400, height: 700 }

fn is_within(box: BoundingBox, frame: BoundingBox) -> Bool {
  frame.x <= box.x <= frame.x + frame.width - box.width
    and frame.y <= box.y <= frame.y + frame.height - box.height
}

test "a zoomed diagram brings each control into view as it's tabbed to, and keeps its scale" {
  set_time_limit(120s)
  tab = open_trailer(:basic, 1, screen: low_window)
  tab.click("Zoom in")
  wait(1s)
  width = tab.bounding_box(css("#diagram")).width
  tab.focus(css(".zoomable-frame"))
  var reached = List<Text>()
  for _ in 0..40 {
    tab.press("tab")
    focused = css("#diagram :focus")
    reached.push(tab.name_of(focused))
    expect is_within(tab.bounding_box(focused), tab.bounding_box(css(".zoomable-frame")))
    expect (tab.bounding_box(css("#diagram")).width - width).abs() < 0.01
  }

  expect reached.has("Battery +") and reached.has("Left ground lug")
}

// At this zoom, the frame's edge cuts through the point.
test "a click on a point that's partly out of view doesn't move the diagram" {
  tab = open_trailer(:basic, 1, screen: low_window)
  tab.click("Zoom in")
  wait(1s)
  place = tab.bounding_box(css("#diagram"))
  tab.point_at(css("#diagram"), 895, 320)
  tab.pointer_down()
  tab.pointer_up()
  wait(1s)
  expect probes(tab)[0] == "Frame" and tab.bounding_box(css("#diagram")) == place
}

test "in a long replay, Next trailer covers no part of the check that's tabbed to" {
  set_time_limit(120s)
  tab = open_trailer(:basic, 1, screen: low_window)
  for point in Point.all[..10] { tab.click(point.label) }
  give_up(tab)
  tab.focus(css(".timeline li:first-child button"))
  for _ in 0..10 {
    tab.press("tab")
    expect not tab.bounding_box(css(".timeline :focus")).overlaps(tab.bounding_box("Next trailer"))
  }
}

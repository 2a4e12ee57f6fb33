import test_tabs { BrowserTab, css }
import ./layout { Spot, spot }

// Fingers go by pixels from the frame's corner, which holds still while the diagram moves.
pub fn middle_of(tab: BrowserTab, target: Str) -> Spot {
  (box, frame) = (tab.bounding_box(target), tab.bounding_box(css(".floor")))
  spot(box.x + box.width / 2.0 - frame.x, box.y + box.height / 2.0 - frame.y)
}

pub fn put_finger(tab: BrowserTab, finger: Int, at: Spot) {
  tab.finger_down(css(".floor"), at.x, at.y, finger: finger)
}

pub fn slide_finger(tab: BrowserTab, finger: Int, from: Spot, right: F64, down: F64) {
  tab.finger_move(css(".floor"), from.x + right, from.y + down, finger: finger)
}

// How far a zoomed diagram has to move to show the control that the keyboard has reached.
import page
import extra/gestures { Motion }
import ./landmarks { box_of }

// A click or a tap gives a control the focus too, but that focus isn't :focus-visible.
const keyboard_focus = "{landmarks.diagram} :focus-visible"

// How many pixels are kept clear round the control.
const margin = 12.0

pub fn is_from_keyboard() -> Bool { page.exists(keyboard_focus) }

pub fn motion_into_view() -> Motion? {
  control = try page.rect(keyboard_focus)
  (frame, picture) = (box_of(landmarks.zoom_frame), box_of(landmarks.diagram))
  buttons = box_of(landmarks.zoom_buttons)

  // It goes above the zoom buttons, or beside them if the picture can't be moved up that far.
  room_below = picture.y + picture.height - control.y - control.height
  is_low = room_below < frame.y + frame.height - buttons.y
  right = if is_low { buttons.x } else { frame.x + frame.width }
  dx = shift_between(frame.x, right, control.x, control.width)
  dy = shift_between(frame.y, buttons.y, control.y, control.height)
  Motion { x: frame.x + dx, y: frame.y + dy, dx, dy }
}

// The least that a control has to move to lie between two edges. One that can't goes in the middle.
fn shift_between(low: F64, high: F64, start: F64, size: F64) -> F64 {
  (least, most) = (low + margin - start, high - margin - size - start)
  if least > most { (least + most) / 2.0 } else { 0.0.clamp(least, most) }
}

// What the pointers on the diagram are doing, which settles what happens when they're lifted.
//
// The first finger of a pinch lands just as a tap does. So nothing is pressed, picked up or put
// down until a pointer lifts, and a second finger calls all of that off.
import browser
import page
import extra/gestures { Motion }
import ../circuit/wiring { Point }
import ../state/meter { Probe }
import ./landmarks
import ./layout { Spot, spot }

// `press` is left to the browser's own click. So is `scroll_page`, a finger's drag on an unzoomed
// diagram, which the browser may yet take for a tap if it's short. `tip` is in the diagram's units.
pub type Intent =
  | elsewhere
  | press
  | place_black(Point)
  | pick_up(Probe)
  | carry(probe: Probe, tip: Spot)
  | move_view
  | scroll_page

pub var intent = Intent.elsewhere
var pointers = gestures.Pointers.new()

pub live is_on_probe = @intent is :pick_up(_) | :carry(_, _)

pub fn forget() { (@intent, @pointers) = (:elsewhere, gestures.Pointers.new()) }

pub fn land(event: browser.PointerEvent, is_zoomed: Bool) {
  if event.button != 0 { return }

  // The browser doesn't report every lift, but it does say when no other finger is down.
  if event.is_primary { forget() }
  alone = intent_of(event)

  // A mouse can't pinch, so here it can only click. Asking where it is would also move every page
  // test into Chromium.
  if event.pointer_type == "mouse" and not is_zoomed and alone is :elsewhere | :press { return }
  @pointers.press(plain(event))
  if @pointers.count() == 1 {
    @intent = alone
  } else if @intent != :elsewhere or alone != :elsewhere {
    @intent = :move_view
  }
}

// Returns how the view should move, in the window's pixels. A slip of a few pixels isn't a motion.
pub fn move(event: browser.PointerEvent, is_zoomed: Bool) -> Motion? {
  if @pointers.count() == 0 { return none }
  motion = try @pointers.move(plain(event))
  match @intent {
    :pick_up(probe) => carry(probe, layout.tip_at(meter.hookup.point_of(probe)), motion)
    :carry(probe, tip) => carry(probe, tip, motion)
    :press | :place_black(_) | :scroll_page => {
      @intent = if is_zoomed { :move_view } else { :scroll_page }
    }
    :elsewhere | :move_view => {}
  }

  if @intent == :move_view { motion } else { none }
}

pub fn lift(event: browser.PointerEvent) {
  if @pointers.count() == 0 { return }
  @pointers.lift(plain(event))
  match @intent {
    :place_black(point) => meter.touch(:black, point)
    :pick_up(probe) => meter.pick_up(probe)

    // A probe that's let go away from any point springs back.
    :carry(probe, tip) => if layout.point_near(tip) is some(point) { meter.touch(probe, point) }
    :elsewhere | :press | :move_view | :scroll_page => return
  }

  forget()
}

pub fn cancel(event: browser.PointerEvent) {
  if @pointers.count() == 0 { return }
  @pointers.cancel(plain(event))
  if @intent != :move_view { forget() }
}

// A finger's long press is a right click too, but the browser reports it before the finger lifts.
pub fn right_click(point: Point) {
  if @pointers.count() == 0 {
    meter.touch(:black, point)
  } else if @intent is :press | :scroll_page {
    @intent = :place_black(point)
  }
}

fn carry(probe: Probe, tip: Spot, motion: Motion) {
  box = page.rect(landmarks.diagram) else return
  scale = layout.width / box.width
  @intent = :carry(probe, spot(tip.x + motion.dx * scale, tip.y + motion.dy * scale))
}

fn intent_of(event: browser.PointerEvent) -> Intent {
  shape = shape_under(event) else return :elsewhere
  for probe in Probe.all {
    if shape.matches(landmarks.on_grip_of(probe)) { return :pick_up(probe) }
  }

  if shape.matches(landmarks.on_floor) { :press } else { :elsewhere }
}

// The browser moves a touch toward a nearby button, even if a probe's handle is right under it. On
// a phone a handle is 3 px wide, so this looks a little to each side as well.
fn shape_under(event: browser.PointerEvent) -> Element? {
  if event.pointer_type != "mouse" {
    for aside in [0.0, -2.0, 2.0] {
      shape = document.element_from_point(event.client_x + aside, event.client_y) else continue
      if shape.matches(landmarks.on_pressable_or_grip) { return shape }
    }
  }

  event.target?.as<Element>()
}

fn plain(event: browser.PointerEvent) -> PointerEvent {
  PointerEvent {
    id: event.pointer_id,
    x: event.client_x,
    y: event.client_y,
    client_x: event.client_x,
    client_y: event.client_y,
    touch: event.pointer_type != "mouse",
  }
}

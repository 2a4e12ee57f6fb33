// Passes the browser's pointer events to gesture.stet, and decides which of them go any further.
//
// Zoomable can't share a pointer with a control inside it. So it isn't told of a finger on one, and
// as it would then take half of a pinch for a pan, this moves the view in its place.
import browser
import ./gesture
import ./landmarks
import ./viewport { Viewport }

pub view PointerArea(is_disabled: Bool, edit viewport: Viewport, children: view(), ...div) {
  // This is noted afresh as each pointermove sets out, and is read only when that same event ends.
  var before_move = Viewport {}

  task forget_gesture {
    restart on is_disabled

    gesture.forget()
  }

  fn land(event: browser.PointerEvent) {
    gesture.land(event, @viewport.is_zoomed())
    @viewport.is_steered = true

    // Zoomable would drag the diagram along with a probe, and zoom in for two presses of a control.
    if gesture.is_on_probe or is_on_enabled_control(event) { event.stop_propagation() }
  }

  // Zoomable has to hear each move, or it would take two quick pans for a double tap. It has had
  // its turn by now, so this writes over whatever it has done.
  fn follow(event: browser.PointerEvent) {
    motion = gesture.move(event, @viewport.is_zoomed()) else return
    @viewport = @before_move.steered_by(motion)
  }

  fn lift(event: browser.PointerEvent) {
    gesture.lift(event)

    // The last of a pan may not have been drawn yet, and mustn't glide.
    if gesture.intent != :move_view { allow_glide() }
  }

  // The browser may take the end of a pan for a click.
  fn screen_click(event: browser.PointerEvent) {
    is_end_of_pan = event.detail > 0 and gesture.intent == :move_view
    if is_end_of_pan { event.stop_propagation() } else { allow_glide() }
  }

  fn allow_glide() { @viewport.is_steered = false }

  // Most of these are on the window, since a pinch's other finger may land outside the frame.
  fn listen(area: HTMLElement) {
    window.on_pointerdown(event => land(event), capture: true)
    window.on_pointermove(_ => @before_move = @viewport, capture: true)
    window.on_pointermove(event => follow(event))
    window.on_pointerup(event => lift(event))
    window.on_pointercancel(event => gesture.cancel(event))
    area.on_click(event => screen_click(event), capture: true)
    area.on_keydown(_ => allow_glide(), capture: true)
  }

  // Preventing touchstart keeps a probe's drag from becoming a scroll. touch-action would do that
  // only for the whole <svg>, by which the page couldn't then be scrolled.
  <div
    on.mount={listen(element)}
    on.touchstart={if gesture.is_on_probe { event.prevent_default() }}
    ...
  >
    children()
  </div>
}

fn is_on_enabled_control(event: browser.PointerEvent) -> Bool {
  event.target?.as<Element>()?.closest(landmarks.enabled_pressable) is not none
}

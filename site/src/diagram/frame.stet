// The frame in which the diagram is zoomed and panned.
import browser
import page
import extra/gestures { Motion }
import extra/zoomable { Zoom, Zoomable }
import extra/zoomable/zoom { Extent }
import ./gesture

const most_zoom = 4.0

pub view Frame(is_disabled: Bool, children: view()) {
  var shown = Zoom.new()
  live is_zoomed = @shown.scale > 1.0

  // Zoomable isn't told of a finger on a control, so it would take half of a pinch for a pan. This
  // follows every finger, and is written over whatever Zoomable has done.
  var steered: Zoom? = none

  task forget_gesture {
    restart on is_disabled

    gesture.forget()
  }

  fn steer(from: Zoom, motion: Motion) {
    (some(frame), some(picture)) =
      (page.rect(".zoomable-frame"), page.rect(".zoomable-fit")) else return
    var moved = from
    moved.follow(
      Motion { ..motion, x: motion.x - frame.x, y: motion.y - frame.y },
      Extent(frame.width, picture.width),
      Extent(frame.height, picture.height),
      most_zoom,
    )
    (@shown, @steered) = (moved, moved)
  }

  fn land(event: browser.PointerEvent) {
    gesture.land(event, @is_zoomed)
    @steered = @shown

    // Otherwise the whole diagram would be dragged too.
    if gesture.is_on_probe { event.stop_propagation() }
  }

  fn follow(event: browser.PointerEvent) {
    motion = gesture.move(event, @is_zoomed) else return
    steer(@steered else @shown, motion)
  }

  // The browser may take the end of a pan for a click.
  fn screen_click(event: browser.PointerEvent) {
    if event.detail > 0 and gesture.intent == :move_view { event.stop_propagation() }
  }

  // Most of these are on the window, since a pinch's other finger may land outside the frame.
  fn listen(floor: HTMLElement) {
    window.on_pointerdown(event => land(event), capture: true)
    window.on_pointermove(event => follow(event))
    window.on_pointerup(event => gesture.lift(event))
    window.on_pointercancel(event => gesture.cancel(event))
    floor.on_click(event => screen_click(event), capture: true)
  }

  // Preventing touchstart keeps a probe's drag from becoming a scroll. touch-action would do that
  // only for the whole <svg>, by which the page couldn't then be scrolled.
  <div
    class="floor"
    class.steered={@steered == @shown}
    on.mount={listen(element)}
    on.touchstart={if gesture.is_on_probe { event.prevent_default() }}
  >
    <Zoomable label="Trailer" zoom={edit @shown} most={most_zoom} fills={true}>children()</Zoomable>
  </div>
}

// The frame in which the diagram is zoomed and panned.
import browser
import page
import extra/gestures { Motion }
import extra/zoomable { Zoom, Zoomable }
import extra/zoomable/zoom { Extent }
import ./gesture
import ./landmarks { box_of }

const most_zoom = 4.0

// A click or a tap gives a control the focus too, but that focus isn't :focus-visible.
const keyboard_focus = "{landmarks.diagram} :focus-visible"

// How many pixels are kept clear round a control that the keyboard has reached.
const margin = 12.0

pub view Frame(is_disabled: Bool, children: view()) {
  var shown = Zoom.new()
  live is_zoomed = @shown.scale > 1.0

  // Zoomable isn't told of a finger on a control, so it would take half of a pinch for a pan. This
  // follows every finger, and is written over whatever Zoomable has done.
  var steered: Zoom? = none

  task forget_gesture {
    restart on is_disabled

    gesture.forget()
  }

  fn steer(from: Zoom, motion: Motion) {
    (frame, picture) = (box_of(landmarks.zoom_frame), box_of(landmarks.unzoomed_picture))
    var moved = from
    moved.follow(
      Motion { ..motion, x: motion.x - frame.x, y: motion.y - frame.y },
      Extent(frame.width, picture.width),
      Extent(frame.height, picture.height),
      most_zoom,
    )
    (@shown, @steered) = (moved, moved)
  }

  fn land(event: browser.PointerEvent) {
    gesture.land(event, @is_zoomed)
    @steered = @shown

    // Otherwise the whole diagram would be dragged too.
    if gesture.is_on_probe { event.stop_propagation() }
  }

  fn follow(event: browser.PointerEvent) {
    motion = gesture.move(event, @is_zoomed) else return
    steer(@steered else @shown, motion)
  }

  fn follow_focus() {
    if not @is_zoomed or not page.exists(keyboard_focus) { return }

    // This ends any glide, so that the control is measured where it comes to rest.
    @steered = @shown
    await next_draw()
    control = page.rect(keyboard_focus) else return
    (frame, picture) = (box_of(landmarks.zoom_frame), box_of(landmarks.diagram))
    buttons = box_of(landmarks.zoom_buttons)

    // It goes above the zoom buttons, or beside them if the picture can't be moved up that far.
    room_below = picture.y + picture.height - control.y - control.height
    is_low = room_below < frame.y + frame.height - buttons.y
    right = if is_low { buttons.x } else { frame.x + frame.width }
    dx = shift_between(frame.x, right, control.x, control.width)
    dy = shift_between(frame.y, buttons.y, control.y, control.height)
    steer(@shown, Motion { x: frame.x + dx, y: frame.y + dy, dx, dy })

    // The browser has scrolled the page for where the control used to be.
    await next_draw()
    document.active_element?.scroll_into_view(block: :nearest)
  }

  // The browser may take the end of a pan for a click.
  fn screen_click(event: browser.PointerEvent) {
    if event.detail > 0 and gesture.intent == :move_view { event.stop_propagation() }
  }

  // Most of these are on the window, since a pinch's other finger may land outside the frame.
  fn listen(floor: HTMLElement) {
    window.on_pointerdown(event => land(event), capture: true)
    window.on_pointermove(event => follow(event))
    window.on_pointerup(event => gesture.lift(event))
    window.on_pointercancel(event => gesture.cancel(event))
    floor.on_click(event => screen_click(event), capture: true)
  }

  // Preventing touchstart keeps a probe's drag from becoming a scroll. touch-action would do that
  // only for the whole <svg>, by which the page couldn't then be scrolled.
  <div
    class={landmarks.floor_class}
    class.steered={@steered == @shown}
    on.mount={listen(element)}
    on.focusin={await follow_focus()}
    on.touchstart={if gesture.is_on_probe { event.prevent_default() }}
  >
    <Zoomable label="Trailer" zoom={edit @shown} most={most_zoom} fills={true}>children()</Zoomable>
  </div>
}

// The least that a control has to move to lie between two edges. One that can't goes in the middle.
fn shift_between(low: F64, high: F64, start: F64, size: F64) -> F64 {
  (least, most) = (low + margin - start, high - margin - size - start)
  if least > most { (least + most) / 2.0 } else { 0.0.clamp(least, most) }
}

// The frame in which the diagram is zoomed and panned.
import browser
import extra/zoomable { Zoomable }
import ./focus
import ./landmarks
import ./pointer_area { PointerArea }
import ./viewport { Viewport, most_zoom }

pub view Frame(is_disabled: Bool, children: view()) {
  var shown = Viewport {}

  fn follow_focus() {
    if not @shown.is_zoomed() or not focus.is_from_keyboard() { return }

    // This ends any glide, so that the control is measured where it comes to rest.
    @shown.is_steered = true
    await next_draw()
    @shown = @shown.steered_by(focus.motion_into_view() else return)

    // The browser has scrolled the page for where the control used to be.
    await next_draw()
    document.active_element?.scroll_into_view(block: :nearest)
  }

  <PointerArea
    class={landmarks.floor_class}
    class.steered={@shown.is_steered}
    is_disabled={is_disabled}
    viewport={edit @shown}
    on.focusin={await follow_focus()}
  >
    <Zoomable label="Trailer" zoom={edit @shown.zoom} most={most_zoom} fills={true}>
      children()
    </Zoomable>
  </PointerArea>
}

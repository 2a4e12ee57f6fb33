// A part of the diagram that works as a button, for the pointer and for the keyboard.
pub view Pressable(is_disabled: Bool, on.press, children: view(), ...g) {
  fn press() {
    if not is_disabled { on.press() }
  }

  // The diagram's frame would take two quick presses as a wish to zoom in.
  fn keep_from_zooming(event: PointerEvent) {
    if not is_disabled { event.stop_propagation() }
  }

  <g
    class="pressable"
    role="button"
    tabindex={if is_disabled { -1 } else { 0 }}
    aria-disabled={is_disabled}
    on.pointerdown={keep_from_zooming(event)}
    on.click={press()}
    on.keydown.enter.prevent={press()}
    on.keydown.space.prevent={press()}
    ...
  >
    children()
  </g>
}

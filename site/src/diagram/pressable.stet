import ./landmarks

// A part of the diagram that works as a button, for the pointer and for the keyboard. A key that's
// held is one press. So is a double click, except on a toggle, where it means off and on again.
pub view Pressable(is_disabled: Bool, is_toggle: Bool = false, on.press, children: view(), ...g) {
  fn press(is_repeat: Bool) {
    if not is_disabled and not is_repeat { on.press() }
  }

  <g
    class={landmarks.pressable_class}
    role="button"
    tabindex={if is_disabled { -1 } else { 0 }}
    aria-disabled={is_disabled}
    on.click={press(event.click_count > 1 and not is_toggle)}
    on.keydown.enter.prevent={press(event.repeat)}
    on.keydown.space.prevent={press(event.repeat)}
    ...
  >
    children()
  </g>
}

// A part of the diagram that works as a button, for the pointer and for the keyboard.
pub view Pressable(is_disabled: Bool, on.press, children: view(), ...g) {
  fn press() {
    if not is_disabled { on.press() }
  }

  <g
    class="pressable"
    role="button"
    tabindex={if is_disabled { -1 } else { 0 }}
    aria-disabled={is_disabled}
    on.click={press()}
    on.keydown.enter.prevent={press()}
    on.keydown.space.prevent={press()}
    ...
  >
    children()
  </g>
}

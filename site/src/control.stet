// A button that can't always be pressed. A browser takes the focus away from one that's `disabled`,
// and someone at the keyboard would lose their place.
pub view Control(is_enabled: Bool, on.press, children: view(), ...button) {
  <button aria-disabled={not is_enabled} on.click={if is_enabled { on.press() }} ...>
    children()
  </button>
}

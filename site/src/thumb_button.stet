// A button that works while another finger is on the screen, when a browser makes no click.
import ./steering

pub view ThumbButton(on.press, children: view(), ...button) {
  // Whether a finger has just come up inside the button. One that scrolls the page never does.
  var is_tapped = false

  <button
    on.click={on.press()}
    on.pointerup={
      @is_tapped = event.touch and 0.0 <= event.x <= event.width and 0.0 <= event.y <= event.height
    }
    on.touchend={
      if not @is_tapped { return }
      @is_tapped = false

      // A lone finger's tap would go on to be a click as well.
      event.prevent_default()
      steering.forget_fresh_keys_and_grip()
      on.press()
    }
    ...
  >
    children()
  </button>
}

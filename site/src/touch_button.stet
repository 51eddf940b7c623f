// A button that also answers a tap while another finger is down, when a browser sends no click.
import browser
import ./tap { Tap }

// A finger that's lifted further than this from where it landed, in pixels, has swiped.
const tap_distance = 24.0

pub view TouchButton(on.press: Tap, children: view(), ...button) {
  // Each finger that's down on the button, by its id.
  var landings = Map<Int, Tap>()

  // Whether another finger has landed, anywhere, since the first of those that are down.
  var are_fingers_several = false

  // Whether the latest tap has already pressed the button, as its finger lifted. A browser that
  // sends a click for it after all would press it twice, so that click has to be stopped.
  var was_pressed_on_lift = false

  fn land(pointer: PointerEvent) {
    @was_pressed_on_lift = false
    if pointer.touch { @landings[pointer.id] = Tap.from_handler(pointer) }
  }

  // A swipe that scrolls the page is canceled, and never lifted.
  fn lift(finger: PointerEvent) {
    landing = @landings.swap_remove(finger.id) else return
    lifted = Tap.from_handler(finger)
    @was_pressed_on_lift =
      @are_fingers_several and landing.place.distance_to(lifted.place) <= tap_distance
    if @was_pressed_on_lift { on.press(lifted) }
  }

  <button
    ...
    on.mount={document.on_pointerdown(press => @are_fingers_several = not press.is_primary)}
    on.click={on.press(Tap.from_handler(event))}
    on.pointerdown={land(event)}
    on.pointercancel={_ = @landings.swap_remove(event.id)}
    on.pointerup={lift(event)}
    on.touchend={if @was_pressed_on_lift { event.prevent_default() }}
  >
    children()
  </button>
}

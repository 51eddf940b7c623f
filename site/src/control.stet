// A button that also answers a tap while another finger is down, when a browser sends no click.
import browser
import ./rules/point { Point, point }

// A finger that's lifted further than this from where it landed, in pixels, has swiped.
const tap_distance = 24.0

pub view Control(on.press: PointerEvent, children: view(), ...button) {
  var landings = Map<Int, Point>()
  var is_answered = false

  // Whether another finger has landed, anywhere, since the first of those that are down.
  var are_fingers_several = false

  fn land(pointer: PointerEvent) {
    @is_answered = false
    if pointer.touch { @landings[pointer.id] = place_of(pointer) }
  }

  // A swipe that scrolls the page is canceled, and never lifted.
  fn lift(finger: PointerEvent) {
    landing = @landings.swap_remove(finger.id) else return
    @is_answered = @are_fingers_several and landing.distance_to(place_of(finger)) <= tap_distance
    if @is_answered { on.press(finger) }
  }

  <button
    ...
    on.mount={document.on_pointerdown(press => @are_fingers_several = not press.is_primary)}
    on.click={on.press(event)}
    on.pointerdown={land(event)}
    on.pointercancel={_ = @landings.swap_remove(event.id)}
    on.pointerup={lift(event)}
    // This stops the click, in any browser that would send one after all.
    on.touchend={if @is_answered { event.prevent_default() }}
  >
    children()
  </button>
}

fn place_of(finger: PointerEvent) -> Point { point(finger.client_x, finger.client_y) }

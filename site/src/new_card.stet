// The question that New card asks. In a short window its Start over opens under the finger, so a
// tap that only repeats the last one isn't an answer.
import browser
import widgets/dialog
import ./show
import ./tap { Tap }

// A tap repeats one that ended this recently and this near. That's a second, with some to spare,
// and a fingertip's width in pixels.
const repeat_ms = 1250.0
const repeat_distance = 60.0

// The end of the tap on New card, or of its latest repeat.
var last_tap: Tap? = none

// A press counts from when it began, however long it's held. A screen reader may click without one.
var pressed_at: F64? = none

pub action ask(tap: Tap) {
  skip if running

  @last_tap = tap
  detail = "This card's panels and stamp will be lost."
  if await dialog.confirm(
    "Start a new card?",
    detail: detail,
    accept: "Start over",
    is_destructive: true,
  ) {
    show.start_over()
  }
}

pub view Question() {
  <div on.mount={listen(element)}><dialog.ConfirmDialog/></div>
}

fn listen(holder: HTMLElement) {
  document.on_pointerdown(press => @pressed_at = press.time_stamp)
  document.on_pointerup(lift => note_repeat(Tap.from_listener(lift)))
  holder.on_click(click => ignore_repeat(click), capture: true)
}

fn note_repeat(lift: Tap) {
  if is_repeat(lift) { @last_tap = lift }
}

fn ignore_repeat(click: browser.PointerEvent) {
  is_by_key = click.detail == 0
  is_yes = click.target?.as<Element>()?.closest(".danger") is not none
  if is_yes and not is_by_key and is_repeat(Tap.from_listener(click)) { click.stop_propagation() }
  @pressed_at = none
}

fn is_repeat(tap: Tap) -> Bool {
  last = @last_tap else return false
  (@pressed_at else tap.time) - last.time <= repeat_ms
    and tap.place.distance_to(last.place) <= repeat_distance
}

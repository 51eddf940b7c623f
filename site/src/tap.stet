// Where and when a finger or a mouse's button went down or came up.
import browser
import ./rules/point { Point, point }

// It's in the window's pixels, and the milliseconds of the page's frames.
pub data Tap { place: Point, time: F64 }

// A view's handler gets Stet's own record of an event, and a listener gets the browser's.
pub fn Tap.from_handler(event: PointerEvent) -> Tap {
  Tap { place: point(event.client_x, event.client_y), time: event.time_stamp }
}

pub fn Tap.from_listener(event: browser.PointerEvent) -> Tap {
  Tap { place: point(event.client_x, event.client_y), time: event.time_stamp }
}

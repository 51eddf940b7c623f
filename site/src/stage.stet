// The canvas that shows the street.
import browser
import ./art/pen { Pen }
import ./art/scene
import ./rules/playback { Playback }
import ./rules/point { point }
import ./rules/street
import ./show

// More pixels than this would cost frames, and hardly look sharper.
const most_pixels_across = 2200

pub view Stage() {
  <canvas
    id="street"
    role="img"
    aria-label="A traffic warden between two samba schools. Lead him with the pointer or the arrow keys."
    on.pointerdown={follow(event)}
    on.pointermove={follow(event)}
    on.mount={await animate(element)}
  ></canvas>
}

pub fn follow(event: PointerEvent) {
  claim Playback.lead_to.calls.size == 1
  claim before Playback.lead_to(_, place) {
    identical(place, point(event.x * 1000.0 / event.width, event.y * 600.0 / event.height))
  }

  show.lead_to(point(event.x * street.width / event.width, event.y * street.height / event.height))
}

pub fn animate(canvas: HTMLCanvasElement) {
  var last_frame = await Window.next_frame()
  loop {
    now = await Window.next_frame()
    show.advance((now - last_frame) / 1000.0)
    last_frame = now
    fit_to_screen(canvas)
    pen = Pen.on(canvas, street.width) else return
    scene.draw(pen, show.playback.parade, show.playback.goal.point())
  }
}

fn fit_to_screen(canvas: HTMLCanvasElement) {
  width = (F64(canvas.client_width) * max(window.device_pixel_ratio, 1.5)).to_int_clamped(
    2,
    most_pixels_across,
  )
  if canvas.width == width { return }
  canvas.width = width
  canvas.height = (F64(width) * street.height / street.width).floor()
}

// What Save card does.
import browser
import widgets/toasts
import ./art/pen { Pen }
import ./art/poster
import ./show

pub action download() {
  skip if running

  canvas = document.create_element("canvas")
  canvas.width = poster.width * 3.0
  canvas.height = poster.height * 3.0
  if Pen.on(canvas, poster.width) is some(pen) { poster.draw(pen, show.playback.parade.card) }
  match await canvas.blob("image/png") {
    some(picture) => Files.download(File([picture], "in-case-of-samba.png"))
    none => toasts.show("This browser couldn't make the picture.", kind: :error)
  }
}

// The buttons in the card's header, and the keys.
import browser
import icons { Icon }
import widgets/shortcuts { Command }
import widgets/toasts
import ./art/pen { Pen }
import ./art/poster
import ./control { Control }
import ./new_card
import ./rules/point { point }
import ./show
import ./sound

type Order = left | right | up | down | whistle | pause

const key_step = 34.0

const commands = [
  Command { id: Order.left, label: "Lead him left", keys: "left" },
  Command { id: Order.right, label: "Lead him right", keys: "right" },
  Command { id: Order.up, label: "Lead him up", keys: "up" },
  Command { id: Order.down, label: "Lead him down", keys: "down" },
  Command { id: Order.whistle, label: "Whistle", keys: "w" },
  Command { id: Order.pause, label: "Pause or play", keys: "p" },
]

var listener = shortcuts.Listener()

pub fn press(key: KeyEvent) {
  order = @listener.press(key, commands) else return
  match order {
    :left => nudge(-1, 0)
    :right => nudge(1, 0)
    :up => nudge(0, -1)
    :down => nudge(0, 1)
    :whistle => show.blow_whistle()
    :pause => if not key.repeat { show.toggle_pause() }
  }
}

fn nudge(x: F64, y: F64) {
  show.lead_to(show.playback.goal.point() + point(x, y) * key_step)
}

action save_card() {
  skip if running

  canvas = document.create_element("canvas")
  canvas.width = poster.width * 3.0
  canvas.height = poster.height * 3.0
  if Pen.on(canvas, poster.width) is some(pen) { poster.draw(pen, show.playback.parade.card) }
  match await canvas.blob("image/png") {
    some(picture) => Files.download(File([picture], "in-case-of-samba.png"))
    none => toasts.show("This browser couldn't make the picture.", kind: :error)
  }
}

pub view Controls() {
  <div class="controls">
    <Control aria-pressed={sound.is_on} on.press={sound.toggle()}>
      <Icon name={if sound.is_on { icons.volume_2 } else { icons.volume_x }}/>"Sound"
    </Control>
    <Control aria-keyshortcuts="w" on.press={show.blow_whistle()}>
      <span class="keyed" aria-hidden="true"><Icon name={icons.megaphone}/><kbd>"W"</kbd></span>
      "Whistle"
    </Control>
    <Control aria-keyshortcuts="p" on.press={show.toggle_pause()}>
      <Icon name={if show.playback.is_paused { icons.play } else { icons.pause }}/>
      <span class="changing" data-longest="Pause">
        if show.playback.is_paused { "Play" } else { "Pause" }
      </span>
    </Control>
    <Control on.press={save_card()}><Icon name={icons.download}/>"Save card"</Control>
    <Control on.press={new_card.ask(value)}><Icon name={icons.rotate_ccw}/>"New card"</Control>
  </div>
}

// The keys that lead him, whistle and pause.
import widgets/shortcuts { Command }
import ./rules/point { point }
import ./show

type Order = left | right | up | down | whistle | pause

const key_step = 34.0

const commands = [
  Command { id: Order.left, label: "Lead him left", keys: "left" },
  Command { id: Order.right, label: "Lead him right", keys: "right" },
  Command { id: Order.up, label: "Lead him up", keys: "up" },
  Command { id: Order.down, label: "Lead him down", keys: "down" },
  Command { id: Order.whistle, label: "Whistle", keys: "w" },
  Command { id: Order.pause, label: "Pause or play", keys: "p" },
]

var listener = shortcuts.Listener()

pub fn press(key: KeyEvent) {
  order = @listener.press(key, commands) else return
  match order {
    :left => nudge(-1, 0)
    :right => nudge(1, 0)
    :up => nudge(0, -1)
    :down => nudge(0, 1)
    :whistle => show.blow_whistle()
    :pause => if not key.repeat { show.toggle_pause() }
  }
}

fn nudge(x: F64, y: F64) {
  show.lead_to(show.playback.goal.point() + point(x, y) * key_step)
}

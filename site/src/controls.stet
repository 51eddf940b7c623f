// The five buttons in the card's header.
import icons { Icon }
import ./new_card
import ./save_card
import ./show
import ./sound
import ./touch_button { TouchButton }

pub view Controls() {
  <div class="controls">
    <TouchButton aria-pressed={sound.is_on} on.press={sound.toggle()}>
      <Icon name={if sound.is_on { icons.volume_2 } else { icons.volume_x }}/>"Sound"
    </TouchButton>
    <TouchButton aria-keyshortcuts="w" on.press={show.blow_whistle()}>
      <span class="keyed" aria-hidden="true"><Icon name={icons.megaphone}/><kbd>"W"</kbd></span>
      "Whistle"
    </TouchButton>
    <TouchButton aria-keyshortcuts="p" on.press={show.toggle_pause()}>
      <Icon name={if show.playback.is_paused { icons.play } else { icons.pause }}/>
      <span data-longest="Pause">
        <span>
          if show.playback.is_paused { "Play" } else { "Pause" }
        </span>
      </span>
    </TouchButton>
    <TouchButton on.press={save_card.download()}>
      <Icon name={icons.download}/>"Save card"
    </TouchButton>
    <TouchButton on.press={new_card.ask(value)}>
      <Icon name={icons.rotate_ccw}/>"New card"
    </TouchButton>
  </div>
}

// The card's rubber stamp, or the place for it.
import ./art/poster { stamp_words }
import ./show

pub view RubberStamp() {
  live time = show.playback.parade.card.stamp

  <div
    class="stamp"
    class.stamped={@time is not none}
    role="status"
    data-longest={stamp_words(none)}
  >
    <span key={stamp_words(@time)}>{stamp_words(@time)}</span>
  </div>
}

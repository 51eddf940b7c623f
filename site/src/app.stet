import router
import storage
import tab
import widgets/dialog
import widgets/toasts
import ./art/poster { small_print }
import ./controls { Controls }
import ./gauge { Gauge }
import ./keeping
import ./keys
import ./new_card
import ./panels { Slot }
import ./report { Report }
import ./rules/notice { Notice, longest_words }
import ./rules/parade { Parade }
import ./rules/playback { Playback }
import ./rules/procedure { Procedure }
import ./show
import ./stage { Stage }
import ./stamp { RubberStamp }

// These cover every handler, including any that's added later. A card is thrown away only after a
// yes, the parade moves only with the frames, and only the pointer and the keys lead him.
claim before Playback.start_over(_) { dialog.confirm returned true }
claim before keeping.erase() { dialog.confirm returned true }
claim never uses Parade.tick except [stage.animate]
claim never uses Playback.lead_to except [stage.follow, keys.press]

// Apart from that yes, nothing is stored except by the function that's proved to lose no panel.
claim never uses Storage.set except [keeping.write, keeping.erase]

live notice = if show.warning == :showing {
  Notice.unkept
} else if show.playback.is_paused {
  Notice.paused
} else {
  Notice.about(show.playback.parade)
}

live other_tabs = storage.watch(keeping.prefix, on.outside_change: show.share_card())

// A tab hears nothing while it's frozen, so it catches up whenever it's shown.
task catch_up {
  run while tab.visible

  show.share_card()
}

task guard_card {
  run while show.is_card_unkept and not show.playback.parade.card.is_blank()

  await router.ask_before_leaving("Leave? This card's panels and stamp will be lost.")
}

view Page() {
  // No handler gets round those claims by replacing the whole state.
  claim never uses Playback.new except [show.playback]

  <div class="window" on.keydown={keys.press(event)}>
    <main class="safety-card light">
      <header>
        <hgroup>
          <h1>"In case of samba"</h1>
          <p>{small_print}</p>
        </hgroup>
        <RubberStamp/>
        <Controls/>
      </header>
      <div class="spread">
        <div class="stage">
          <p
            class="notice"
            class.unkept={@notice == :unkept}
            role="status"
            data-longest={longest_words}
          >
            <span>{@notice.words}</span>
          </p>
          <Stage/>
        </div>
        <Gauge/>
        <ol aria-label="Official procedure">
          for procedure in Procedure.all { <Slot procedure={procedure}/> }
        </ol>
      </div>
      if show.playback.open_report is some(procedure)
          and show.playback.parade.card.panel(procedure) is some(panel) {
        <Report procedure={procedure} shot={panel.shot} on.close={show.read_report(none)}/>
      }
      <new_card.Question/>
      <toasts.ToastList/>
    </main>
  </div>
}

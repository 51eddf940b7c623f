import router
import widgets/dialog
import widgets/toasts
import ./art/poster { small_print }
import ./controls { Controls }
import ./gauge { Gauge }
import ./panels { Slot }
import ./report { Report }
import ./rules/notice { Notice }
import ./rules/parade { Parade }
import ./rules/playback { Playback }
import ./rules/procedure { Procedure }
import ./show
import ./stage { Stage }

// These cover every handler, including any that's added later. A card is thrown away only after a
// yes, the parade moves only with the frames, and only the pointer and the keys lead him.
claim before Playback.start_over(_) { dialog.confirm returned true }
claim never uses Parade.tick except [stage.animate]
claim never uses Playback.lead_to except [stage.follow, controls.press]

live notice = if show.playback.is_paused {
  Notice.paused
} else {
  Notice.about(show.playback.parade)
}

// The card isn't stored, so leaving the page throws it away too.
task guard_card {
  run while show.playback.parade.card.filled_count() > 0

  await router.ask_before_leaving("Leave? This card's panels will be lost.")
}

view Page() {
  // No handler gets round those claims by replacing the whole state.
  claim never uses Playback.new except [show.playback]

  <main class="safety-card light" on.keydown={controls.press(event)}>
    <header>
      <hgroup>
        <h1>"In case of samba"</h1>
        <p>{small_print}</p>
      </hgroup>
      <Controls/>
    </header>
    <div class="spread">
      <div class="stage">
        <p class="notice" role="status">{@notice.words}</p>
        <Stage/>
      </div>
      <Gauge/>
      <ol aria-label="Official procedure">
        for procedure in Procedure.all { <Slot procedure={procedure}/> }
      </ol>
    </div>
    if show.playback.open_report is some(procedure)
        and show.playback.parade.card.panel(procedure) is some(panel) {
      <Report procedure={procedure} shot={panel.shot} on.close={show.read_report(none)}/>
    }
    <dialog.ConfirmDialog/>
    <toasts.ToastList/>
  </main>
}

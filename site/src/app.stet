import widgets/dialog
import widgets/toasts
import ./art/poster { small_print }
import ./controls { Controls }
import ./gauge { Gauge }
import ./panels { Slot }
import ./report { Report }
import ./rules/notice { Notice }
import ./rules/procedure { Procedure }
import ./show
import ./stage { Stage }

live notice = if show.is_paused { Notice.paused } else { Notice.about(show.parade) }

view Page() {
  <main class="safety-card light" on.keydown={controls.press(event)}>
    <header>
      <hgroup>
        <h1>"In case of samba"</h1>
        <p>{small_print}</p>
      </hgroup>
      <Controls/>
    </header>
    <div class="spread">
      <div class="stage">
        <p class="notice" role="status">{@notice.words}</p>
        <Stage/>
      </div>
      <Gauge/>
      <ol aria-label="Official procedure">
        for procedure in Procedure.all { <Slot procedure={procedure}/> }
      </ol>
    </div>
    if show.open_report is some(procedure) and show.parade.card.panel(procedure) is some(panel) {
      <Report procedure={procedure} shot={panel.shot} on.close={show.read_report(none)}/>
    }
    <dialog.ConfirmDialog/>
    <toasts.ToastList/>
  </main>
}

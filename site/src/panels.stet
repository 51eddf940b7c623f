// The numbered panels round the edge of the card.
import browser
import icons { Icon }
import json
import ./art/diagram { Labels }
import ./art/pen { Pen }
import ./rules/procedure { Procedure }
import ./rules/snapshot { Snapshot }
import ./show

pub view Slot(procedure: Procedure) {
  // The parade changes on every frame, and this keeps the panel from being redrawn as often.
  live panel = show.playback.parade.card.panel(procedure)

  <li class="panel" class.blank={@panel is none}>
    if @panel is some(panel) {
      <button class="print" aria-haspopup="dialog" on.click={show.read_report(procedure)}>
        // Another tab can bring a different picture with the same revision.
        <canvas
          key={json.encode(panel)}
          width="480"
          height="360"
          aria-hidden="true"
          on.mount={paint(element, procedure, panel.shot, labels_of(panel.revision))}
        ></canvas>
        <span class="caption">{procedure.caption}</span>
        if labels_of(panel.revision) == :number_and_revision {
          <span class="revision">"Rev. {panel.revision}"</span>
        }
      </button>
    }
    <div class="room">
      <span class="for-hint" data-longest={procedure.hint}></span>
      <span class="for-caption" data-longest={procedure.caption}></span>
      if @panel is none {
        <div class="placeholder"><Icon name={icons.camera}/>"Awaiting incident"</div>
        <span class="hint">{procedure.hint}</span>
      }
    </div>
    <b class="numeral" aria-hidden="true">"{procedure.number()}"</b>
  </li>
}

fn labels_of(revision: Int) -> Labels {
  if revision > 1 { :number_and_revision } else { :number }
}

// A browser may wipe a canvas, as when its GPU process restarts, and this then paints it again.
pub fn paint(canvas: HTMLCanvasElement, procedure: Procedure, shot: Snapshot, labels: Labels) {
  draw(canvas, procedure, shot, labels)
  canvas.on_contextrestored(_ => draw(canvas, procedure, shot, labels))
}

fn draw(canvas: HTMLCanvasElement, procedure: Procedure, shot: Snapshot, labels: Labels) {
  pen = Pen.on(canvas, diagram.width) else return
  diagram.draw(pen, procedure, shot, labels)
}

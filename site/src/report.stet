// A panel at full size, with the official account of how he came to be like that.
import browser
import json
import widgets/dialog
import ./panels
import ./rules/findings
import ./rules/procedure { Procedure }
import ./rules/school { School }
import ./rules/snapshot { Snapshot }
import ./rules/ticks { tick_seconds }

pub view Report(procedure: Procedure, shot: Snapshot, on.close) {
  <dialog.Dialog class="report" aria-label="Incident report" on.close={on.close()}>
    <canvas
      key={json.encode(shot)}
      width="1200"
      height="900"
      role="img"
      aria-label="The warden's pose"
      tabindex="-1"
      autofocus
      on.mount={panels.paint(element, procedure, shot, :unlabeled)}
    ></canvas>
    <div class="account">
      <p class="reference">
        "Figure {procedure.number()} · Observed at {(F64(shot.tick) * tick_seconds).to_fixed(1)} seconds"
      </p>
      <h2>{procedure.caption}</h2>
      <ul>
        for i, finding in findings.of(shot.nerves, official: shot.official) key i {
          school = finding.school()
          <li class.by-parrot={school == :parrot} class.by-pineapple={school == :pineapple}>
            <b>{finding.subject()}</b>
            <span>{finding.explanation()}</span>
          </li>
        }
      </ul>
      <p class="floats">
        for school in School.all {
          "The {school.name} was {findings.doing(shot.traffic, school)}. "
        }
        "The warden was calm."
      </p>
      <button class="primary" on.click={on.close()}>"Return to the intersection"</button>
    </div>
  </dialog.Dialog>
}

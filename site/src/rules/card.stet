// The safety card, which keeps the finest tangle that its camera has caught for each procedure.
import ./camera { Camera, is_clearly_finer }
import ./procedure { Procedure, procedure_count }
import ./snapshot { Snapshot }

pub data Panel { shot: Snapshot, revision: Int }

pub type Card {
  panels: [Panel?; procedure_count] = [none; procedure_count],
  pub readonly latest: Procedure? = none,
  camera: Camera = Camera(),
}
  // The camera can't see the panels, so a blank one fills as promptly whatever the others hold.
  claim every procedure: Procedure {
    if @camera.has_taken(procedure) { @panels[Int(procedure)] is not none }
  }

pub fn Card.new() -> Card { Card {} }

pub fn Card.panel(self, procedure: Procedure) -> read Panel? { @panels[Int(procedure)] }

pub fn Card.filled_count(self) -> Int { @panels.count(panel => panel is not none) }

// A panel stays as it was, or else shows exactly `shot`, which fits its caption and is a finer
// tangle than the one that it replaces.
pub spec fn Card.is_faithful(self, before: Card, procedure: Procedure, shot: Snapshot) -> Bool {
  identical(@panels[Int(procedure)], before.panels[Int(procedure)])
    or (@panel(procedure) is some(panel)
      and identical(panel.shot, shot)
      and procedure.is_shown_by(shot)
      and if before.panel(procedure) is some(replaced) {
        shot.tangle > replaced.shot.tangle
      } else {
        true
      })
}

pub spec fn Card.keeps_panels_of(self, before: Card) -> Bool {
  every procedure: Procedure {
    before.panel(procedure) is none or @panel(procedure) is not none
  }
}

pub fn Card.watch(edit self, shot: Snapshot) {
  claim every procedure: Procedure { @is_faithful(old self, procedure, shot) }

  // A fleeting moment always fills a blank panel, though the camera may have another ahead of it.
  claim every fleeting: Procedure {
    if fleeting.is_fleeting()
        and fleeting.is_shown_by(shot)
        and (old self).panel(fleeting) is none {
      any taken: Procedure {
        not (old @camera).has_taken(taken)
          and @camera.has_taken(taken)
          and ((old self).panel(taken) is not none or @latest == taken)
      }
    }
  }

  // A panel gives way only to a clearly finer tangle, and its revision counts on.
  claim every procedure: Procedure {
    if (old self).panel(procedure) is some(before) and @panel(procedure) is some(after) {
      identical(after, before)
        or (after.shot.tangle >= before.shot.tangle + 8 and after.revision == before.revision + 1)
    }
  }

  procedure = @camera.watch(shot) else return
  edit slot = @panels[Int(procedure)]
  if slot is some(panel) and not is_clearly_finer(shot, panel.shot.tangle) { return }
  slot = Panel { shot, revision: (slot?.revision else 0) + 1 }
  @latest = procedure
}

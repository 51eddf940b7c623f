// The safety card, which keeps the finest tangle that its camera has caught for each procedure.
import ./procedure { Procedure, procedure_count }
import ./snapshot { Snapshot }
import ./ticks { ticks_per_second }

// The camera rests between pictures, so that each one can be enjoyed.
const rest_ticks = 3 * ticks_per_second

// A tangle has to be this much finer than a panel's to replace it.
const margin = 8

pub data Panel { shot: Snapshot, revision: Int }

pub type Card {
  panels: [Panel?; procedure_count] = [none; procedure_count],
  pub readonly latest: Procedure? = none,
  ready_at: Int = 0,
  last_tangle: Int = 0,
  is_tangle_rising: Bool = false,
}

pub fn Card.new() -> Card { Card {} }

pub fn Card.panel(self, procedure: Procedure) -> read Panel? { @panels[Int(procedure)] }

pub fn Card.filled_count(self) -> Int { @panels.count(panel => panel is not none) }

// A panel stays as it was, or else shows exactly `shot`, which fits its caption and is a finer
// tangle than the one that it replaces.
pub spec fn Card.is_faithful(self, before: Card, procedure: Procedure, shot: Snapshot) -> Bool {
  identical(@panels[Int(procedure)], before.panels[Int(procedure)])
    or (@panel(procedure) is some(panel)
      and identical(panel.shot, shot)
      and procedure.is_shown_by(shot)
      and if before.panel(procedure) is some(replaced) {
        shot.tangle > replaced.shot.tangle
      } else {
        true
      })
}

pub spec fn Card.keeps_panels_of(self, before: Card) -> Bool {
  every procedure: Procedure {
    before.panel(procedure) is none or @panel(procedure) is not none
  }
}

pub fn Card.watch(edit self, shot: Snapshot) {
  claim every procedure: Procedure { @is_faithful(old self, procedure, shot) }

  // A fleeting moment always fills a blank panel, though another may be ahead of its own.
  claim every fleeting: Procedure {
    if fleeting.is_fleeting()
        and fleeting.is_shown_by(shot)
        and (old self).panel(fleeting) is none {
      @latest is some(taken) and (old self).panel(taken) is none and @panel(taken) is not none
    }
  }

  // The moment to catch is the top of a fling, just as he starts to untangle.
  is_peak = @is_tangle_rising and shot.tangle < @last_tangle
  if shot.tangle != @last_tangle { @is_tangle_rising = shot.tangle > @last_tangle }
  @last_tangle = shot.tangle

  procedure = @choose(shot, is_peak and shot.tick >= @ready_at) else return
  revision = (@panel(procedure)?.revision else 0) + 1
  @panels[Int(procedure)] = Panel { shot, revision }
  @latest = procedure
  @ready_at = shot.tick + rest_ticks
}

// A blank panel comes before a revision.
fn Card.choose(self, shot: Snapshot, is_good_moment: Bool) -> Procedure? {
  var to_revise: Procedure? = none
  for procedure in Procedure.all {
    if @panel(procedure) is some(panel) {
      is_finer = shot.tangle >= panel.shot.tangle + margin
      if is_good_moment and is_finer and procedure.is_shown_by(shot) { to_revise = procedure }
    } else if (is_good_moment or procedure.is_fleeting()) and procedure.is_shown_by(shot) {
      return procedure
    }
  }

  to_revise
}

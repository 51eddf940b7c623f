// The safety card, which keeps the finest tangle that its camera has caught for each procedure,
// and is stamped with his shortest round. merging.stet combines it with other tabs' cards.
import json { Json }
import ./camera { Camera, is_clearly_finer }
import ./procedure { Procedure, procedure_count }
import ./snapshot { Snapshot }

part merging

pub data Panel is Json { shot: Snapshot, revision: Int }

// In tenths of a second. Unison alone takes 30 seconds, so no round is shorter.
pub type RoundTime = Int where it >= 300

pub type Card {
  // The kept card's edition, when this tab last read it.
  pub readonly edition: Int = 0,
  panels: [Panel?; procedure_count] = [none; procedure_count],

  // The time that it's stamped with.
  pub readonly stamp: RoundTime? = none,
  pub readonly latest: Procedure? = none,
  pub readonly pictures_taken: Int = 0,
  camera: Camera = Camera(),
}
  // The camera can't see the panels, so a blank one fills as promptly whatever the others hold.
  claim every procedure: Procedure {
    if @camera.has_taken(procedure) { @panels[Int(procedure)] is not none }
  }

pub fn Card.new() -> Card {
  claim result.edition == 0 and every procedure: Procedure { result.panel(procedure) is none }
  claim result.stamp is none

  Card {}
}

pub fn Card.panel(self, procedure: Procedure) -> read Panel? { @panels[Int(procedure)] }

pub fn Card.filled_count(self) -> Int { @panels.count(panel => panel is not none) }

pub fn Card.is_blank(self) -> Bool { @filled_count() == 0 and @stamp is none }

pub fn Card.record(edit self, time: RoundTime) {
  claim is_shorter_of(@stamp, old @stamp, time)
  claim identical(self, Card { ..old self, stamp: @stamp })

  @stamp = shorter(@stamp, time)
}

// It's one of the two, and is blank or longer than neither.
pub spec fn is_shorter_of(stamp: RoundTime?, one: RoundTime?, other: RoundTime?) -> Bool {
  (stamp == one or stamp == other) and is_as_short(stamp, one) and is_as_short(stamp, other)
}

spec fn is_as_short(stamp: RoundTime?, other: RoundTime?) -> Bool {
  to_beat = other else return true
  stamp is some(time) and time <= to_beat
}

fn shorter(one: RoundTime?, other: RoundTime?) -> RoundTime? {
  first = one else return other
  second = other else return one
  if first <= second { one } else { other }
}

// A panel stays as it was, or else shows exactly `shot`, which fits its caption and is a finer
// tangle than the one that it replaces.
pub spec fn Card.is_faithful(self, before: Card, procedure: Procedure, shot: Snapshot) -> Bool {
  identical(@panels[Int(procedure)], before.panels[Int(procedure)])
    or (@panel(procedure) is some(panel)
      and identical(panel.shot, shot)
      and procedure.is_shown_by(shot)
      and if before.panel(procedure) is some(replaced) {
        shot.tangle > replaced.shot.tangle
      } else {
        true
      })
}

// No panel has gone blank, and the stamp is at least as short.
pub spec fn Card.keeps_panels_of(self, before: Card) -> Bool {
  is_as_short(@stamp, before.stamp) and every procedure: Procedure {
    before.panel(procedure) is none or @panel(procedure) is not none
  }
}

pub fn Card.watch(edit self, shot: Snapshot) {
  claim every procedure: Procedure { @is_faithful(old self, procedure, shot) }
  claim @edition == old @edition and @stamp == old @stamp
  claim if @pictures_taken == old @pictures_taken { identical(@panels, old @panels) }

  // A fleeting moment always fills a blank panel, though the camera may have another ahead of it.
  claim every fleeting: Procedure {
    if fleeting.is_fleeting()
        and fleeting.is_shown_by(shot)
        and (old self).panel(fleeting) is none {
      any taken: Procedure {
        not (old @camera).has_taken(taken)
          and @camera.has_taken(taken)
          and ((old self).panel(taken) is not none or @latest == taken)
      }
    }
  }

  // A panel gives way only to a clearly finer tangle, and its revision counts on.
  claim every procedure: Procedure {
    if (old self).panel(procedure) is some(before) and @panel(procedure) is some(after) {
      identical(after, before)
        or (after.shot.tangle >= before.shot.tangle + 8 and after.revision == before.revision + 1)
    }
  }

  procedure = @camera.watch(shot) else return
  edit slot = @panels[Int(procedure)]
  if slot is some(panel) and not is_clearly_finer(shot, panel.shot.tangle) { return }
  slot = Panel { shot, revision: (slot?.revision else 0) + 1 }
  @latest = procedure
  @pictures_taken += 1
}

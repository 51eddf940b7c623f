// The safety card, which keeps the finest tangle that its camera has caught for each procedure,
// and is stamped with his shortest round.
import json { Json }
import ./camera { Camera, is_clearly_finer }
import ./procedure { Procedure, procedure_count }
import ./snapshot { Snapshot }

pub data Panel is Json { shot: Snapshot, revision: Int }

// In tenths of a second. Unison alone takes 30 seconds, so no round is shorter.
pub type RoundTime = Int where it >= 300

// The card that the browser holds for all of its tabs. Each yes to New card gives it a new
// `edition`, which is how a tab tells a panel that was thrown away from one that has yet to be
// kept. Before any yes, and once the site's data has been cleared, that's 0.
pub data KeptCard {
  edition: Int = 0,
  panels: [Panel?; procedure_count] = [none; procedure_count],
  stamp: RoundTime? = none,
}

pub fn KeptCard.panel(self, procedure: Procedure) -> read Panel? { @panels[Int(procedure)] }

pub type Card {
  // The kept card's, when this tab last read it.
  pub readonly edition: Int = 0,
  panels: [Panel?; procedure_count] = [none; procedure_count],
  pub readonly stamp: RoundTime? = none,
  pub readonly latest: Procedure? = none,
  pub readonly pictures_taken: Int = 0,
  camera: Camera = Camera(),
}
  // The camera can't see the panels, so a blank one fills as promptly whatever the others hold.
  claim every procedure: Procedure {
    if @camera.has_taken(procedure) { @panels[Int(procedure)] is not none }
  }

pub fn Card.new() -> Card {
  claim result.edition == 0 and every procedure: Procedure { result.panel(procedure) is none }
  claim result.stamp is none

  Card {}
}

pub fn Card.panel(self, procedure: Procedure) -> read Panel? { @panels[Int(procedure)] }

pub fn Card.filled_count(self) -> Int { @panels.count(panel => panel is not none) }

pub fn Card.is_blank(self) -> Bool { @filled_count() == 0 and @stamp is none }

pub fn Card.record(edit self, time: RoundTime) {
  claim is_shorter_of(@stamp, old @stamp, time)
  claim identical(self, Card { ..old self, stamp: @stamp })

  @stamp = shorter(@stamp, time)
}

// It's one of the two, and is blank or longer than neither.
pub spec fn is_shorter_of(stamp: RoundTime?, one: RoundTime?, other: RoundTime?) -> Bool {
  (stamp == one or stamp == other) and is_as_short(stamp, one) and is_as_short(stamp, other)
}

spec fn is_as_short(stamp: RoundTime?, other: RoundTime?) -> Bool {
  to_beat = other else return true
  stamp is some(time) and time <= to_beat
}

fn shorter(one: RoundTime?, other: RoundTime?) -> RoundTime? {
  first = one else return other
  second = other else return one
  if first <= second { one } else { other }
}

// A panel stays as it was, or else shows exactly `shot`, which fits its caption and is a finer
// tangle than the one that it replaces.
pub spec fn Card.is_faithful(self, before: Card, procedure: Procedure, shot: Snapshot) -> Bool {
  identical(@panels[Int(procedure)], before.panels[Int(procedure)])
    or (@panel(procedure) is some(panel)
      and identical(panel.shot, shot)
      and procedure.is_shown_by(shot)
      and if before.panel(procedure) is some(replaced) {
        shot.tangle > replaced.shot.tangle
      } else {
        true
      })
}

// No panel has gone blank, and the stamp is at least as short.
pub spec fn Card.keeps_panels_of(self, before: Card) -> Bool {
  is_as_short(@stamp, before.stamp) and every procedure: Procedure {
    before.panel(procedure) is none or @panel(procedure) is not none
  }
}

pub fn Card.watch(edit self, shot: Snapshot) {
  claim every procedure: Procedure { @is_faithful(old self, procedure, shot) }
  claim @edition == old @edition and @stamp == old @stamp
  claim if @pictures_taken == old @pictures_taken { identical(@panels, old @panels) }

  // A fleeting moment always fills a blank panel, though the camera may have another ahead of it.
  claim every fleeting: Procedure {
    if fleeting.is_fleeting()
        and fleeting.is_shown_by(shot)
        and (old self).panel(fleeting) is none {
      any taken: Procedure {
        not (old @camera).has_taken(taken)
          and @camera.has_taken(taken)
          and ((old self).panel(taken) is not none or @latest == taken)
      }
    }
  }

  // A panel gives way only to a clearly finer tangle, and its revision counts on.
  claim every procedure: Procedure {
    if (old self).panel(procedure) is some(before) and @panel(procedure) is some(after) {
      identical(after, before)
        or (after.shot.tangle >= before.shot.tangle + 8 and after.revision == before.revision + 1)
    }
  }

  procedure = @camera.watch(shot) else return
  edit slot = @panels[Int(procedure)]
  if slot is some(panel) and not is_clearly_finer(shot, panel.shot.tangle) { return }
  slot = Panel { shot, revision: (slot?.revision else 0) + 1 }
  @latest = procedure
  @pictures_taken += 1
}

// Only a yes stores an edition, and no tab puts one back that has been cleared. So one that's new
// to this card is from a yes that came after it last read the kept one, whatever the numbers are.
pub fn Card.has_missed_yes(self, kept_edition: Int) -> Bool {
  kept_edition != 0 and kept_edition != @edition
}

// After a yes that this tab missed, it's the kept card. Otherwise each panel is the finer of the
// two, and the stamp is the shorter.
pub spec fn Card.is_merger_of(self, own: Card, kept: KeptCard) -> Bool {
  @edition == kept.edition
    and if own.has_missed_yes(kept.edition) {
      @stamp == kept.stamp
        and every procedure: Procedure { identical(@panel(procedure), kept.panel(procedure)) }
    } else {
      is_shorter_of(@stamp, own.stamp, kept.stamp) and every procedure: Procedure {
        is_finer_of(@panel(procedure), own.panel(procedure), kept.panel(procedure))
      }
    }
}

spec fn is_finer_of(merged: Panel?, own: Panel?, kept: Panel?) -> Bool {
  mine = own else return identical(merged, kept)
  theirs = kept else return identical(merged, own)
  merged is some(panel)
    and identical(
      panel.shot,
      if mine.shot.tangle > theirs.shot.tangle { mine.shot } else { theirs.shot },
    )
    and panel.counts_on_from(mine)
    and panel.counts_on_from(theirs)
    and panel.revision <= max(mine.revision, theirs.revision) + 1
}

spec fn Panel.counts_on_from(self, before: Panel) -> Bool {
  if @shot.tangle == before.shot.tangle {
    @revision >= before.revision
  } else {
    @shot.tangle > before.shot.tangle and @revision > before.revision
  }
}

// Storing this card over the kept one would lose no panel or stamp, except to a finer tangle or a
// shorter time.
pub spec fn Card.has_all_of(self, kept: KeptCard) -> Bool {
  @edition == kept.edition and is_as_short(@stamp, kept.stamp) and every procedure: Procedure {
    if kept.panel(procedure) is some(before) {
      @panel(procedure) is some(panel)
        and (identical(panel.shot, before.shot) or panel.shot.tangle > before.shot.tangle)
    }
  }
}

pub fn Card.merge(edit self, kept: KeptCard) {
  claim @is_merger_of(old self, kept)

  // Whatever this tab remembers, nothing that's kept is lost to it.
  claim @has_all_of(kept)

  // Nor is anything of its own lost while the edition stands, or once the site's data is cleared.
  claim if kept.edition == old @edition or kept.edition == 0 { @keeps_panels_of(old self) }

  // A panel that's already as it was kept stays so, and doesn't gain a revision by being read.
  claim every procedure: Procedure {
    if identical((old self).panel(procedure), kept.panel(procedure)) {
      identical(@panel(procedure), kept.panel(procedure))
    }
  }

  // The camera carries on as it was, or starts afresh with a new card.
  claim identical(
    @camera,
    if (old self).has_missed_yes(kept.edition) { Camera() } else { old @camera },
  )

  if @has_missed_yes(kept.edition) {
    self = Card { edition: kept.edition, panels: kept.panels, stamp: kept.stamp }
    return
  }

  @edition = kept.edition
  @stamp = shorter(@stamp, kept.stamp)
  for i, panel in kept.panels {
    merged = finer(@panels[i], panel)
    if @latest == Procedure.all[i] and merged != @panels[i] { @latest = none }
    @panels[i] = merged
  }
}

// In a tie, the one that was kept first stays.
fn finer(own: Panel?, kept: Panel?) -> Panel? {
  mine = own else return kept
  theirs = kept else return own
  if mine.shot.tangle > theirs.shot.tangle {
    mine.in_place_of(theirs)
  } else {
    theirs.in_place_of(mine)
  }
}

fn Panel.in_place_of(self, other: Panel) -> Panel {
  step = if @shot.tangle > other.shot.tangle { 1 } else { 0 }
  Panel { ..self, revision: max(@revision, other.revision + step) }
}

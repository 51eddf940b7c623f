// How a tab's card is combined with the one that the browser keeps for all of its tabs.
part of card

// The card that the browser holds for all of its tabs. Each yes to New card gives it a new
// `edition`, which is how a tab tells a panel that was thrown away from one that has yet to be
// kept. Before any yes, and once the site's data has been cleared, that's 0.
pub data KeptCard {
  edition: Int = 0,
  panels: [Panel?; procedure_count] = [none; procedure_count],
  stamp: RoundTime? = none,
}

pub fn KeptCard.panel(self, procedure: Procedure) -> read Panel? { @panels[Int(procedure)] }

// Only a yes makes an edition, and no tab puts one back that has been cleared. So one that's new to
// this card is from a yes that came after it last read the kept one. It needn't be the higher
// number, since editions rise only until the site's data is cleared, and a tab can outlive that.
pub fn Card.has_missed_yes(self, kept_edition: Int) -> Bool {
  kept_edition != 0 and kept_edition != @edition
}

// After a yes that this tab missed, it's the kept card. Otherwise each panel is the finer of the
// two, and the stamp is the shorter.
pub spec fn Card.is_merger_of(self, own: Card, kept: KeptCard) -> Bool {
  @edition == kept.edition
    and if own.has_missed_yes(kept.edition) {
      @stamp == kept.stamp
        and every procedure: Procedure { identical(@panel(procedure), kept.panel(procedure)) }
    } else {
      is_shorter_of(@stamp, own.stamp, kept.stamp) and every procedure: Procedure {
        is_finer_of(@panel(procedure), own.panel(procedure), kept.panel(procedure))
      }
    }
}

spec fn is_finer_of(merged: Panel?, own: Panel?, kept: Panel?) -> Bool {
  mine = own else return identical(merged, kept)
  theirs = kept else return identical(merged, own)
  merged is some(panel)
    and identical(
      panel.shot,
      if mine.shot.tangle > theirs.shot.tangle { mine.shot } else { theirs.shot },
    )
    and panel.counts_on_from(mine)
    and panel.counts_on_from(theirs)
    and panel.revision <= max(mine.revision, theirs.revision) + 1
}

spec fn Panel.counts_on_from(self, before: Panel) -> Bool {
  if @shot.tangle == before.shot.tangle {
    @revision >= before.revision
  } else {
    @shot.tangle > before.shot.tangle and @revision > before.revision
  }
}

// Storing this card over the kept one would lose no panel or stamp, except to a finer tangle or a
// shorter time.
pub spec fn Card.has_all_of(self, kept: KeptCard) -> Bool {
  @edition == kept.edition and is_as_short(@stamp, kept.stamp) and every procedure: Procedure {
    if kept.panel(procedure) is some(before) {
      @panel(procedure) is some(panel)
        and (identical(panel.shot, before.shot) or panel.shot.tangle > before.shot.tangle)
    }
  }
}

pub fn Card.merge(edit self, kept: KeptCard) {
  claim @is_merger_of(old self, kept)

  // Whatever this tab remembers, nothing that's kept is lost to it.
  claim @has_all_of(kept)

  // Nor is anything of its own lost while the edition stands, or once the site's data is cleared.
  claim if kept.edition == old @edition or kept.edition == 0 { @keeps_panels_of(old self) }

  // A panel that's already as it was kept stays so, and doesn't gain a revision by being read.
  claim every procedure: Procedure {
    if identical((old self).panel(procedure), kept.panel(procedure)) {
      identical(@panel(procedure), kept.panel(procedure))
    }
  }

  // The camera carries on as it was, or starts afresh with a new card.
  claim identical(
    @camera,
    if (old self).has_missed_yes(kept.edition) { Camera() } else { old @camera },
  )

  if @has_missed_yes(kept.edition) {
    self = Card { edition: kept.edition, panels: kept.panels, stamp: kept.stamp }
    return
  }

  @edition = kept.edition
  @stamp = shorter(@stamp, kept.stamp)
  for i, panel in kept.panels {
    merged = finer(@panels[i], panel)
    if @latest == Procedure.all[i] and merged != @panels[i] { @latest = none }
    @panels[i] = merged
  }
}

// In a tie, the one that was kept first stays.
fn finer(own: Panel?, kept: Panel?) -> Panel? {
  mine = own else return kept
  theirs = kept else return own
  if mine.shot.tangle > theirs.shot.tangle {
    mine.in_place_of(theirs)
  } else {
    theirs.in_place_of(mine)
  }
}

fn Panel.in_place_of(self, other: Panel) -> Panel {
  step = if @shot.tangle > other.shot.tangle { 1 } else { 0 }
  Panel { ..self, revision: max(@revision, other.revision + step) }
}

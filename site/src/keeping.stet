// The card in the browser's storage. Each panel has its own key, as the stamp does, so that two
// tabs that fill different ones at once can't undo each other, and a damaged one takes no other
// with it.
import page
import ./rules/card { Card, KeptCard }
import ./rules/entry { PanelEntry, StampEntry, next_edition, read_edition }
import ./rules/procedure { Procedure }

// Unlike `:local`, this area outlasts a browser that's killed.
const area = page.StorageArea.unsent

pub const prefix = "samba/"
const edition_key = "{prefix}edition"
const stamp_key = "{prefix}stamp"

fn key_of(procedure: Procedure) -> Text { "{prefix}panel/{procedure.number()}" }

// The edition that the last yes to New card stored, or 0 if none can be read. It's one short text,
// so a tab can look for a yes before every frame. The card's own edition is the one from `read`.
pub fn last_yes() -> Int { read_edition(Storage.get(area, edition_key) else "") else 0 }

// Each entry names its edition too, so that the card outlasts damage to the last yes. Editions only
// rise within storage, so the highest there is the card's, and an entry of any other was left by a
// tab that had missed a yes. Such an entry is blank, and so is one that can't be read.
pub fn read() -> KeptCard {
  (yes, panels, stamp) = (last_yes(), Procedure.all.map(read_panel), read_stamp())
  named = panels.map(entry => entry?.edition) + [stamp?.edition]
  edition = max(yes, named.filter_map(it => it).max() else 0)

  var kept = KeptCard { edition }
  for i, entry in panels {
    if entry?.edition == edition { kept.panels[i] = entry?.panel }
  }

  if stamp?.edition == edition { kept.stamp = stamp?.time }
  kept
}

fn read_panel(procedure: Procedure) -> PanelEntry? {
  PanelEntry.read(procedure, try Storage.get(area, key_of(procedure)))
}

fn read_stamp() -> StampEntry? { StampEntry.read(try Storage.get(area, stamp_key)) }

// Stores whatever `card` has that `kept` hasn't, and returns whether the browser took it all.
pub fn write(card: Card, kept: KeptCard) -> Bool {
  proved require card.has_all_of(kept)

  // It erases nothing, and can't pass for a yes to New card.
  claim before Storage.set(_, key, text) { text is not none and key != edition_key }

  var is_stored = true
  for procedure in Procedure.all {
    if card.panel(procedure) is some(panel) and kept.panel(procedure) != panel {
      text = PanelEntry { edition: card.edition, panel }.text()
      if not Storage.set(area, key_of(procedure), text) { is_stored = false }
    }
  }

  if card.stamp is some(time) and kept.stamp != time {
    text = StampEntry { edition: card.edition, time }.text()
    if not Storage.set(area, stamp_key, text) { is_stored = false }
  }

  is_stored
}

// Blanks the kept card, and returns whether the browser took the new edition. That's never tried
// again, since another tab may have earned something by then.
pub fn erase() -> Bool {
  // It has to outrank every entry, and not just the last yes, since a tab may store one again.
  new_edition = next_edition(read().edition, Clock.now())
  for procedure in Procedure.all { _ = Storage.set(area, key_of(procedure), none) }
  _ = Storage.set(area, stamp_key, none)

  // This goes last, since erasing the panels makes room for it.
  Storage.set(area, edition_key, "{new_edition}")
}

// The card in the browser's storage. Each panel has its own key, as the stamp does, so that two
// tabs that fill different ones at once can't undo each other, and a damaged one takes no other
// with it.
import page
import ./rules/card { Card, KeptCard }
import ./rules/entry { Entry, Stamp, next_edition, read_edition }
import ./rules/procedure { Procedure }

// Unlike `:local`, this area outlasts a browser that's killed.
const area = page.StorageArea.unsent

pub const prefix = "samba/"
const edition_key = "{prefix}edition"
const stamp_key = "{prefix}stamp"

fn key_of(procedure: Procedure) -> Text { "{prefix}panel/{procedure.number()}" }

pub fn edition() -> Int { read_edition(Storage.get(area, edition_key) else "") else 0 }

// Whatever can't be read is blank, and so is anything that's left over from an earlier edition.
pub fn read() -> KeptCard {
  var kept = KeptCard { edition: edition() }
  for procedure in Procedure.all {
    text = Storage.get(area, key_of(procedure)) else continue
    entry = Entry.read(procedure, text) else continue
    if entry.edition > kept.edition { kept = KeptCard { edition: entry.edition } }
    if entry.edition == kept.edition { kept.panels[Int(procedure)] = entry.panel }
  }

  stamp = Stamp.read(Storage.get(area, stamp_key) else "") else return kept
  if stamp.edition > kept.edition { kept = KeptCard { edition: stamp.edition } }
  if stamp.edition == kept.edition { kept.stamp = stamp.time }
  kept
}

// Stores whatever `card` has that `kept` hasn't, and returns whether the browser took it all.
pub fn write(card: Card, kept: KeptCard) -> Bool {
  proved require card.has_all_of(kept)

  // It erases nothing, and can't pass for a yes to New card.
  claim before Storage.set(_, key, text) { text is not none and key != edition_key }

  var is_stored = true
  for procedure in Procedure.all {
    if card.panel(procedure) is some(panel) and kept.panel(procedure) != panel {
      text = Entry { edition: card.edition, panel }.text()
      if not Storage.set(area, key_of(procedure), text) { is_stored = false }
    }
  }

  if card.stamp is some(time) and kept.stamp != time {
    text = Stamp { edition: card.edition, time }.text()
    if not Storage.set(area, stamp_key, text) { is_stored = false }
  }

  is_stored
}

// Blanks the kept card, and returns whether the browser took the new edition. That's never tried
// again, since another tab may have earned something by then.
pub fn erase() -> Bool {
  new_edition = next_edition(read().edition, Clock.now())
  for procedure in Procedure.all { _ = Storage.set(area, key_of(procedure), none) }
  _ = Storage.set(area, stamp_key, none)

  // This goes last, since erasing the panels makes room for it.
  Storage.set(area, edition_key, "{new_edition}")
}

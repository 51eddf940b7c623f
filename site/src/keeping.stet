// The card in the browser's storage. Each panel has its own key, as the stamp does, so that two
// tabs that fill different ones at once can't undo each other, and a damaged one takes no other
// with it.
import page
import ./rules/card { Card, KeptCard }
import ./rules/entry { Entry, Stamp, read_edition }
import ./rules/procedure { Procedure }

// Unlike `:local`, this area outlasts a browser that's killed.
const area = page.StorageArea.unsent

pub const prefix = "samba/"
const edition_key = "{prefix}edition"
const stamp_key = "{prefix}stamp"

fn key_of(procedure: Procedure) -> Text { "{prefix}panel/{procedure.number()}" }

// Whatever can't be read is blank, and so is anything that's left over from an earlier edition.
pub fn read() -> KeptCard {
  var kept = KeptCard { edition: read_edition(Storage.get(area, edition_key) else "") else 0 }
  for procedure in Procedure.all {
    text = Storage.get(area, key_of(procedure)) else continue
    entry = Entry.read(procedure, text) else continue
    if entry.edition > kept.edition { kept = KeptCard { edition: entry.edition } }
    if entry.edition == kept.edition { kept.panels[Int(procedure)] = entry.panel }
  }

  stamp = Stamp.read(Storage.get(area, stamp_key) else "") else return kept
  if stamp.edition > kept.edition { kept = KeptCard { edition: stamp.edition } }
  if stamp.edition == kept.edition { kept.stamp = stamp.time }
  kept
}

// Stores whatever `card` has that `kept` hasn't, and returns whether the browser took it all.
pub fn write(card: Card, kept: KeptCard) -> Bool {
  proved require card.has_all_of(kept)

  // A panel or a stamp is erased only to make way for a later edition.
  claim before Storage.set(_, _, text) { text is not none or card.edition > kept.edition }

  is_new_card = card.edition != kept.edition
  var is_stored = true
  for procedure in Procedure.all {
    if not is_new_card and card.panel(procedure) == kept.panel(procedure) { continue }
    text = card.panel(procedure).map(panel => Entry { edition: card.edition, panel }.text())
    if not Storage.set(area, key_of(procedure), text) { is_stored = false }
  }

  if is_new_card or card.stamp != kept.stamp {
    text = card.stamp.map(time => Stamp { edition: card.edition, time }.text())
    if not Storage.set(area, stamp_key, text) { is_stored = false }
  }

  // This goes last, since erasing the panels makes room for it.
  if is_new_card and not Storage.set(area, edition_key, "{card.edition}") { is_stored = false }
  is_stored
}

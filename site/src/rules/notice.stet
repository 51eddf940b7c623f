// The announcement above the street, which says what's happening and what to try.
import ./parade { Parade, post }
import ./procedure { procedure_count }

pub table Notice | words: Str {
  unkept         | "This browser won't keep your card. Use Save card before you leave."
  paused         | "The samba is paused. Press Play when it is safe to do so."
  on_break       | "The drummers think that was a cue. Order is restored, briefly."
  fallen         | "The warden is inspecting the road. He will be up shortly."
  unison         | "Both schools are now one samba. Traffic is flowing normally."
  uniting        | "Hold him there. The tempos are drifting together through him."
  complete       | "The card is complete. Save it, and stow it under the seat in front of you."
  parting        | "The tempos are drifting apart. Return him to the circle."
  under_way      | "Blank panels say what to try next. Select a finished one for its report."
  welcome        | "Lead the warden with your pointer or the arrow keys. Try the circle in the middle."
}

pub const longest_words: Text =
  Notice.all.max_by(notice => notice.words.size)?.words else panic("there are notices")

// The instructions stay until he has been led somewhere, and this many panels are filled.
const panels_to_learn = 4

pub fn Notice.about(parade: Parade) -> Notice {
  if parade.is_on_break() { return :on_break }
  if parade.warden.balance.stance() != :upright { return :fallen }
  if parade.rhythm.is_in_unison() { return :unison }
  if parade.link() != :absent { return :uniting }
  if parade.card.filled_count() == procedure_count { return :complete }
  if parade.rhythm.percent_agreed() > 0 { return :parting }
  has_learned = parade.warden.spot != post and parade.card.filled_count() >= panels_to_learn
  if has_learned { :under_way } else { :welcome }
}

// The announcement above the street, which says what's happening and what to try.
import ./parade { Parade, post }
import ./procedure { procedure_count }
import ./school { School }

pub table Notice | words: Str {
  unkept         | "This browser won't keep your card. Use Save card before you leave."
  paused         | "The samba is paused. Press Play when it is safe to do so."
  cleared        | "The intersection is clear. Traffic is flowing normally, round the block."
  official       | "The whistle makes it official. He holds that signal for three seconds."
  on_break       | "The drummers think that was a cue. Order is restored, briefly."
  fallen         | "The warden is inspecting the road. He will be up shortly."
  one_through    | "One float is through. Whistle when the other one's sign is green."
  unison         | "Now one samba has two lanes. Whistle when both signs are green."
  opening        | "Both schools are now one samba. A second lane is opening."
  passing        | "The floats still have two lanes. Whistle when both signs are green."
  uniting        | "Hold him there. The tempos are drifting together, which opens a second lane."
  complete       | "The card is complete. Save it, and stow it under the seat in front of you."
  unstamped      | "Every panel is filled. For the stamp, keep him in the circle to open a lane."
  parting        | "The tempos are drifting apart. Return him to the circle."
  under_way      | "Blank panels say what to try next. Select a finished one for its report."
  welcome        | "Lead the warden with your pointer or the arrow keys. Try the circle in the middle."
}

pub const longest_words: Text =
  Notice.all.max_by(notice => notice.words.size)?.words else panic("there are notices")

// The instructions stay until he has been led somewhere, and this many panels are filled.
const panels_to_learn = 4

pub fn Notice.about(parade: Parade) -> Notice {
  traffic = parade.traffic
  if traffic.is_cleared() { return :cleared }
  if parade.warden.official is not none { return :official }
  if parade.is_on_break() { return :on_break }
  if parade.warden.balance.stance() != :upright { return :fallen }
  if School.all.any(school => traffic.truck(school).is_through()) { return :one_through }
  if parade.rhythm.is_in_unison() {
    return if traffic.has_two_lanes() { :unison } else { :opening }
  }

  if traffic.has_two_lanes() { return :passing }
  if parade.link() != :absent { return :uniting }
  if parade.card.filled_count() == procedure_count {
    return if parade.card.stamp is none { :unstamped } else { :complete }
  }

  if parade.rhythm.percent_agreed() > 0 { return :parting }
  has_learned = parade.warden.spot != post and parade.card.filled_count() >= panels_to_learn
  if has_learned { :under_way } else { :welcome }
}

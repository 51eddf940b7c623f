// The announcement above the street, which says what's happening and what to try.
import ./parade { Parade }

pub fn of(parade: Parade) -> Text {
  if parade.is_on_break() {
    return "The drummers think that was a cue. Order is restored, briefly."
  }

  if parade.rhythm.is_in_unison() {
    return "Both schools are now one samba. Traffic is flowing normally."
  }

  if parade.warden.balance.stance() != :upright {
    return "The warden is inspecting the road. He will be up shortly."
  }

  if parade.link() != :absent {
    return "Hold him there. The tempos are drifting together through him."
  }

  if parade.rhythm.percent_agreed() > 0 {
    return "The tempos are drifting apart. Return him to the circle."
  }

  "Lead the warden with your pointer or the arrow keys. Try the circle in the middle."
}

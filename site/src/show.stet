// The page's state, and the sounds that go with each change to it.
import tab
import ./keeping
import ./rules/playback { Playback }
import ./rules/point { Point }
import ./rules/procedure { Procedure }
import ./sound

pub var playback =
  Playback(Window.matches_media("(prefers-reduced-motion: reduce)"), kept: keeping.read())

// Whether the browser refused some of the card, the last time that it was asked to keep it.
pub var is_card_unkept = false

// The page says so the first time, for long enough to be read.
pub type Warning = unneeded | showing | given
pub var warning = Warning.unneeded

task end_warning {
  run while @warning == :showing and tab.visible

  await sleep(10s)
  @warning = :given
}

// Brings this tab's card and the kept one up to date with each other.
pub fn share_card() {
  kept = keeping.read()
  @playback.merge_card(kept)
  @is_card_unkept = not keeping.write(@playback.parade.card, kept)
  if @is_card_unkept { warn() }
}

fn warn() {
  if @warning == :unneeded { @warning = :showing }
}

pub fn read_report(procedure: Procedure?) { @playback.read_report(procedure) }

pub fn lead_to(place: Point) { @playback.lead_to(place) }

pub fn toggle_pause() { @playback.toggle_pause() }

pub fn blow_whistle() {
  if @playback.blow_whistle() { sound.whistle() }
}

pub fn start_over() {
  if not keeping.erase() { warn() }
  @playback.start_over()
  share_card()
}

pub fn advance(seconds: F64) {
  if not @playback.is_running() { return }

  // What's earned from here on mustn't go with the old card, if this tab has yet to hear of a yes.
  if @playback.parade.card.has_missed_yes(keeping.last_yes()) { share_card() }
  rhythm_before = copy @playback.parade.rhythm
  pictures_before = copy @playback.parade.card.pictures_taken
  stamp_before = copy @playback.parade.card.stamp
  if @playback.advance(seconds) { sound.squawk() }
  if @playback.parade.card.pictures_taken != pictures_before
      or @playback.parade.card.stamp != stamp_before {
    share_card()
  }

  if not @playback.parade.is_on_break() { sound.drum(rhythm_before, @playback.parade.rhythm) }
}

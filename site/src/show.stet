// The page's state, and the sounds that go with each change to it.
import ./rules/playback { Playback }
import ./rules/point { Point }
import ./rules/procedure { Procedure }
import ./sound

pub var playback = Playback(Window.matches_media("(prefers-reduced-motion: reduce)"))

pub fn read_report(procedure: Procedure?) { @playback.read_report(procedure) }

pub fn lead_to(place: Point) { @playback.lead_to(place) }

pub fn toggle_pause() { @playback.toggle_pause() }

pub fn blow_whistle() {
  if @playback.blow_whistle() { sound.whistle() }
}

pub fn start_over() { @playback.start_over() }

pub fn advance(seconds: F64) {
  if not @playback.is_running() { return }
  rhythm_before = copy @playback.parade.rhythm
  if @playback.advance(seconds) { sound.squawk() }
  if not @playback.parade.is_on_break() { sound.drum(rhythm_before, @playback.parade.rhythm) }
}

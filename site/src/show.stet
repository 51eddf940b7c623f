// The page's state: the parade, where the warden is being led, and the clock that drives them.
import ./rules/parade { Parade, post }
import ./rules/point { Point }
import ./rules/procedure { Procedure }
import ./rules/ticks { tick_seconds }
import ./rules/trot { Spot }
import ./sound

// A hidden tab gets no frames, so a long gap counts as a short one.
const longest_frame_seconds = 0.25

pub var parade = Parade()
pub var goal = post
pub var is_paused = Window.matches_media("(prefers-reduced-motion: reduce)")

// The parade waits while a panel's report is open.
pub var open_report: Procedure? = none
var unspent_seconds = 0.0

pub live is_running = not @is_paused and @open_report is none

pub fn read_report(procedure: Procedure?) { @open_report = procedure }

pub fn lead_to(place: Point) { @goal = Spot.nearest(place) }

pub fn toggle_pause() { @is_paused = not @is_paused }

pub fn blow_whistle() {
  if not @is_running or @parade.is_on_break() { return }
  @parade.blow_whistle()
  sound.whistle()
}

pub fn start_over() {
  @parade = Parade()
  @goal = post
}

pub fn advance(seconds: F64) {
  if not @is_running { return }
  rhythm_before = copy @parade.rhythm
  @unspent_seconds += min(seconds, longest_frame_seconds)
  while @unspent_seconds >= tick_seconds {
    @unspent_seconds -= tick_seconds
    @parade.tick(@goal)
    if @parade.traffic.ticks_since_bump == 0 { sound.squawk() }
  }

  if not @parade.is_on_break() { sound.drum(rhythm_before, @parade.rhythm) }
}

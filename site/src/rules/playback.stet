// The parade as someone watches it, and all that they can do to it.
import ./card { KeptCard }
import ./parade { Parade, post }
import ./point { Point }
import ./procedure { Procedure }
import ./ticks { tick_seconds }
import ./trot { Spot }

// A hidden tab gets no frames, so a long gap counts as a short one.
const longest_frame_seconds = 0.25

pub type Playback {
  pub readonly parade: Parade = Parade(),
  pub readonly goal: Spot = post,
  pub readonly is_paused: Bool,
  pub readonly open_report: Procedure? = none,
  unspent_seconds: F64 = 0.0,
}
  // A blank panel's report would stop the parade, with no dialog to close.
  claim if @open_report is some(procedure) { @parade.card.panel(procedure) is not none }
  claim 0.0 <= @unspent_seconds < tick_seconds

  // Each thing is changed only by the methods that are named for it.
  claim every method except [advance, blow_whistle, merge_card, start_over] {
    identical(@parade, old @parade)
  }
  claim every method except [lead_to, start_over] { @goal == old @goal }
  claim every method except [toggle_pause] { @is_paused == old @is_paused }
  claim every method except [merge_card, read_report, start_over] {
    @open_report == old @open_report
  }

pub fn Playback.new(is_paused: Bool, kept: KeptCard = KeptCard {}) -> Playback {
  claim result.parade.has_merged(Parade(), kept) and result.goal == post

  var parade = Parade()
  parade.merge_card(kept)
  Playback { parade, is_paused }
}

// The parade waits while a panel's report is open.
pub fn Playback.is_running(self) -> Bool { not @is_paused and @open_report is none }

pub fn Playback.read_report(edit self, procedure: Procedure?) {
  claim if procedure is some(wanted) and @parade.card.panel(wanted) is none {
    @open_report == old @open_report
  } else {
    @open_report == procedure
  }

  if procedure is some(wanted) and @parade.card.panel(wanted) is none { return }
  @open_report = procedure
}

pub fn Playback.lead_to(edit self, place: Point) {
  claim @goal == Spot.nearest(place)

  @goal = Spot.nearest(place)
}

pub fn Playback.toggle_pause(edit self) {
  claim @is_paused != old @is_paused

  @is_paused = not @is_paused
}

// Returns whether a break has just begun.
pub fn Playback.blow_whistle(edit self) -> Bool {
  claim result == (not @is_paused and @open_report is none and not old @parade.is_on_break())
  claim if result {
    @parade.has_heard_whistle(old @parade)
  } else {
    identical(@parade, old @parade)
  }

  if not @is_running() or @parade.is_on_break() { return false }
  @parade.blow_whistle()
  true
}

pub fn Playback.start_over(edit self) {
  claim identical(@parade, Parade())
  claim @goal == post and @open_report is none

  @open_report = none
  @parade = Parade()
  @goal = post
}

// A report closes if New card, in another tab, has blanked its panel.
pub fn Playback.merge_card(edit self, kept: KeptCard) {
  claim @parade.has_merged(old @parade, kept)
  claim if old @open_report is some(procedure) and @parade.card.panel(procedure) is none {
    @open_report is none
  } else {
    @open_report == old @open_report
  }

  @parade.merge_card(kept)
  if @open_report is some(procedure) and @parade.card.panel(procedure) is none {
    @open_report = none
  }
}

// Returns whether the floats have bumped.
pub fn Playback.advance(edit self, seconds: F64) -> Bool {
  claim if @is_paused or @open_report is not none {
    identical(self, old self)
  } else if seconds >= 0.01 {
    @parade.ticks > old @parade.ticks
  }

  claim before Parade.tick(_, toward) { toward == old @goal }
  claim @parade.card.keeps_panels_of(old @parade.card)
  claim @parade.card.edition == old @parade.card.edition

  if not @is_running() { return false }
  var unspent = @unspent_seconds, have_floats_bumped = false
  if seconds > 0.0 { unspent += min(seconds, longest_frame_seconds) }
  while unspent >= tick_seconds {
    invariant 0.0 <= unspent <= 1.0 and @parade.card.keeps_panels_of(old @parade.card)
    invariant @parade.ticks >= old @parade.ticks
      and @parade.card.edition == old @parade.card.edition

    unspent -= tick_seconds
    @parade.tick(@goal)
    if @parade.traffic.ticks_since_bump == 0 { have_floats_bumped = true }
  }

  @unspent_seconds = unspent
  have_floats_bumped
}

import ./helpers { drawn_walk }
import ./point { point }
import ./pulse { Touch }
import ./school { School }

type Action =
  | point_at(x: u8, y: u8)
  | toggle_pause
  | whistle
  | read(Procedure?)
  | start_over
  | watch(frames: u8)

type Actions = List<Action> where it.size <= 24

test "any run of actions agrees with a plain model of the controls" (actions: Actions) {
  var playback = Playback(false), parade = Parade(), goal = post
  var is_paused = false, is_reading = false, seconds = 0.0, ticks = 0
  for action in actions {
    match action {
      :point_at(x, y) => {
        place = point(F64(x) * 4.0, F64(y) * 2.5)
        playback.lead_to(place)
        goal = Spot.nearest(place)
      }
      :toggle_pause => {
        playback.toggle_pause()
        is_paused = not is_paused
      }
      :whistle => {
        _ = playback.blow_whistle()
        if not (is_paused or is_reading) { parade.blow_whistle() }
      }
      :read(report) => {
        playback.read_report(report)
        is_reading =
          report is some(procedure) and (is_reading or parade.card.panel(procedure) is not none)
      }
      :start_over => {
        playback.start_over()
        (parade, goal, is_reading) = (Parade(), post, false)
      }
      :watch(frames) => for _ in 0..frames {
        // This is no whole number of ticks, so what's left over has to be carried.
        have_floats_bumped = playback.advance(0.0371113)
        if not (is_paused or is_reading) { seconds += 0.0371113 }
        was_nosing = copy parade.traffic.is_nosing
        while F64(ticks + 1) <= seconds * 120.0 {
          parade.tick(goal)
          ticks += 1
        }

        expect have_floats_bumped == (parade.traffic.is_nosing and not was_nosing)
      }
    }

    expect playback.parade == parade and playback.goal == goal
  }
}

test "a frame counts for a quarter of a second at most, and a nonsensical one for nothing" {
  var playback = Playback(false)
  for seconds in [-5.0, F64.nan(), 0.001, 600.0] { _ = playback.advance(seconds) }
  expect playback.parade.ticks == 30
}

// The pulses that got into him, though no frame showed them touching him.
fn unseen_pulses(goals: [Spot], frames_a_second: Int) -> Set<(School, Int)> {
  var playback = Playback(false), seen = List<Touch>(), unseen = Set<(School, Int)>()
  while playback.parade.ticks < goals.size {
    playback.lead_to(goals[playback.parade.ticks].point())
    _ = playback.advance(1.0 / F64(frames_a_second))
    for touch in playback.parade.pulses.filter_map(pulse => pulse.touch) {
      if not seen.has(touch) { seen.push(touch) }
    }

    for tremor in playback.parade.warden.nerves.tremors {
      beat = tremor.touch.beat
      if not seen.has(tremor.touch) { _ = unseen.add((beat.school, beat.number)) }
    }
  }

  unseen
}

test "in a minute at his post, each pulse that moves him is seen to reach him" {
  expect unseen_pulses(List.filled(60 * 120, post), 60).is_empty()
}

test "however he's led, at any frame rate, each pulse that moves him is seen to reach him" (
  seed: u16,
  rate: u8,
) {
  expect unseen_pulses(drawn_walk(seed)[..20 * 120], Int(rate) + 1).is_empty()
}

import ./entry { next_edition }
import ./helpers { drawn_walk, lead, play_until }
import ./parade { Parade, post }

fn as_kept(card: Card) -> KeptCard {
  KeptCard { edition: card.edition, panels: card.panels, stamp: card.stamp }
}

test "a kept panel gives way only to a clearly finer one, and the camera is ready at once" {
  var earlier = Card(), card = Card()
  fling(edit earlier, 5000, 30)
  fling(edit earlier, 6000, 40)
  card.merge(as_kept(earlier))
  expect kept(card) == (6003, 2) and card.latest is none
  (peak, expected) = each((20, (6003, 2)), (47, (6003, 2)), (48, (3, 3)))
  fling(edit card, 0, peak)
  expect kept(card) == expected
}

test "tabs that took a panel unknown to each other settle on the finer, as a later revision" {
  var one = Card(), other = Card()
  fling(edit one, 0, 30)
  fling(edit one, 1000, 40)
  fling(edit other, 2000, 60)
  if each(true, false) { one.merge(as_kept(other)) }
  other.merge(as_kept(one))
  one.merge(as_kept(other))
  expect kept(one) == (2003, 3) and kept(other) == (2003, 3)

  // The viewfinder goes by the latest picture's tick, which means nothing if it's another tab's.
  expect one.latest is none
}

type Step =
  | fling(tab: Bool, peak: u8)
  | share(tab: Bool)
  | new_card(tab: Bool)
  | clear(tab: Bool, spare: u8)

// A tab reads the kept card and writes its own back.
fn share(edit card: Card, edit stored: KeptCard) {
  card.merge(stored)
  stored = as_kept(card)
}

fn say_yes(edit card: Card, edit stored: KeptCard, edition: Int) {
  (card, stored) = (Card(), KeptCard { edition })
  share(edit card, edit stored)
}

test "however late two tabs share, they end with the finest tangle and shortest time since the last New card" (
  steps: List<Step>,
) {
  var tabs = [Card(), Card()], stored = KeptCard {}, finest: Int? = none, times = List<Int>()
  for i, step in steps {
    match step {
      :fling(tab, peak) => {
        edit card = tabs[Int(tab)]
        fling(edit card, i * 1000, Int(peak) + 6)
        if card.edition == stored.edition and card.panel(:wave_on) is some(panel) {
          finest = max(finest else 0, panel.shot.tangle)
        }
      }
      :clear(tab, spare) => {
        edit card = tabs[Int(tab)]
        card.record(500 + Int(spare))
        if card.edition == stored.edition { times.push(500 + Int(spare)) }
      }
      :share(tab) => share(edit tabs[Int(tab)], edit stored)
      :new_card(tab) => {
        say_yes(edit tabs[Int(tab)], edit stored, stored.edition + 1)
        finest = none
        times.clear()
      }
    }
  }

  for tab in [0, 1, 0] { share(edit tabs[tab], edit stored) }
  expect stored.panel(:wave_on)?.shot.tangle == finest and stored.stamp == times.min()
  expect as_kept(tabs[0]) == stored and as_kept(tabs[1]) == stored
}

type Sleeper = first | second | third

// A tab sleeps through every event that isn't its own.
type Event =
  | wake(Sleeper)
  | earn(Sleeper, peak: u8, spare: u8)
  | say_yes(Sleeper, clock: Moment)
  | clear_site_data

test "however tabs sleep and the site's data is cleared, all that was earned since the last yes stays" (
  events: List<Event>,
) {
  var tabs = [Card(), Card(), Card()], stored = KeptCard {}
  var tangles = List<Int>(), times = List<Int>()
  for i, event in events {
    match event {
      :wake(tab) => share(edit tabs[Int(tab)], edit stored)
      :earn(tab, peak, spare) => {
        edit card = tabs[Int(tab)]
        share(edit card, edit stored)
        pictures_before = copy card.pictures_taken
        fling(edit card, i * 1000, Int(peak) + 6)
        if card.pictures_taken > pictures_before { tangles.push(Int(peak) + 5) }
        card.record(500 + Int(spare))
        times.push(500 + Int(spare))
        share(edit card, edit stored)
      }
      :say_yes(tab, clock) => {
        say_yes(edit tabs[Int(tab)], edit stored, next_edition(stored.edition, clock))
        tangles.clear()
        times.clear()
      }
      :clear_site_data => stored = KeptCard {}
    }
  }

  for tab in [0, 1, 2, 0, 1] { share(edit tabs[tab], edit stored) }
  expect tabs.all(card => as_kept(card) == stored)
  expect tangles.all(
    tangle => stored.panel(:wave_on) is some(panel) and panel.shot.tangle >= tangle
  )
  expect times.all(time => stored.stamp is some(stamp) and stamp <= time)
}

test "a yes after the site's data was cleared blanks a tab that slept through both" {
  var sleeper = Card(), other = Card(), stored = KeptCard {}
  now = Moment.from_seconds(1_800_000_000)
  say_yes(edit sleeper, edit stored, next_edition(0, now))
  fling(edit sleeper, 0, 30)
  share(edit sleeper, edit stored)

  // The clock may have been put back meanwhile.
  say_yes(edit other, edit stored, next_edition(0, now + each(5s, -24h)))
  share(edit sleeper, edit stored)
  expect sleeper.is_blank() and stored.panel(:wave_on) is none
}

test "whatever was kept, a blank panel fills in the same tick as on a first visit" (
  seeds: (u16, u16),
  is_kept: [Bool; procedure_count],
) {
  var earlier = Parade(), stored = KeptCard {}
  for goal in drawn_walk(seeds.0)[..15 * 120] { earlier.tick(goal) }
  for i, procedure in Procedure.all {
    if is_kept[i] { stored.panels[i] = earlier.card.panel(procedure) }
  }

  var parade = Parade(), card = Card()
  card.merge(stored)
  for goal in drawn_walk(seeds.1)[..15 * 120] {
    parade.tick(goal)
    card.watch(parade.snapshot())
    for procedure in Procedure.all {
      expect (card.panel(procedure) is none)
        == (stored.panel(procedure) is none and parade.card.panel(procedure) is none)
    }
  }
}

test "only a shorter time replaces the stamp, from this tab or another" {
  var card = Card(), other = Card(), stored = KeptCard {}
  for (time, stamp) in [(610, 610), (702, 610), (545, 545)] {
    card.record(time)
    expect card.stamp == stamp
  }

  share(edit card, edit stored)
  other.record(580)
  share(edit other, edit stored)
  share(edit card, edit stored)
  expect card.stamp == 545 and other.stamp == 545
}

test "the stamp is the clock's time, and New card in another tab ends it even as they celebrate" {
  var parade = Parade()
  play_until(edit parade, it => it.card.stamp is not none)
  expect parade.traffic.is_cleared() and parade.card.stamp == parade.clock()
  parade.merge_card(KeptCard { edition: 1 })
  lead(edit parade, post, 6)
  expect parade.card.stamp is none
}

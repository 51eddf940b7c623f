// The two drum sections' tempos, and how they drift together through the warden.
import json { Json }
import ./school { School }
import ./ticks { ticks_per_second }

// Tempos are in thousandths of a beat a minute, and a drum plays its tempo's worth in each tick.
const shared_tempo = 114_000
const widest_spread = 22_000
const beat_length = 60 * ticks_per_second * 1000

// Accord builds three times as fast as it drains. It goes on building after the tempos have met, so
// that a short stroll doesn't end the party.
const accord_gain = 3
const full_accord = 30 * ticks_per_second * accord_gain
const most_accord = full_accord + 10 * ticks_per_second

// Between rounds it all drains away, within five seconds.
const accord_dispersed = most_accord / (5 * ticks_per_second)

// Once the tempos match, the drum that's behind hurries by this much until the beats match too.
const hurry = 15_000

type Accord = Int where 0 <= it <= most_accord

// What the warden is doing to bring the schools together. Between rounds, nothing that he does
// counts.
pub type Link = dancing_midway | interrupted | absent | between_rounds

// In unison, the two schools' beats have the same `shared_number`.
pub data Beat is Json { school: School, number: Int, shared_number: Int? = none }

pub type Rhythm { pub readonly accord: Accord, parrot_played: Int, pineapple_played: Int }
  claim @parrot_played >= 0 and @pineapple_played >= 0

pub fn Rhythm.new() -> Rhythm { Rhythm { accord: 0, parrot_played: 0, pineapple_played: 0 } }

pub fn Rhythm.tempo(self, school: School) -> Int {
  claim if school == :parrot { 92_000 <= result <= 114_000 } else { 114_000 <= result <= 136_000 }

  spread = widest_spread * max(full_accord - @accord, 0) / full_accord
  if school == :parrot { shared_tempo - spread } else { shared_tempo + spread }
}

pub fn Rhythm.beats_a_minute(self, school: School) -> Int { (@tempo(school) + 500) / 1000 }

pub fn Rhythm.tempo_gap(self) -> Int { @tempo(:pineapple) - @tempo(:parrot) }

pub fn Rhythm.percent_agreed(self) -> Int { min(@accord, full_accord) * 100 / full_accord }

pub fn Rhythm.is_in_unison(self) -> Bool { @accord >= full_accord and @parrot_lead() == 0 }

// How many beats a school has played, including the part of the one that it's in.
pub fn Rhythm.count(self, school: School) -> F64 { F64(@played(school)) / F64(beat_length) }

fn Rhythm.played(self, school: School) -> Int {
  if school == :parrot { @parrot_played } else { @pineapple_played }
}

fn Rhythm.parrot_lead(self) -> Int { (@parrot_played - @pineapple_played).floor_mod(beat_length) }

fn Rhythm.beat_number(self, school: School) -> Int { @played(school) / beat_length }

// A drum section never stalls or skips. It plays between 92 and 136 beats a minute, and exactly
// its tempo for as long as the tempos differ.
pub spec fn Rhythm.has_kept_time(self, before: Rhythm, school: School) -> Bool {
  step = @played(school) - before.played(school)
  92_000 <= step <= 136_000 and (step == @tempo(school) or @tempo_gap() == 0)
}

pub spec fn Rhythm.has_struck(self, before: Rhythm, school: School) -> Bool {
  @beat_number(school) != before.beat_number(school)
}

// How far apart the two schools' beats fall.
spec fn Rhythm.stagger(self) -> Int { min(@parrot_lead(), beat_length - @parrot_lead()) }

// Returns the beats that are struck in this tick.
pub fn Rhythm.tick(edit self, link: Link) -> List<Beat> {
  claim match link {
    :dancing_midway => @tempo_gap() <= max(old @tempo_gap() - 12, 0)
    :interrupted => @tempo_gap() == old @tempo_gap()
    :absent | :between_rounds => @tempo_gap() >= old @tempo_gap()
  }

  claim @accord <= old @accord + 3
  claim if link == :between_rounds { @accord == max(old @accord - 20, 0) }
  claim every school: School { @has_kept_time(old self, school) }
  claim every school: School {
    result.count(beat => beat.school == school) == if @has_struck(old self, school) { 1 } else { 0 }
  }

  claim every beat in result {
    @has_struck(old self, beat.school) and beat.number == (old self).beat_number(beat.school) + 1
  }

  // Once the tempos have met, the beats close up within two seconds, and stay together.
  claim if @accord >= full_accord { @stagger() <= max((old self).stagger() - 15_000, 0) }

  before = copy self
  match link {
    :dancing_midway => @accord = min(@accord + accord_gain, most_accord)
    :interrupted => {}
    :absent => @accord = max(@accord - 1, 0)
    :between_rounds => @accord = max(@accord - accord_dispersed, 0)
  }

  @parrot_played += @tempo(:parrot)
  @pineapple_played += @tempo(:pineapple)
  if @accord >= full_accord { @close_ranks() }

  School.all
    .filter(school => @beat_number(school) > before.beat_number(school))
    .map(school => @latest_beat(school))
}

fn Rhythm.close_ranks(edit self) {
  lead = @parrot_lead()
  if lead < beat_length / 2 {
    @pineapple_played += min(lead, hurry)
  } else {
    @parrot_played += min(beat_length - lead, hurry)
  }
}

fn Rhythm.latest_beat(self, school: School) -> Beat {
  shared_number = if @is_in_unison() { some(@beat_number(:parrot)) } else { none }
  Beat { school, number: @beat_number(school), shared_number }
}

// What each drum section plays. The two parts are written to interlock once the tempos meet.
import ./school { School }

pub type Instrument = low_surdo | high_surdo | shaker | tamborim | low_bell | high_bell

// `count` is the beat on which the note falls, with its fraction.
pub data Note { instrument: Instrument, count: F64, is_accented: Bool }

// A bar of four beats, in sixteenths. X is an accent, and x is a lighter stroke.
table pattern(school: School, instrument: Instrument) -> Str {
  :parrot    | :low_surdo  => "x...X..xx...X.x."
  :parrot    | :shaker     => "XxxXXxxXXxxXXxxX"
  :parrot    | :low_bell   => "....X.x....x.X.."
  :parrot    | :high_bell  => "X.x....x.X......"
  :pineapple | :high_surdo => "X...x...X...x..."
  :pineapple | :tamborim   => "X.x.Xx.X.x.X.xx."
  _          | _           => "................"
}

// The notes that fall after the count `from`, up to and including `to`.
pub fn notes_between(school: School, from: F64, to: F64) -> List<Note> {
  var notes = List<Note>()
  for passed in sixteenths_in(from)..sixteenths_in(to) {
    sixteenth = passed + 1
    for instrument in Instrument.all {
      stroke = pattern(school, instrument)[sixteenth.floor_mod(16)]
      if stroke == '.' { continue }
      notes.push(Note { instrument, count: F64(sixteenth) / 4.0, is_accented: stroke == 'X' })
    }
  }

  notes
}

fn sixteenths_in(count: F64) -> Int { (count * 4.0).floor().to_int_clamped() }

test "a big drum sounds for every pulse" (school: School, beat: u16) {
  notes = notes_between(school, F64(beat) - 0.01, F64(beat))
  expect notes.any(note => note.instrument is :low_surdo | :high_surdo)
}

test "no note is lost or doubled between two frames" (school: School, split: u8) {
  middle = F64(split) / 32.0
  expect notes_between(school, 0, middle) + notes_between(school, middle, 8)
    == notes_between(school, 0, 8)
}

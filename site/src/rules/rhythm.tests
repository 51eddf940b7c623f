fn play(edit rhythm: Rhythm, seconds: Int, link: Link) -> List<Beat> {
  var beats = List<Beat>()
  for _ in 0..seconds * ticks_per_second { beats.append(rhythm.tick(link)) }
  beats
}

test "left alone, the schools play 92 and 136 beats in a minute" {
  var rhythm = Rhythm()
  beats = play(edit rhythm, 60, :absent)
  expect beats.count(beat => beat.school == :parrot) == 92
  expect beats.count(beat => beat.school == :pineapple) == 136
  expect beats.all(beat => beat.shared_number is none)
}

test "fifteen seconds midway closes half the gap, which a fall keeps and absence undoes" {
  var rhythm = Rhythm()
  _ = play(edit rhythm, 15, :dancing_midway)
  expect (rhythm.beats_a_minute(:parrot), rhythm.beats_a_minute(:pineapple)) == (103, 125)
  _ = play(edit rhythm, 5, :interrupted)
  expect rhythm.percent_agreed() == 50
  _ = play(edit rhythm, 45, :absent)
  expect rhythm.tempo_gap() == 44_000
}

test "in the end both drums strike in the same tick, however they began" {
  var rhythm = Rhythm()
  _ = play(edit rhythm, each(0..5), :absent)
  _ = play(edit rhythm, 29, :dancing_midway)
  expect not rhythm.is_in_unison()
  _ = play(edit rhythm, 4, :dancing_midway)
  expect rhythm.is_in_unison()

  var pairs = 0
  for _ in 0..10 * ticks_per_second {
    beats = rhythm.tick(:dancing_midway)
    if beats.is_empty() { continue }
    expect beats.size == 2 and beats[0].shared_number == beats[1].shared_number
    pairs += 1
  }

  expect pairs == 19
}

test "unison outlasts a short stroll, but not a long one" {
  var rhythm = Rhythm()
  _ = play(edit rhythm, 40, :dancing_midway)
  _ = play(edit rhythm, 9, :absent)
  expect rhythm.is_in_unison()
  _ = play(edit rhythm, 2, :absent)
  expect not rhythm.is_in_unison()
}

import ./rhythm { Rhythm }

test "every pulse leaves just as the mallets land, even while the tempos change" {
  var rhythm = Rhythm()
  for _ in 0..5000 {
    for beat in rhythm.tick(:dancing_midway) {
      expect mallet_height(rhythm.count(beat.school)) < 0.06
    }
  }
}

test "the big drum is always where the pulses start" (school: School, seconds: u8) {
  lead = members(school, F64(seconds), street.drums_of(school))[0]
  expect lead.feet + big_drum_at == street.drums_of(school)
}

test "a dancer steps aside for him, and otherwise keeps her place" {
  place = point(200, 500)
  expect giving_way(place, point(230, 500)).x < 150.0
  expect giving_way(place, point(400, 500)) == place
}

test "as he crosses the street, each dancer glides, and stays near her place and in the picture" (
  school: School,
  row: u8,
) {
  places = members(school, 3, point(500, 0))
  var before = members(school, 3, point(192, 335.0 + F64(row)))
  for x in 192..=808 {
    now = members(school, 3, point(F64(x), 335.0 + F64(row)))
    for i, member in now {
      expect member.feet.distance_to(before[i].feet) < 3.5
      expect member.feet.distance_to(places[i].feet) < 55.0
      expect 25.0 < member.feet.x < 975.0 and 300.0 < member.feet.y < 600.0
    }

    before = now
  }
}

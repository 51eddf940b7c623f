import ./helpers { drawn_walk }
import ./rhythm { Rhythm }
import ./trot { Spot }

fn settled_for(warden: Point) -> Sidesteps {
  var sidesteps = Sidesteps()
  for _ in 0..240 { sidesteps.tick(warden) }
  sidesteps
}

fn dancers_feet(school: School, sidesteps: Sidesteps) -> List<Point> {
  members(school, 3, sidesteps)[7..].map(member => member.feet)
}

test "every pulse leaves just as the mallets land, even while the tempos change" {
  var rhythm = Rhythm()
  for _ in 0..5000 {
    for beat in rhythm.tick(:dancing_midway) {
      expect mallet_height(rhythm.count(beat.school)) < 0.06
    }
  }
}

test "the big drum is always where the pulses start" (school: School, seconds: u8) {
  lead = members(school, F64(seconds), settled_for(street.drums_of(school)))[0]
  expect lead.feet + big_drum_at == street.drums_of(school)
}

test "a dancer steps aside for him, and otherwise keeps her place" (school: School) {
  places = dancers(school).map(((_, place)) => place)
  expect dancers_feet(school, settled_for(street.middle)) == places
  expect dancers_feet(school, settled_for(places[2]))[2].distance_to(places[2]) > 170.0
}

test "wherever he stands, each dancer is soon well clear of him, or below him, and of the others" (
  school: School,
  spot: Spot,
) {
  feet = dancers_feet(school, settled_for(spot.point()))
  for i, at in feet {
    expect (at.x - spot.point().x).abs() > 176.0 or at.y - spot.point().y > 129.0
    expect feet[..i].all(other => (other.x - at.x).abs() > 55.0)
  }
}

test "however he's led, each dancer glides, and stays in the picture on her own half or near it" (
  school: School,
  seed: u16,
) {
  var sidesteps = Sidesteps(), spot = Spot.nearest(street.middle)
  for goal in drawn_walk(seed)[..2400] {
    before = dancers_feet(school, sidesteps)
    spot = spot.step_toward(goal)
    sidesteps.tick(spot.point())
    for i, at in dancers_feet(school, sidesteps) {
      expect at.distance_to(before[i]) < 3.5
      expect 14.9 < (if school == :parrot { at.x } else { 1000.0 - at.x }) < 500.0
      expect 300.0 < at.y < 600.0
    }
  }
}

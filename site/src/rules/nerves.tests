import ./helpers { touch_on }

fn beat(edit nerves: Nerves, touches: [Touch]) {
  for touch in touches { nerves.feel(touch) }
  for _ in 0..60 { nerves.tick() }
}

fn parts_of(nerves: Nerves, school: School) -> List<Part> {
  Part.all.filter(part => nerves.owner(part) == school)
}

test "a school takes him over from the nearest limb inward, a beat at a time" {
  var nerves = Nerves()
  touch = touch_on(:left_arm, :parrot)
  beat(edit nerves, [touch])
  expect parts_of(nerves, :parrot) == [:left_forearm]
  beat(edit nerves, [touch])
  expect parts_of(nerves, :parrot) == [:left_upper_arm, :left_forearm]
  beat(edit nerves, [touch])
  expect parts_of(nerves, :parrot) == [:shoulders, :left_upper_arm, :left_forearm]
  beat(edit nerves, [touch])
  expect nerves.count_held(:parrot) == 6
  beat(edit nerves, [touch])
  expect nerves.count_held(:parrot) == 11 and not nerves.is_shared()
}

test "with a hand in one school and a foot in the other, he splits at the waist" {
  var nerves = Nerves()
  for _ in 0..6 {
    beat(edit nerves, [touch_on(:left_arm, :parrot), touch_on(:right_leg, :pineapple)])
  }

  expect nerves.is_split(:hips, :shoulders) and nerves.count_held(:parrot) == 6
  expect parts_of(nerves, :pineapple) == [:hips, :left_thigh, :left_shin, :right_thigh, :right_shin]
}

test "the nearer school pushes its rival back down the limb" {
  var nerves = Nerves()
  far = touch_on(:right_leg, :pineapple, distance: 450.0)
  for _ in 0..6 { beat(edit nerves, [far]) }
  for _ in 0..6 {
    beat(edit nerves, [far, touch_on(:left_arm, :parrot, distance: 150.0)])
  }

  expect parts_of(nerves, :pineapple) == [:right_thigh, :right_shin]
}

test "a pulse takes nothing new beyond a part that it can't take" {
  var nerves = Nerves()
  far = touch_on(:left_arm, :parrot, distance: 500.0)
  near = touch_on(:right_arm, :pineapple, distance: 100.0)
  for _ in 0..3 { beat(edit nerves, [far, near]) }
  expect nerves.owner(:shoulders) == :pineapple

  // Taking a leg as well lets the Parrot reach as deep as his head, which nobody holds.
  nerves.feel(touch_on(:left_leg, :parrot))
  nerves.tick()
  beat(edit nerves, [far])
  expect parts_of(nerves, :parrot)
    == [:hips, :left_upper_arm, :left_forearm, :left_thigh, :left_shin]
}

test "a school keeps a part that its rival has cut it off from, while its pulses keep coming" {
  var nerves = Nerves()
  far = touch_on(:left_arm, :parrot, distance: 500.0)
  for _ in 0..5 { beat(edit nerves, [far]) }
  beat(edit nerves, [touch_on(:left_arm, :pineapple, distance: 100.0)])
  beat(edit nerves, [touch_on(:left_arm, :parrot, distance: 500.0, number: 2)])
  expect parts_of(nerves, :pineapple) == [:left_forearm]
  expect nerves.hold_on(:head)?.touch.beat.number == 2
}

test "when the pulses stop, he gets his body back" {
  var nerves = Nerves()
  for _ in 0..6 { beat(edit nerves, [touch_on(:left_leg, :parrot)]) }
  for _ in 0..2 { beat(edit nerves, []) }
  expect nerves.count_held(:parrot) == 0 and nerves.tremors.is_empty()
}

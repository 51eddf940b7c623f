import ./point { point }

fn touches_of(tips: Tips) -> List<Touch> {
  var pulse = Pulse(Beat { school: :parrot, number: 7 }), touches = List<Touch>()
  for _ in 0..1000 {
    if pulse.spread(tips) is some(touch) { touches.push(touch) }
  }

  touches
}

test "a ring that crosses all four limbs touches only the nearest, when it gets there" {
  // The Parrot drums are at (105, 335), so the third tip is 200 away.
  touches = touches_of([point(400, 335), point(450, 335), point(225, 495), point(350, 400)])
  expect touches.map(touch => (touch.limb, touch.radius)) == [(Limb.left_leg, 200.0)]
}

test "a ring that has faded touches nobody" {
  expect touches_of([point(620, 335); 4]).size == 1
  expect touches_of([point(630, 335); 4]).is_empty()
}

test "a limb on top of the drums is touched at once" {
  expect touches_of([point(105, 335); 4]).map(touch => touch.radius) == [2.5]
}

test "a hand that's flung right through a ring in one tick is still touched" {
  var pulse = Pulse(Beat { school: :parrot, number: 7 })
  for _ in 0..80 { expect pulse.spread([point(306, 335); 4]) is none }

  // The band would now lie from 180.5 to 202.5, and his right hand has gone from 201 to 175.
  touch = pulse.spread([point(306, 335), point(280, 335), point(306, 335), point(306, 335)])
  expect touch?.limb == Limb.right_arm
  expect 175.0 <= pulse.radius <= 175.0 + 22.0
}

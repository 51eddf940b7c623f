import ./helpers { touch_on }

test "each part is put down to the pulse that holds it" {
  var nerves = Nerves()
  for number in [4, 5] {
    nerves.feel(touch_on(:left_arm, :parrot, number: number))
    for _ in 0..50 { nerves.tick() }
  }

  nerves.feel(touch_on(:right_leg, :pineapple, number: 9))
  nerves.tick()
  expect of(nerves).map(finding => "{finding.subject()}: {finding.explanation()}") == [
    "head, shoulders, hips, right upper arm, right forearm, left thigh, left shin, right thigh: Still on duty.",
    "left upper arm, left forearm: Parrot pulse no. 5, which entered by the left hand.",
    "right shin: Pineapple pulse no. 9, which entered by the right foot.",
  ]
}

test "an official signal's arm is put down to the whistle, even if a pulse has reached it" {
  var nerves = Nerves()
  nerves.feel_all([touch_on(:left_arm, :parrot), touch_on(:right_leg, :pineapple)])
  nerves.tick()
  whistled = of(nerves, official: Official { parrot: :advance, pineapple: :back_up })
  expect whistled[1..].map(finding => "{finding.subject()}: {finding.explanation()}") == [
    "left upper arm, left forearm: Holding the signal to advance, which the whistle made official.",
    "right upper arm, right forearm: Holding the signal to reverse, which the whistle made official.",
    "right shin: Pineapple pulse no. 1, which entered by the right foot.",
  ]
}

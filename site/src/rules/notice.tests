import ./helpers { lead }
import ./street
import ./trot { Spot }

test "the instructions stay up until he's led somewhere, and the last word is to save the card" {
  var parade = Parade()
  lead(edit parade, post, 60)
  expect Notice.about(parade) == :welcome
  lead(edit parade, Spot.nearest(street.drums_of(:pineapple)), 30)
  expect Notice.about(parade) == :under_way
  lead(edit parade, Spot.nearest(street.middle), 60)
  expect Notice.about(parade) == :unison
  lead(edit parade, post, 15)
  expect Notice.about(parade) == :complete
}

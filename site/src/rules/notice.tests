import ./helpers { lead, play_until }
import ./parade { drive_parrot }
import ./street
import ./trot { Spot }

test "the instructions stay up until he's led somewhere, and the last word is to save the card" {
  var parade = Parade()
  lead(edit parade, post, 60)
  expect Notice.about(parade) == :welcome
  lead(edit parade, Spot.nearest(street.drums_of(:pineapple)), 30)
  expect Notice.about(parade) == :under_way
  lead(edit parade, Spot.nearest(street.middle), 60)
  expect Notice.about(parade) == :unison
  lead(edit parade, post, 25)
  expect Notice.about(parade) == :unstamped
  play_until(edit parade, it => it.traffic.is_cleared())
  lead(edit parade, post, 5)
  expect Notice.about(parade) == :complete
}

test "each step of a round is taught as it comes" {
  var parade = Parade(), taught = List<Notice>()
  play_until(edit parade, it => {
    if not taught.has(Notice.about(it)) { taught.push(Notice.about(it)) }
    it.traffic.is_cleared()
  })

  expect taught == [:welcome, :uniting, :fallen, :opening, :unison, :official, :on_break, :cleared]
}

test "out of unison, the notice says so if the floats can still pass, or one has" {
  var parade = Parade()
  drive_parrot(edit parade, it => it.position(:parrot) >= 900.0)
  expect Notice.about(parade) == :passing
  drive_parrot(edit parade, it => it.position(:parrot) >= 1000.0, is_in_unison: false)
  expect Notice.about(parade) == :one_through
}

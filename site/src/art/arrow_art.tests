import ../rules/parade { Parade }
import ../rules/trot { Spot }

test "a drawn arrow points the way that he moved" (goal: Spot) {
  var parade = Parade()
  for _ in 0..500 { parade.tick(goal) }
  moves = arrows.of(parade.snapshot())
  drawn = laid_out(parade.snapshot())
  expect drawn.size == moves.size
  for i, move in moves {
    heading = (drawn[i].to - drawn[i].from).with_length(1)
    expect heading.distance_to((move.to - move.from).with_length(1)) < 1e-6
  }
}

import ./sample

test "taking turns back leaves the kitchen exactly as it was" (
  kept: List<Move>,
  undone: List<Move>,
) {
  var walk = Walk.new(sample.cafe(), sample.dinner())
  for move in kept { walk.play(move) }
  before = copy walk
  for move in undone { walk.play(move) }
  walk.rewind(before.state.turn)
  expect walk == before
}

test "following the suggestions gives the autopilot's rush" {
  var walk = Walk.new(sample.cafe(), sample.dinner())
  var automatic = copy walk.state
  while not automatic.is_over() {
    walk.play(walk.suggestion())
    autopilot.finish_turn(edit automatic)
    expect walk.state == automatic
  }
}

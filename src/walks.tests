import ./helpers { one_each }
import ./sample

test "taking turns back leaves the kitchen exactly as it was" (
  kept: List<Move>,
  undone: List<Move>,
) {
  var walk = Walk.new(sample.cafe(), sample.dinner())
  for move in kept { walk.play(move) }
  before = copy walk
  for move in undone { walk.play(move) }
  walk.rewind(before.state.turn)
  expect walk == before
}

test "following the suggestions gives the autopilot's rush" {
  var walk = Walk.new(sample.cafe(), sample.dinner())
  var automatic = copy walk.state
  while not automatic.is_over() {
    walk.play(walk.suggestion())
    autopilot.finish_turn(edit automatic)
    expect walk.state == automatic
  }
}

test "walking into an oven's side costs no turn, even if it's her next station" {
  walk = Walk.new(sample.sketch(["1v", ".."]), one_each(["Oven"]))
  expect walk.move_toward(:east) is none
}

import ./helpers { one_each }
import ./sample

test "taking turns back leaves the kitchen exactly as it was" (
  kept: List<Move>,
  undone: List<Move>,
) {
  var walk = Walk.new(sample.cafe(), sample.dinner())
  for move in kept { walk.play(move) }
  before = copy walk
  for move in undone { walk.play(move) }
  walk.rewind(before.state.turn)
  expect walk == before
}

test "following the suggestions gives the autopilot's rush" {
  var walk = Walk.new(sample.cafe(), sample.dinner())
  var automatic = copy walk.state
  while not automatic.is_over() {
    walk.play(walk.suggestion())
    autopilot.finish_turn(edit automatic)
    expect walk.state == automatic
  }
}

test "walking into an oven's side costs no turn, even if it's her next station" {
  walk = Walk.new(sample.sketch(["1v", ".."]), one_each(["Oven"]))
  expect walk.move_toward(:east) is none
}

test "whatever is around her, an arrow key takes her next station on that side, and no other" {
  [north, east, south, west] = List.filled_by(4, _ => each("G", "F", ".")) else return
  room = sample.sketch([".{north}.", "{west}1{east}", ".{south}."])
  if room.stations_named("Grill").is_empty() { return }

  var walk = Walk.new(room, one_each(["Grill*2"]))
  direction = each(Direction.all)
  target = walk.state.cooks[0].square.toward(direction)
  if walk.move_toward(direction) is some(move) { walk.play(move) }
  for square in room.tiles.squares() {
    expect walk.state.is_free(square) != (square == target and room.is_station(square, "Grill"))
  }
}

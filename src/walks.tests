import ./helpers { one_each }
import ./sample

test "taking turns back leaves the kitchen exactly as it was" (
  kept: List<Move>,
  undone: List<Move>,
) {
  var walk = Walk.new(sample.cafe(), sample.dinner())
  for move in kept { walk.play(move) }
  before = copy walk
  for move in undone { walk.play(move) }
  walk.rewind(before.state.turn)
  expect walk == before
}

test "following the suggestions gives the autopilot's rush" {
  var walk = Walk.new(sample.cafe(), sample.dinner())
  var automatic = copy walk.state
  while not automatic.is_over() {
    walk.play(walk.suggestion())
    autopilot.finish_turn(edit automatic)
    expect walk.state == automatic
  }
}

test "walking into an oven's side costs no turn, even if it's her next station" {
  walk = Walk.new(sample.sketch(["1v", ".."]), one_each(["Oven"]))
  expect walk.move_toward(:east) is none
}

test "whatever is around her, an arrow key takes her next station on that side, and no other" {
  [north, east, south, west] = List.filled_by(4, _ => each("G", "F", ".")) else return
  room = sample.sketch([".{north}.", "{west}1{east}", ".{south}."])
  if room.stations_named("Grill").is_empty() { return }

  var walk = Walk.new(room, one_each(["Grill*2"]))
  direction = each(Direction.all)
  target = walk.state.cooks[0].square.toward(direction)
  if walk.move_toward(direction) is some(move) { walk.play(move) }
  for square in room.tiles.squares() {
    expect walk.state.is_free(square) != (square == target and room.is_station(square, "Grill"))
  }
}

test "being squeezed past uses up her move while she's idle" {
  var walk = Walk.new(sample.sketch(["#G##", "21.F", "#.##"]), one_each(["Grill*1+9", "Fridge"]))
  walk.play(:work)
  walk.play(:step(:south))
  expect walk.state.cooks.map(cook => (cook.square.x, cook.square.y)) == [(0, 1), (1, 1)]
  expect walk.state.cooks[0].tally == cooks.Tally { steps: 1, work: 1 }
}

test "she unloads by walking into the station with her dish, and into no other" {
  var walk = Walk.new(sample.sketch(["G1G"]), one_each(["Grill*1+1"]))
  walk.play(walk.move_toward(:east) else panic("it's her next station"))
  expect walk.move_toward(each(:east, :west)) is none

  walk.play(:wait)
  expect walk.move_toward(:east) is some(:work_at(_)) and walk.move_toward(:west) is none
}

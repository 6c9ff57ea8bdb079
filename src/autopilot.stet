// How a colleague chooses a move.
//
// A rush that's left to this always ends. The lowest number still in the kitchen routes around only
// cooks at work and open doors, and there's a fixed amount of work. While there's none going on,
// that cook's route doesn't change, and they gain a square at least every second turn.
import ./cooks { Cook }
import ./grid { Direction, Grid }
import ./routes
import ./rush { Move, Rush }

// A square is open to a cook unless it has an open door, or someone who won't yield to them.
fn open_squares(state: Rush, cook: Cook) -> Grid<Bool> {
  var is_open = state.room.empty_floor()
  for square in is_open.squares() {
    if state.has_open_door(square) { is_open.set(square, false) }
  }

  for other in state.cooks {
    if other.is_present() and not other.yields_to(cook) { is_open.set(other.square, false) }
  }

  is_open.set(cook.square, true)
  is_open
}

// Takes the first of these equally good steps that has nobody in the way, or else the first of all.
// A cook with no steps left to take has arrived.
fn follow(state: Rush, cook: Cook, directions: [Direction]) -> Move {
  first = directions.first() else return :work
  :step(directions.first_where(each => state.outcome(cook, :step(each)) is :step(_)) else first)
}

pub fn choose(state: Rush, cook: Cook) -> Move {
  if cook.is_working() { return :work }

  room = state.room
  stations = room.stations_named(cook.task().stage.station)
  goals = room.work_squares(stations.filter(station => state.is_free(station)))
  if routes.first_steps(open_squares(state, cook), goals, cook.square) is some(directions) {
    return follow(state, cook, directions)
  }

  // With no open route, they walk up to whatever is in the way and queue there.
  directions = routes.first_steps(room.empty_floor(), room.work_squares(stations), cook.square)
    else panic("a rush starts only if every station can be reached")
  follow(state, cook, directions)
}

// Moves every cook who has yet to move in this turn.
pub fn finish_turn(edit state: Rush) {
  claim rush.have_same_jobs(state, old state)

  turn = state.turn
  while state.turn == turn and state.mover() is some(mover) {
    state.play(choose(state, state.cooks[mover]))
  }
}

// How a colleague chooses a move.
//
// A rush that's left to this always ends, since there's a fixed amount of work. If none goes on for
// long enough, every door shuts and every loaded dish is ready. The dishes that are left in never
// make a jam, so they can't be all of those. Then somebody isn't idle: the cook of a dish that's to
// come out, or everyone if no station is full. All the others yield to the lowest number of those,
// whose order and route don't change, and who gains a square at least every second turn.
import ./cooks { Cook }
import ./grid { Direction, Grid, Square }
import ./routes { distance, leads_closer }
import ./rush { Move, Rush }

// Any of these cooks who's on the square comes after this one, and isn't in the middle of a task.
spec fn all_yield(others: [Cook], cook: Cook, square: Square) -> Bool {
  every other in others {
    if other.is_present() and other.square == square {
      rush.comes_before(cook, other) and other.worked == 0
    }
  }
}

// A square is open to a cook unless it has an open door, or someone who won't yield to them.
spec fn is_open_to(state: Rush, cook: Cook, square: Square) -> Bool {
  state.room.is_floor(square)
    and not rush.is_under_door(state, square)
    and all_yield(state.cooks, cook, square)
}

fn open_squares(state: Rush, cook: Cook) -> Grid<Bool> {
  claim every square: Square {
    (result.has(square) and result.at(square))
      == (square == cook.square or is_open_to(state, cook, square))
  }

  var is_open = state.room.empty_floor()
  squares = is_open.squares()
  for at, square in squares {
    invariant every each: Square {
      if is_open.has(each) {
        is_open.at(each)
          == (state.room.is_floor(each)
            and not (squares[..at].has(each) and rush.is_under_door(state, each)))
      }
    }

    if state.has_open_door(square) { is_open.set(square, false) }
  }

  spec clear_of_doors = is_open
  for at, other in state.cooks {
    invariant every square: Square {
      if is_open.has(square) {
        is_open.at(square)
          == (clear_of_doors.at(square) and all_yield(state.cooks[..at], cook, square))
      }
    }

    if other.is_present() and not other.yields_to(cook) { is_open.set(other.square, false) }
  }

  is_open.set(cook.square, true)
  is_open
}

// The squares on which the cook could begin their next task now.
fn free_goals(state: Rush, cook: Cook) -> List<Square> {
  claim every square: Square {
    result.has(square) == (state.room.is_floor(square) and rush.can_work_from(state, cook, square))
  }

  state.room.work_squares(state.stations_for(cook).filter(station => state.is_free(station)))
    .filter(square => not state.has_open_door(square))
}

spec fn is_clear(state: Rush, square: Square) -> Bool {
  state.room.is_floor(square)
    and not rush.is_under_door(state, square)
    and every other in state.cooks {
      if other.is_present() { other.square != square }
    }
}

// A colleague prefers a clear square, and then north, east, south, west. Lower is better.
spec fn rank(state: Rush, cook: Cook, direction: Direction) -> Int {
  place = match direction {
    :north => 0
    :east => 1
    :south => 2
    :west => 3
  }

  if is_clear(state, cook.square.toward(direction)) { place } else { place + 4 }
}

// The move is to work if the cook has arrived, and otherwise the best step along a shortest route.
spec fn is_best_move(state: Rush, cook: Cook, steps: Grid<Size?>, move: Move) -> Bool {
  match move {
    :work => distance(steps, cook.square) == 0
    :step(taken) => leads_closer(steps, cook.square, taken) and every other: Direction {
      if leads_closer(steps, cook.square, other) {
        rank(state, cook, taken) <= rank(state, cook, other)
      }
    }
    :work_at(_) | :wait => false
  }
}

// Takes the first of these equally good steps that has nobody in the way, or else the first of all.
// A cook with no steps left to take has arrived.
fn follow(state: Rush, cook: Cook, directions: [Direction]) -> Move {
  proved require cook.worked == 0 and routes.are_in_order(directions)
  claim if result is :step(taken) {
    directions.has(taken)
      and every other in directions { rank(state, cook, taken) <= rank(state, cook, other) }
  } else {
    result is :work and directions.is_empty()
  }

  first = directions.first() else return :work
  :step(directions.first_where(each => state.outcome(cook, :step(each)) is :step(_)) else first)
}

pub fn choose(state: Rush, cook: Cook) -> Move {
  // An idle colleague stays put.
  claim if cook.choice is :neither { result is :wait } else { result == pursue_task(state, cook) }

  if cook.is_idle() { :wait } else { pursue_task(state, cook) }
}

fn pursue_task(state: Rush, cook: Cook) -> Move {
  spec free_steps = routes.distances(open_squares(state, cook), free_goals(state, cook))
  spec open_steps = routes.distances(open_squares(state, cook), state.all_goals(cook))
  spec queue_steps = routes.distances(state.room.empty_floor(), state.all_goals(cook))
  claim if cook.worked > 0 {
    result is :work
  } else if distance(free_steps, cook.square) >= 0 {
    is_best_move(state, cook, free_steps, result)
  } else if distance(open_steps, cook.square) >= 0 {
    is_best_move(state, cook, open_steps, result)
  } else {
    is_best_move(state, cook, queue_steps, result)
  }

  // A layout is never charged a wait because a colleague walked into a counter, worked in the wrong
  // place or stood still for no reason.
  claim if cook.worked == 0 {
    match result {
      :step(direction) => state.room.is_floor(cook.square.toward(direction))
      :work => any station: Square { rush.is_goal(state, station, cook, cook.square) }
      :work_at(_) | :wait => false
    }
  }

  // Nor because they walked into a door or a cook who won't yield, when there was a way round. That
  // holds whether or not their station is in use.
  claim if result is :step(direction) and distance(open_steps, cook.square) >= 0 {
    is_open_to(state, cook, cook.square.toward(direction))
  }

  if cook.is_working() { return :work }

  is_open = open_squares(state, cook)
  if routes.first_steps(is_open, free_goals(state, cook), cook.square) is some(directions) {
    return follow(state, cook, directions)
  }

  // With nowhere in reach to begin now, they go and wait beside the nearest of their stations.
  goals = state.all_goals(cook)
  if routes.first_steps(is_open, goals, cook.square) is some(directions) {
    return follow(state, cook, directions)
  }

  // With no open route, they walk up to whatever is in the way and queue there.
  directions = routes.first_steps(state.room.empty_floor(), goals, cook.square)
    else panic("a rush starts only if every station can be reached")
  follow(state, cook, directions)
}

// Moves every cook who has yet to move in this turn.
pub fn finish_turn(edit state: Rush) {
  claim rush.have_same_jobs(state, old state) and state.room == old state.room
  claim rush.is_between_turns(state)
  claim state.turn == old state.turn + if (old state).is_over() { 0 } else { 1 }
  claim if (old state).is_over() { state.is_over() }
  claim before Rush.play(played, move) {
    played.mover() is some(at) and move == choose(played, played.cooks[at])
  }

  turn = state.turn
  while state.turn == turn and state.mover() is some(mover) {
    invariant every at, cook in state.cooks {
      if rush.has_yet_to_move(cook, turn) { rush.has_yet_to_move((old state).cooks[at], turn) }
    }

    invariant if (old state).is_over() { identical(state, old state) }
    invariant if state.turn == turn {
      state.is_over() == (old state).is_over()
    } else {
      state.turn == turn + 1
    }

    state.play(choose(state, state.cooks[mover]))
  }
}

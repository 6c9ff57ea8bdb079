// The terms in which the claims state the rules of a rush. They're written apart from the code that
// they judge, so that one slip can't change both.
part of rush

// The same cooks have the same tasks, in the same order.
pub spec fn have_same_jobs(first: Rush, second: Rush) -> Bool {
  first.cooks.size == second.cooks.size and every at, cook in first.cooks {
    cook.number == second.cooks[at].number and cook.tasks == second.cooks[at].tasks
  }
}

// The rush is in this layout, and its cooks have all of these orders and no others.
pub spec fn is_rush_of(state: Rush, room: Layout, work: Jobs) -> Bool {
  state.room == room
    and every cook in state.cooks { jobs.are_tasks_of(work, cook.number, cook.tasks[..]) }
    and every order in work.orders {
      any cook in state.cooks { cook.number == order.cook }
    }
}

pub spec fn is_between_turns(state: Rush) -> Bool {
  every cook in state.cooks {
    if cook.is_present() { has_yet_to_move(cook, state.turn) }
  }
}

// Nothing has happened yet, and each cook is on their own starting square.
pub spec fn is_at_start(state: Rush) -> Bool {
  state.turn == 0 and state.bookings.all.size == 0 and every cook in state.cooks {
    cook.done == 0
      and cook.worked == 0
      and cook.tally == Tally {}
      and cook.holdup is none
      and state.room.tiles.at(cook.square) == :start(cook.number)
  }
}

spec fn has_advanced(before: Cook, after: Cook) -> Bool {
  after.done != before.done or after.worked != before.worked
}

spec fn is_at_next_station(room: Layout, cook: Cook) -> Bool {
  cook.done < cook.tasks.size and any station: Square {
    room.is_station(station, cook.tasks[cook.done].stage.station)
      and cook.square.is_beside(room.front_of(station))
  }
}

// A dish advances only at the next station on the cook's list, by one turn of work, and goes on to
// the one after only when it has had all of its turns there.
spec fn keeps_to_recipe(room: Layout, before: Cook, after: Cook) -> Bool {
  if after.number != before.number or after.tasks != before.tasks { return false }
  if not has_advanced(before, after) { return true }
  if not is_at_next_station(room, before) or after.square != before.square { return false }

  if before.worked + 1 == before.tasks[before.done].stage.turns {
    after.done == before.done + 1 and after.worked == 0
  } else {
    after.done == before.done and after.worked == before.worked + 1
  }
}

// The booking is of a station at which this cook can do their current task, for just its turns.
spec fn is_booking_for(room: Layout, cook: Cook, booking: Booking) -> Bool {
  cook.done < cook.tasks.size
    and booking.cook == cook.number
    and booking.square == cook.square
    and room.is_station(booking.station, cook.tasks[cook.done].stage.station)
    and cook.square.is_beside(room.front_of(booking.station))
    and booking.door == room.door_of(booking.station)
    and booking.start == cook.tally.turns() - cook.worked
    and booking.end == booking.start + cook.tasks[cook.done].stage.turns
}

// An oven's door is open during the work, and for two turns after.
pub spec fn is_under_door(state: Rush, square: Square) -> Bool {
  any each in state.bookings.all { each.door == square and state.turn < each.end + 2 }
}

spec fn moves_legally(state: Rush, before: Cook, after: Cook) -> Bool {
  after.square == before.square
    or (after.square.is_beside(before.square) and not is_under_door(state, after.square))
}

// A step is counted just when the cook moved, and work just when the dish advanced. Rush's claim on
// the turns leaves the waits to be exactly the rest.
spec fn is_counted_exactly(before: Cook, after: Cook) -> Bool {
  after.tally.steps == before.tally.steps + (if after.square != before.square { 1 } else { 0 })
    and after.tally.work == before.tally.work + (if has_advanced(before, after) { 1 } else { 0 })
    and after.tally.waits >= before.tally.waits
}

pub spec fn has_yet_to_move(cook: Cook, turn: Int) -> Bool {
  cook.done < cook.tasks.size
    and cook.tally.steps + cook.tally.waits + cook.tally.work + cook.tally.idle == turn
}

// Cooks move in order of their numbers, so the lower number gets a square that two of them want.
pub spec fn is_next(state: Rush, cook: Cook) -> Bool {
  has_yet_to_move(cook, state.turn) and every other in state.cooks {
    if has_yet_to_move(other, state.turn) { cook.number <= other.number }
  }
}

// A cook works at the station in this turn, or on the square that its door would cover.
pub spec fn is_in_use(state: Rush, station: Square) -> Bool {
  any each in state.bookings.all {
    (each.station == station or state.room.door_of(station) == each.square)
      and state.turn < each.end
  }
}

// No door covers the square, and it's at a station that the cook needs next and that isn't in use.
pub spec fn can_work_from(state: Rush, cook: Cook, square: Square) -> Bool {
  not is_under_door(state, square) and any station: Square {
    serves(state.room, station, cook, square) and not is_in_use(state, station)
  }
}

// The cook's next task can be done at this station, from this square.
pub spec fn serves(room: Layout, station: Square, cook: Cook, square: Square) -> Bool {
  cook.done < cook.tasks.size
    and room.is_station(station, cook.tasks[cook.done].stage.station)
    and square.is_beside(room.front_of(station))
}

spec fn can_begin_at(state: Rush, cook: Cook, station: Square) -> Bool {
  serves(state.room, station, cook, cook.square)
    and not is_in_use(state, station)
    and not is_under_door(state, cook.square)
}

// This may be given as the reason why the cook can't begin their task.
spec fn is_fair_to_blame(state: Rush, cook: Cook, reason: Holdup) -> Bool {
  match reason {
    :open_door => is_under_door(state, cook.square)
    :cook(number) => any station: Square {
      serves(state.room, station, cook, cook.square) and any each in state.bookings.all {
        each.cook == number and state.room.door_of(station) == each.square and state.turn < each.end
      }
    }
    else => true
  }
}

spec fn asks_for(move: Move, station: Square) -> Bool { move is :work or move == :work_at(station) }

// After a wait, the lower number may squeeze past a cook who isn't at work and has yet to move.
spec fn can_pass(state: Rush, cook: Cook, other: Cook) -> Bool {
  cook.number < other.number
    and cook.holdup is not none
    and other.worked == 0
    and has_yet_to_move(other, state.turn)
    and not is_under_door(state, cook.square)
}

spec fn can_step_to(state: Rush, cook: Cook, target: Square) -> Bool {
  state.room.is_floor(target) and not is_under_door(state, target) and every other in state.cooks {
    if other.is_present() and other.square == target { can_pass(state, cook, other) }
  }
}

// A task that's begun goes on. Otherwise the cook makes their move just if it's legal.
spec fn follows_move(state: Rush, move: Move, before: Cook, after: Cook) -> Bool {
  can_begin = any station: Square {
    asks_for(move, station) and can_begin_at(state, before, station)
  }

  if before.worked > 0 or can_begin {
    has_advanced(before, after)
  } else if move is :step(direction)
      and can_step_to(state, before, before.square.toward(direction)) {
    after.square == before.square.toward(direction)
  } else {
    after.tally.waits == before.tally.waits + 1
  }
}

// The cook has had one more turn, and has a holdup just if that was a wait.
spec fn takes_one_turn(before: Cook, after: Cook) -> Bool {
  after.tally.turns() == before.tally.turns() + 1
    and (after.holdup is not none) == (after.tally.waits > before.tally.waits)
}

// The terms in which the claims state the rules of a rush. They're written apart from the code that
// they judge, so that one slip can't change both.
part of rush

// The same cooks have the same tasks, in the same order.
pub spec fn have_same_jobs(first: Rush, second: Rush) -> Bool {
  first.cooks.size == second.cooks.size and every at, cook in first.cooks {
    cook.number == second.cooks[at].number and cook.tasks == second.cooks[at].tasks
  }
}

// The rush is in this layout, and its cooks have all of these orders and no others.
pub spec fn is_rush_of(state: Rush, room: Layout, work: Jobs) -> Bool {
  state.room == room
    and every cook in state.cooks { jobs.are_tasks_of(work, cook.number, cook.tasks[..]) }
    and every order in work.orders {
      any cook in state.cooks { cook.number == order.cook }
    }
}

pub spec fn is_between_turns(state: Rush) -> Bool {
  every cook in state.cooks {
    if cook.is_present() { has_yet_to_move(cook, state.turn) }
  }
}

// The cook has done nothing yet, and is on their own starting square.
spec fn has_just_come_in(room: Layout, cook: Cook) -> Bool {
  cook.done == 0
    and every at in 0..cook.tasks.size { not cooks.has_finished(cook, at) }
    and cook.worked == 0
    and cook.tally == Tally {}
    and cook.holdup is none
    and room.tiles.at(cook.square) == :start(cook.number)
}

// Nothing has happened yet, except that each cook has taken an order.
pub spec fn is_at_start(state: Rush) -> Bool {
  state.turn == 0 and state.bookings.all.size == 0 and every cook in state.cooks {
    has_just_come_in(state.room, cook)
      and if cook.is_present() {
        choices.is_right(state.room, state.bookings, state.turn, [], cook, cook.choice)
      }
  }
}

spec fn has_advanced(before: Cook, after: Cook) -> Bool {
  after.done != before.done or after.second != before.second or after.worked != before.worked
}

spec fn is_at_task_station(room: Layout, cook: Cook) -> Bool {
  cook.has_task() and any station: Square {
    room.is_station(station, cook.tasks[cook.current()].stage.station)
      and cook.square.is_beside(room.front_of(station))
  }
}

// A dish advances only at the next station of its recipe, by one turn of work, and goes on to
// the one after only when it has had all of its turns there.
spec fn keeps_to_recipe(room: Layout, before: Cook, after: Cook) -> Bool {
  if after.number != before.number or after.tasks != before.tasks or after.reach != before.reach {
    return false
  }

  if not has_advanced(before, after) { return true }
  if not is_at_task_station(room, before) or after.square != before.square { return false }

  cooks.has_worked_once(before, after)
}

// The booking is of a station at which this cook can do their current task, for just its turns.
spec fn is_booking_for(room: Layout, cook: Cook, booking: Booking) -> Bool {
  cook.has_task()
    and booking.cook == cook.number
    and booking.order == cook.tasks[cook.current()].order
    and booking.action == cook.tasks[cook.current()].action
    and booking.square == cook.square
    and room.is_station(booking.station, cook.tasks[cook.current()].stage.station)
    and cook.square.is_beside(room.front_of(booking.station))
    and booking.door == room.door_of(booking.station)
    and booking.start == cook.tally.turns() - cook.worked
    and booking.end == booking.start + cook.tasks[cook.current()].stage.turns
}

// An oven's door is open during the work, and for two turns after.
pub spec fn is_under_door(state: Rush, square: Square) -> Bool {
  any each in state.bookings.all { each.door == square and state.turn < each.end + 2 }
}

spec fn moves_legally(state: Rush, before: Cook, after: Cook) -> Bool {
  after.square == before.square
    or (after.square.is_beside(before.square) and not is_under_door(state, after.square))
}

// A step is counted just when the cook moved, and work just when the dish advanced. Rush's claim on
// the turns leaves exactly the rest to be idle turns for an idle cook, and waits for any other.
spec fn is_counted_exactly(before: Cook, after: Cook) -> Bool {
  after.tally.steps == before.tally.steps + (if after.square != before.square { 1 } else { 0 })
    and after.tally.work == before.tally.work + (if has_advanced(before, after) { 1 } else { 0 })
    and after.tally.waits >= before.tally.waits
    and after.tally.idle >= before.tally.idle
    and if before.choice is :neither {
      after.tally.waits == before.tally.waits
    } else {
      after.tally.idle == before.tally.idle
    }
}

pub spec fn has_yet_to_move(cook: Cook, turn: Int) -> Bool {
  cook.done < cook.tasks.size
    and cook.tally.steps + cook.tally.waits + cook.tally.work + cook.tally.idle == turn
}

// Idle cooks come after all the others. Within each group, the lower number comes first.
pub spec fn comes_before(cook: Cook, other: Cook) -> Bool {
  (cook.choice is not :neither and other.choice is :neither)
    or ((cook.choice is :neither) == (other.choice is :neither) and cook.number < other.number)
}

// Cooks move in that order, so the one who comes first gets a square that two of them want.
pub spec fn is_next(state: Rush, cook: Cook) -> Bool {
  has_yet_to_move(cook, state.turn) and every other in state.cooks {
    if has_yet_to_move(other, state.turn) { not comes_before(other, cook) }
  }
}

// A cook works at the station in this turn, or on the square that its door would cover.
pub spec fn is_in_use(state: Rush, station: Square) -> Bool {
  any each in state.bookings.all {
    (each.station == station or state.room.door_of(station) == each.square)
      and state.turn < each.end
  }
}

// No door covers the square, and it's at a station that the cook needs next and that isn't in use.
pub spec fn can_work_from(state: Rush, cook: Cook, square: Square) -> Bool {
  not is_under_door(state, square) and any station: Square {
    is_goal(state, station, cook, square) and not is_in_use(state, station)
  }
}

// The station has the name that the cook's task needs, and is worked from this square.
spec fn serves(room: Layout, station: Square, cook: Cook, square: Square) -> Bool {
  cook.has_task()
    and room.is_station(station, cook.tasks[cook.current()].stage.station)
    and square.is_beside(room.front_of(station))
}

// It also holds the dish that they're to unload, or isn't full if they have some other task.
pub spec fn is_goal(state: Rush, station: Square, cook: Cook, square: Square) -> Bool {
  serves(state.room, station, cook, square)
    and bookings.is_admitted(
      state.bookings.all,
      station,
      state.turn,
      cook.number,
      cook.tasks[cook.current()],
    )
}

spec fn can_begin_at(state: Rush, cook: Cook, station: Square) -> Bool {
  is_goal(state, station, cook, cook.square)
    and not is_in_use(state, station)
    and not is_under_door(state, cook.square)
}

// This may be given as the reason why the cook can't begin their task.
spec fn is_fair_to_blame(state: Rush, cook: Cook, reason: Holdup) -> Bool {
  match reason {
    :open_door => is_under_door(state, cook.square)
    :cook(number) => any station: Square {
      serves(state.room, station, cook, cook.square) and any each in state.bookings.all {
        each.cook == number and state.room.door_of(station) == each.square and state.turn < each.end
      }
    }
    else => true
  }
}

spec fn asks_for(move: Move, station: Square) -> Bool { move is :work or move == :work_at(station) }

// After a wait, a cook may squeeze past a later one who isn't at work and has yet to move.
spec fn can_pass(state: Rush, cook: Cook, other: Cook) -> Bool {
  comes_before(cook, other)
    and cook.holdup is not none
    and other.worked == 0
    and has_yet_to_move(other, state.turn)
    and not is_under_door(state, cook.square)
}

spec fn can_step_to(state: Rush, cook: Cook, target: Square) -> Bool {
  state.room.is_floor(target) and not is_under_door(state, target) and every other in state.cooks {
    if other.is_present() and other.square == target { can_pass(state, cook, other) }
  }
}

// A task that's begun goes on. Otherwise the cook makes their move just if it's legal.
spec fn follows_move(state: Rush, move: Move, before: Cook, after: Cook) -> Bool {
  can_begin = any station: Square {
    asks_for(move, station) and can_begin_at(state, before, station)
  }

  if before.worked > 0 or can_begin {
    has_advanced(before, after)
  } else if move is :step(direction)
      and can_step_to(state, before, before.square.toward(direction)) {
    after.square == before.square.toward(direction)
  } else if before.choice is :neither {
    after.tally.idle == before.tally.idle + 1
  } else {
    after.tally.waits == before.tally.waits + 1
  }
}

// The cook has had one more turn, and has a holdup just if that was a wait.
spec fn takes_one_turn(before: Cook, after: Cook) -> Bool {
  after.tally.turns() == before.tally.turns() + 1
    and (after.holdup is not none) == (after.tally.waits > before.tally.waits)
}

// A cook who isn't in the middle of a task has taken the right order, which has cost them nothing.
spec fn has_taken_order(
  room: Layout,
  booked: Bookings,
  turn: Int,
  left_in_stations: [Square],
  before: Cook,
  after: Cook,
) -> Bool {
  after.number == before.number
    and after.square == before.square
    and after.tasks == before.tasks
    and after.reach == before.reach
    and not has_advanced(before, after)
    and after.tally == before.tally
    and after.holdup == before.holdup
    and if after.is_present() and after.worked == 0 {
      choices.is_right(room, booked, turn, left_in_stations, after, after.choice)
    } else {
      identical(after, before)
    }
}

// Which ready dishes are left in, because there's nowhere to put them.
import ./bookings { Bookings }
import ./cooks { Cook }
import ./grid { Square }
import ./jams { Blocked }
import ./layout { Layout }

// The cook's task at this position is to unload this station, whose dish is ready, and isn't at its
// last stage. The unloading hasn't begun.
spec fn is_ready(booked: Bookings, turn: Int, cook: Cook, at: Size, station: Square) -> Bool {
  at + 1 < cook.tasks.size
    and cook.tasks[at].action is :unload
    and cook.tasks[at + 1].order == cook.tasks[at].order
    and cook.reach.has(station)
    and bookings.is_admitted(booked.all, station, turn, cook.number, cook.tasks[at])
    and every each in booked.all {
      if each.station == station { each.end <= turn }
    }
}

// The station is in the cook's reach, and would do for the task after the one at this position.
spec fn suits_next_stage(room: Layout, cook: Cook, at: Size, station: Square) -> Bool {
  at + 1 < cook.tasks.size
    and cook.reach.has(station)
    and room.is_station(station, cook.tasks[at + 1].stage.station)
}

// The dish is ready, its own station won't do for its next stage, and every one in reach that would
// is full.
spec fn is_blocked(room: Layout, booked: Bookings, turn: Int, cook: Cook, at: Size) -> Bool {
  any station in cook.reach[..] {
    is_ready(booked, turn, cook, at, station) and not suits_next_stage(room, cook, at, station)
  }
    and every next in cook.reach[..] {
      if suits_next_stage(room, cook, at, next) { bookings.is_full(booked.all, next, turn) }
    }
}

// The dish is that blocked one, with its own station and just the stations for its next stage.
spec fn describes(
  room: Layout,
  booked: Bookings,
  turn: Int,
  cook: Cook,
  at: Size,
  dish: Blocked,
) -> Bool {
  is_blocked(room, booked, turn, cook, at)
    and is_ready(booked, turn, cook, at, dish.station)
    and not suits_next_stage(room, cook, at, dish.station)
    and every next: Square {
      dish.next_stations.has(next) == suits_next_stage(room, cook, at, next)
    }
}

fn blocked_dish(room: Layout, booked: Bookings, turn: Size, cook: Cook, at: Size) -> Blocked? {
  claim (result is not none) == is_blocked(room, booked, turn, cook, at)
  claim if result is some(dish) { describes(room, booked, turn, cook, at, dish) }

  (task, next) = (try cook.tasks.get(at), try cook.tasks.get(at + 1))
  if task.action is not :unload or next.order != task.order { return none }

  // This has the dish's own station if the dish is ready, and is otherwise empty.
  ready_in = cook.reach.filter(
    each => booked.admits(each, turn, cook.number, task) and booked.is_free(each, turn)
  )

  // A dish is never left in a station that would do for its next stage.
  station = try ready_in.first_where(each => not room.is_station(each, next.stage.station))

  next_stations = cook.reach.filter(each => room.is_station(each, next.stage.station))
  if next_stations.any(each => booked.dish_in(each, turn) is none) { return none }
  Blocked { station, next_stations }
}

// They're listed by cook and then by order, which decides the one that comes out of a jam.
fn blocked_dishes(room: Layout, booked: Bookings, turn: Size, crew: [Cook]) -> List<Blocked> {
  claim every dish in result {
    any cook in crew {
      describes(room, booked, turn, cook, cook.done, dish)
        or describes(room, booked, turn, cook, cook.second, dish)
    }
  }

  claim every cook in crew {
    every at in [cook.done, cook.second] {
      if is_blocked(room, booked, turn, cook, at) {
        any dish in result { describes(room, booked, turn, cook, at, dish) }
      }
    }
  }

  crew.flat_map(
    cook => [cook.done, cook.second].filter_map(at => blocked_dish(room, booked, turn, cook, at))
  )
}

// The dishes that are left in, as this turn starts.
pub fn dishes(room: Layout, booked: Bookings, turn: Size, crew: [Cook]) -> List<Blocked> {
  jams.without_jams(blocked_dishes(room, booked, turn, crew))
}

// The stations whose dishes are left in, as this turn starts.
pub fn stations(room: Layout, booked: Bookings, turn: Size, crew: [Cook]) -> List<Square> {
  spec blocked = blocked_dishes(room, booked, turn, crew)
  spec staying = jams.without_jams(blocked)
  claim every station: Square {
    result.has(station) == any dish in staying { dish.station == station }
  }

  // No dish is kept waiting in a station that would do for its next stage.
  claim every station in result {
    any cook in crew {
      any at in [cook.done, cook.second] {
        is_ready(booked, turn, cook, at, station)
          and not room.is_station(station, cook.tasks[at + 1].stage.station)
      }
    }
  }

  dishes(room, booked, turn, crew).map(dish => dish.station)
}

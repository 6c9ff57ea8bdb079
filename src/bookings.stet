// When each station is in use, where cooks are at work, and when each oven's door is open.
import ./grid { Grid, Square }
import ./layout { CookNumber }

// How many turns an oven's door stays open after the work there ends.
const door_linger = 2

// One task's use of a station, from turn `start` up to but not including turn `end`. The cook
// stands on `square`, and `door` is the one that the station's door covers, if it has one.
pub data Booking {
  cook: CookNumber,
  square: Square,
  station: Square,
  door: Square?,
  start: Int,
  end: Int,
}

pub type Bookings {
  // Every booking so far. The program keeps only the grids, which give the same answers.
  pub readonly all: ProofOnly<List<Booking>> = proof_only([]),
  // For a station's square, the turn on which it's free again.
  free_on: Grid<Int>,
  // For a square that a door covers, the turn on which that's shut again.
  shut_on: Grid<Int>,
  // For a square that cooks have worked on, the task there that ends last.
  last_task: Grid<Booking?>,
}
  // No two tasks use one station in the same turn.
  claim every i in 0..@all.size {
    every j in 0..i {
      if @all[j].station == @all[i].station { @all[j].end <= @all[i].start }
    }
  }

  // In no turn does a cook work on a square that an open door covers.
  claim every task in @all {
    every baking in @all {
      if baking.door == task.square { task.end <= baking.start or baking.end + 2 <= task.start }
    }
  }

  claim every each in @all {
    @free_on.has(each.station) and each.end <= @free_on.at(each.station)
  }
  claim every square: Square {
    if @free_on.has(square) and @free_on.at(square) > 0 {
      any each in @all { each.station == square and each.end == @free_on.at(square) }
    }
  }

  claim every each in @all {
    if each.door is some(door) {
      @shut_on.has(door) and each.end + door_linger <= @shut_on.at(door)
    }
  }

  claim every square: Square {
    if @shut_on.has(square) and @shut_on.at(square) > 0 {
      any each in @all {
        each.door == square and each.end + door_linger == @shut_on.at(square)
      }
    }
  }

  claim every each in @all {
    @last_task.has(each.square)
      and @last_task.at(each.square) is some(last)
      and each.end <= last.end
  }

  claim every square: Square {
    if @last_task.has(square) and @last_task.at(square) is some(last) {
      last.square == square and @all.has(last)
    }
  }

pub Bookings is Equal {
  fn equals(self, other: Bookings) -> Bool {
    @free_on == other.free_on and @shut_on == other.shut_on and @last_task == other.last_task
  }
}

pub fn Bookings.new(width: Size, height: Size) -> Bookings {
  claim result.all.size == 0

  Bookings {
    free_on: grid.filled(width, height, 0),
    shut_on: grid.filled(width, height, 0),
    last_task: grid.filled<Booking?>(width, height, none),
  }
}

pub fn Bookings.is_free(self, station: Square, turn: Size) -> Bool {
  claim result == every each in @all {
    if each.station == station { each.end <= turn }
  }

  turn >= @free_on.at(station)
}

pub fn Bookings.has_open_door(self, square: Square, turn: Size) -> Bool {
  // A door is open during the work and for two turns after, whatever any other door does.
  claim result == any each in @all { each.door == square and turn < each.end + 2 }

  turn < @shut_on.at(square)
}

// The cook who works on this square in this turn, even if they've just finished and left.
pub fn Bookings.worker_on(self, square: Square, turn: Size) -> CookNumber? {
  claim (result is not none) == any each in @all { each.square == square and turn < each.end }
  claim if result is some(cook) {
    any each in @all {
      each.cook == cook and each.square == square and turn < each.end
    }
  }

  last = try @last_task.at(square)
  if turn < last.end { last.cook } else { none }
}

pub fn Bookings.add(edit self, booking: Booking) {
  proved require booking.start < booking.end
  proved require every each in @all {
    if each.station == booking.station { each.end <= booking.start }
  }

  proved require booking.door != booking.square
  proved require every each in @all {
    if each.door == booking.square { each.end + door_linger <= booking.start }
  }

  proved require every each in @all {
    if booking.door == each.square { each.end <= booking.start }
  }

  claim @all == old @all + [booking]

  @all = proof_only(@all + [booking])
  @free_on.set(booking.station, booking.end)
  if not (@last_task.at(booking.square) is some(last) and last.end > booking.end) {
    @last_task.set(booking.square, booking)
  }

  if booking.door is some(door) {
    // Two ovens may open onto the same square.
    @shut_on.set(door, max(@shut_on.at(door), booking.end + door_linger))
  }
}

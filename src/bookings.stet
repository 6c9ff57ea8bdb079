// When each station is in use or full, where cooks are at work, and when each oven's door is open.
import ./grid { Grid, Square }
import ./jobs { Action, Task }
import ./layout { CookNumber }

// How many turns an oven's door stays open after the work there ends.
const door_linger = 2

// One task's use of a station, from turn `start` up to but not including turn `end`. The cook
// stands on `square`, and `door` is the one that the station's door covers, if it has one.
pub data Booking {
  cook: CookNumber,
  order: Size,
  action: Action,
  square: Square,
  station: Square,
  door: Square?,
  start: Int,
  end: Int,
}

// What a full station holds. It's ready once it has no turns left.
pub data Dish { cook: CookNumber, order: Size, turns_left: Int }

spec fn latest(all: [Booking], station: Square) -> Booking? {
  last = all.last() else return none
  if last.station == station { last } else { latest(all[..all.size - 1], station) }
}

// The task that follows a loading at its station is that dish's unloading, by its own cook, after
// its whole cooking time. Nothing else is ever unloaded.
spec fn may_follow(previous: Booking?, next: Booking) -> Bool {
  if previous is some(loading) and loading.action is :load(cooking) {
    next.action is :unload
      and next.cook == loading.cook
      and next.order == loading.order
      and next.start - loading.end >= cooking
  } else {
    next.action is not :unload
  }
}

// A station is full from the turn after loading through the last turn of unloading.
pub spec fn is_full(all: [Booking], station: Square, turn: Int) -> Bool {
  latest(all, station) is some(last)
    and if turn < last.end { last.action is :unload } else { last.action is :load(_) }
}

// Unloading needs a station that's full with that very dish, and has cooked it. Any other task
// needs one that isn't full.
pub spec fn is_admitted(all: [Booking], station: Square, turn: Int, cook: Int, task: Task) -> Bool {
  if task.action is not :unload { return not is_full(all, station, turn) }

  is_full(all, station, turn)
    and latest(all, station) is some(last)
    and last.cook == cook
    and last.order == task.order
    and if last.action is :load(cooking) { last.end + cooking <= turn }
}

pub type Bookings {
  // Every booking so far. The program keeps only the grids, which give the same answers.
  pub readonly all: ProofOnly<List<Booking>> = proof_only([]),
  // For a station's square, the latest task there, which also says what the station holds.
  last_use: Grid<Booking?>,
  // For a square that a door covers, the turn on which that's shut again.
  shut_on: Grid<Int>,
  // For a square that cooks have worked on, the task there that ends last.
  last_task: Grid<Booking?>,
}
  // No two tasks use one station in the same turn.
  claim every i in 0..@all.size {
    every j in 0..i {
      if @all[j].station == @all[i].station { @all[j].end <= @all[i].start }
    }
  }

  // In no turn does a cook work on a square that an open door covers.
  claim every task in @all {
    every baking in @all {
      if baking.door == task.square { task.end <= baking.start or baking.end + 2 <= task.start }
    }
  }

  // A station holds one dish at most, and it comes out only by its own cook, fully cooked.
  claim every i in 0..@all.size { may_follow(latest(@all[..i], @all[i].station), @all[i]) }

  claim every each in @all {
    @last_use.has(each.station)
      and @last_use.at(each.station) is some(last)
      and each.end <= last.end
  }

  claim every square: Square {
    if @last_use.has(square) { @last_use.at(square) == latest(@all, square) }
  }

  claim every each in @all {
    if each.door is some(door) {
      @shut_on.has(door) and each.end + door_linger <= @shut_on.at(door)
    }
  }

  claim every square: Square {
    if @shut_on.has(square) and @shut_on.at(square) > 0 {
      any each in @all {
        each.door == square and each.end + door_linger == @shut_on.at(square)
      }
    }
  }

  claim every each in @all {
    @last_task.has(each.square)
      and @last_task.at(each.square) is some(last)
      and each.end <= last.end
  }

  claim every square: Square {
    if @last_task.has(square) and @last_task.at(square) is some(last) {
      last.square == square and @all.has(last)
    }
  }

pub Bookings is Equal {
  fn equals(self, other: Bookings) -> Bool {
    @last_use == other.last_use and @shut_on == other.shut_on and @last_task == other.last_task
  }
}

pub fn Bookings.new(width: Size, height: Size) -> Bookings {
  claim result.all.size == 0

  Bookings {
    last_use: grid.filled<Booking?>(width, height, none),
    shut_on: grid.filled(width, height, 0),
    last_task: grid.filled<Booking?>(width, height, none),
  }
}

pub fn Bookings.is_free(self, station: Square, turn: Size) -> Bool {
  claim result == every each in @all {
    if each.station == station { each.end <= turn }
  }

  last = @last_use.at(station) else return true
  turn >= last.end
}

pub fn Bookings.dish_in(self, station: Square, turn: Size) -> Dish? {
  claim (result is not none) == is_full(@all, station, turn)

  Booking { cook, order, action, end, .. } = try @last_use.at(station)
  match action {
    :load(cooking) if turn >= end => Dish { cook, order, turns_left: max(end + cooking - turn, 0) }
    :unload if turn < end => Dish { cook, order, turns_left: 0 }
    else => none
  }
}

// Whether what the station holds allows this task. Someone may still be at work there.
pub fn Bookings.admits(self, station: Square, turn: Size, cook: CookNumber, task: Task) -> Bool {
  claim result == is_admitted(@all, station, turn, cook, task)

  dish = @dish_in(station, turn)
  if task.action is :unload {
    dish == Dish { cook, order: task.order, turns_left: 0 }
  } else {
    dish is none
  }
}

pub fn Bookings.has_open_door(self, square: Square, turn: Size) -> Bool {
  // A door is open during the work and for two turns after, whatever any other door does.
  claim result == any each in @all { each.door == square and turn < each.end + 2 }

  turn < @shut_on.at(square)
}

// The cook who works on this square in this turn, even if they've just finished and left.
pub fn Bookings.worker_on(self, square: Square, turn: Size) -> CookNumber? {
  claim (result is not none) == any each in @all { each.square == square and turn < each.end }
  claim if result is some(cook) {
    any each in @all {
      each.cook == cook and each.square == square and turn < each.end
    }
  }

  last = try @last_task.at(square)
  if turn < last.end { last.cook } else { none }
}

pub fn Bookings.add(edit self, booking: Booking) {
  proved require booking.start < booking.end
  proved require every each in @all {
    if each.station == booking.station { each.end <= booking.start }
  }

  proved require may_follow(latest(@all, booking.station), booking)
  proved require booking.door != booking.square
  proved require every each in @all {
    if each.door == booking.square { each.end + door_linger <= booking.start }
  }

  proved require every each in @all {
    if booking.door == each.square { each.end <= booking.start }
  }

  claim @all == old @all + [booking]

  @all = proof_only(@all + [booking])
  @last_use.set(booking.station, booking)
  if not (@last_task.at(booking.square) is some(last) and last.end > booking.end) {
    @last_task.set(booking.square, booking)
  }

  if booking.door is some(door) {
    // Two ovens may open onto the same square.
    @shut_on.set(door, max(@shut_on.at(door), booking.end + door_linger))
  }
}

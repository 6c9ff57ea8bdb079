// The rules of the rush. The owner and the autopilot only propose moves, and `Rush.play` decides
// what comes of each, so the same rules bind every cook.
part rush_terms

import ./bookings { Booking, Bookings, Dish }
import ./choices
import ./cooks { Cook, Holdup, Tally }
import ./grid { Direction, Grid, Square }
import ./jobs { Jobs, Task }
import ./layout { CookNumber, Layout }
import ./left_in
import ./readiness

// `work` takes any free station that will do, and `work_at` only the one on that square.
pub type Move = step(Direction) | work | work_at(Square) | wait

// The steps that ended on a square, and the turns that were lost standing on it.
pub data Wear { steps: Int = 0, waits: Int = 0 }

pub type Rush {
  pub readonly room: Layout,
  // Those who have orders, lowest number first.
  pub readonly cooks: List<Cook>,
  // How many whole turns have been played.
  pub readonly turn: Size = 0,
  pub readonly wear: Grid<Wear>,
  pub readonly bookings: Bookings,
}
  // Everyone stands on the floor, and no two cooks share a square.
  claim every cook in @cooks { @room.is_floor(cook.square) }
  claim every i in 0..@cooks.size {
    every j in 0..i {
      if @cooks[i].is_present() and @cooks[j].is_present() { @cooks[i].square != @cooks[j].square }
    }
  }

  claim every cook in @cooks {
    if cook.is_working() { is_at_task_station(@room, cook) }
  }

  claim every cook in @cooks {
    if cook.is_working() {
      any booking in @bookings.all { is_booking_for(@room, cook, booking) }
    }
  }

  // Each cook has had every finished turn counted exactly once, and the current one at most once.
  claim every cook in @cooks {
    if cook.is_present() { @turn <= cook.tally.turns() <= @turn + 1 }
  }

  // Until every dish is served, it's always somebody's move.
  claim if any cook in @cooks { cook.is_present() } {
    any cook in @cooks { has_yet_to_move(cook, @turn) }
  }

  claim every i in 0..@cooks.size {
    every j in 0..i { @cooks[j].number < @cooks[i].number }
  }

pub fn Rush.new(room: Layout, work: Jobs) -> Rush {
  claim if succeeds {
    result.room == room and result.cooks.size == work.cooks().size
  }

  claim if succeeds {
    every at, cook in result.cooks {
      cook.number == work.cooks()[at]
        and cook.tasks[..] == work.tasks_for(cook.number)
        and cook.reach[..] == choices.stations_in_reach(room, cook.square)
        and cook.done == 0
        and cook.tally == Tally {}
    }
  }

  claim if succeeds { is_rush_of(result, room, work) and is_at_start(result) }
  claim if fails readiness.NotReady(reason) { readiness.problem(room, work) == reason }

  readiness.check(room, work)
  var crew = List<Cook>()
  for number in work.cooks() {
    invariant every cook in crew { has_just_come_in(room, cook) }

    start = room.start_of(number) else panic("a ready layout has every cook")
    crew.push(
      Cook.new(number, start, work.tasks_for(number), choices.stations_in_reach(room, start))
    )
  }

  (width, height) = (room.tiles.width, room.tiles.height)
  booked = Bookings.new(width, height)
  take_orders(edit crew, room, booked, 0, [])
  Rush { room, cooks: crew, wear: grid.filled(width, height, Wear {}), bookings: booked }
}

// The position in `cooks` of whoever moves next, or none once every dish is served.
pub fn Rush.mover(self) -> Size? {
  claim (result is none) == @is_over()
  claim if result is some(at) { at < @cooks.size and is_next(self, @cooks[at]) }

  first_to_move(@cooks, @turn)
}

// Idle cooks move after all the others.
fn first_to_move(crew: [Cook], turn: Int) -> Size? {
  crew.find_where(cook => cook.has_task() and cook.tally.turns() == turn)
    else crew.find_where(cook => cook.is_present() and cook.tally.turns() == turn)
}

pub fn Rush.is_over(self) -> Bool { @cooks.all(cook => not cook.is_present()) }

// The cook for a map to follow: the lowest number who's still here, or the first once all have
// left.
pub fn Rush.lead(self) -> read Cook { @cooks.first_where(cook => cook.is_present()) else @cooks[0] }

pub fn Rush.total(self) -> Tally {
  Tally {
    steps: @cooks.sum(cook => cook.tally.steps),
    waits: @cooks.sum(cook => cook.tally.waits),
    work: @cooks.sum(cook => cook.tally.work),
    idle: @cooks.sum(cook => cook.tally.idle),
  }
}

pub fn Rush.has_open_door(self, square: Square) -> Bool { @bookings.has_open_door(square, @turn) }

// The cook who works, in this turn, on the square that this station's door would cover.
fn Rush.worker_at_door(self, station: Square) -> CookNumber? {
  @bookings.worker_on(try @room.door_of(station), @turn)
}

pub fn Rush.is_free(self, station: Square) -> Bool {
  claim result == not is_in_use(self, station)

  @bookings.is_free(station, @turn) and @worker_at_door(station) is none
}

pub fn Rush.dish_in(self, station: Square) -> Dish? { @bookings.dish_in(station, @turn) }

// The stations whose dishes are left in. This is the answer for a turn only as that turn starts.
pub fn Rush.left_in_stations(self) -> List<Square> {
  left_in.stations(@room, @bookings, @turn, @cooks)
}

// If this order's dish is left in as this turn starts, the name of the station that it waits for.
pub fn Rush.awaited_station(self, order: Size) -> Text? {
  dishes = left_in.dishes(@room, @bookings, @turn, @cooks)
  dish = try dishes.first_where(each => @dish_in(each.station)?.order == order)
  :station(awaited) = @room.tiles.at(dish.next_stations[0]) else panic("a dish waits for a station")
  awaited.name
}

fn Rush.admits(self, station: Square, cook: Cook) -> Bool {
  @bookings.admits(station, @turn, cook.number, cook.task())
}

// The stations for the cook to head for: the one with the dish that they're to unload, or else any
// of the right name that isn't full.
pub fn Rush.stations_for(self, cook: Cook) -> List<Square> {
  require cook.has_task()
  claim every station: Square {
    result.has(station)
      == (@room.is_station(station, cook.task().stage.station)
        and bookings.is_admitted(@bookings.all, station, @turn, cook.number, cook.task()))
  }

  @room.stations_named(cook.task().stage.station).filter(station => @admits(station, cook))
}

// The squares on which the cook could begin their task if nobody were at work and every door were
// shut.
pub fn Rush.all_goals(self, cook: Cook) -> List<Square> {
  claim every square: Square {
    result.has(square)
      == (@room.is_floor(square) and any station: Square { is_goal(self, station, cook, square) })
  }

  @room.work_squares(@stations_for(cook))
}

// Whether this is the right place for the cook's task, even if it's full or in use.
pub fn Rush.is_task_station(self, station: Square, cook: Cook) -> Bool {
  cook.has_task()
    and @room.is_station(station, cook.task().stage.station)
    and (cook.task().action is not :unload or @admits(station, cook))
}

// Whether the cook is in the right place for their task, but every station for it there is full.
pub fn Rush.is_at_full_station(self, cook: Cook) -> Bool {
  require cook.has_task()

  beside = cook.reach.filter(station => {
    cook.square.is_beside(@room.front_of(station)) and @is_task_station(station, cook)
  })

  not beside.is_empty() and beside.all(station => not @admits(station, cook))
}

// The position in `cooks` of whoever stands there.
pub fn Rush.occupant(self, square: Square) -> Size? {
  @cooks.find_where(cook => cook.is_present() and cook.square == square)
}

// What a move comes to. A squeeze names the cook who's passed, and work names the station.
pub type Outcome =
  | step(Square)
  | squeeze(Size)
  | start_work(Square)
  | keep_working
  | wait(Holdup)
  | idle

// Squeezing past takes a turn of waiting first. It uses the other cook's move for this turn, and
// mustn't push them onto an open door.
fn Rush.can_squeeze(self, cook: Cook, other: Cook) -> Bool {
  other.yields_to(cook)
    and cook.holdup is not none
    and other.tally.turns() == @turn
    and not @has_open_door(cook.square)
}

fn Rush.step_outcome(self, cook: Cook, direction: Direction) -> Outcome {
  target = cook.square.toward(direction)
  if not @room.is_floor(target) { return :wait(:counter) }
  if @has_open_door(target) { return :wait(:open_door) }
  other = @occupant(target) else return :step(target)
  if @can_squeeze(cook, @cooks[other]) {
    :squeeze(other)
  } else {
    :wait(:cook(@cooks[other].number))
  }
}

fn Rush.work_outcome(self, cook: Cook, chosen: Square?) -> Outcome {
  require cook.has_task()
  claim if result is :start_work(station) {
    (chosen is none or chosen == station) and can_begin_at(self, cook, station)
  } else {
    result is :wait(_) and every station: Square {
      if chosen is none or chosen == station { not can_begin_at(self, cook, station) }
    }
  }

  // A wait is blamed on a door or a cook only if that's really in the way.
  claim if result is :wait(reason) { is_fair_to_blame(self, cook, reason) }

  var holdup = Holdup.wrong_station
  stations = @room.stations_named(cook.task().stage.station)
  for at, station in stations {
    invariant every each in stations[..at] {
      if chosen is none or chosen == each { not can_begin_at(self, cook, each) }
    }

    if chosen is not none and chosen != station { continue }
    if not cook.square.is_beside(@room.front_of(station)) { continue }
    if not @is_task_station(station, cook) { continue }
    if @has_open_door(cook.square) { return :wait(:open_door) }
    if @is_free(station) and @admits(station, cook) { return :start_work(station) }
    if holdup is not :cook(_) {
      holdup = if @worker_at_door(station) is some(other) { :cook(other) } else { :in_use_or_full }
    }
  }

  :wait(holdup)
}

// A cook who has begun a task stays until it's finished, whatever the move. An idle cook may walk,
// and never waits.
pub fn Rush.outcome(self, cook: Cook, move: Move) -> Outcome {
  claim (result is :keep_working) == (cook.worked > 0)
  claim if result is :idle { cook.choice is :neither }
  claim if result is :wait(_) { cook.choice is not :neither }
  claim if result is :start_work(station) { can_begin_at(self, cook, station) }
  claim if result is :squeeze(other) { other < @cooks.size and can_pass(self, cook, @cooks[other]) }

  if cook.is_working() { return :keep_working }
  if cook.is_idle() {
    :step(direction) = move else return :idle
    stepped = @step_outcome(cook, direction)
    return if stepped is :wait(_) { :idle } else { stepped }
  }

  match move {
    :step(direction) => @step_outcome(cook, direction)
    :work => @work_outcome(cook, none)
    :work_at(station) => @work_outcome(cook, station)
    :wait => :wait(:by_choice)
  }
}

// Plays the next cook's move. One that isn't possible costs them a wait, or an idle turn.
pub fn Rush.play(edit self, move: Move) {
  // Beyond that move, all that happens is that the cooks take their orders if a turn has started.
  spec moved = after_move(old self, move)
  spec left_in_stations = left_in.stations(moved.room, moved.bookings, moved.turn, moved.cooks)
  claim @room == moved.room and @turn == moved.turn and @cooks.size == moved.cooks.size
  claim identical(@bookings, moved.bookings)
  claim every at, cook in @cooks {
    if @turn > old @turn {
      has_taken_order(@room, @bookings, @turn, left_in_stations, moved.cooks[at], cook)
    } else {
      identical(cook, moved.cooks[at])
    }
  }

  claim @room == old @room and have_same_jobs(self, old self)
  claim if @turn == old @turn {
    not @is_over()
  } else {
    @turn == old @turn + 1 and is_between_turns(self)
  }

  turn = @turn
  @make_move(move)
  if @turn > turn {
    take_orders(edit @cooks, @room, @bookings, @turn, @left_in_stations())
  }
}

spec fn after_move(state: Rush, move: Move) -> Rush {
  var moved = state
  moved.make_move(move)
  moved
}

fn Rush.make_move(edit self, move: Move) {
  claim @room == old @room and @cooks.size == old @cooks.size
  claim every at, cook in @cooks { keeps_to_recipe(@room, (old @cooks)[at], cook) }
  claim every at, cook in @cooks { moves_legally(old self, (old @cooks)[at], cook) }
  claim every at, cook in @cooks { is_counted_exactly((old @cooks)[at], cook) }

  // A legal move never becomes a wait.
  claim (old self).mover() is some(at)
    and follows_move(old self, move, (old @cooks)[at], @cooks[at])
    and takes_one_turn((old @cooks)[at], @cooks[at])

  // Anyone else is left alone, unless they yield to the mover and the two trade places.
  claim (old self).mover() is some(first) and every at, other in old @cooks {
    if at != first and not identical(@cooks[at], other) {
      can_pass(old self, (old @cooks)[first], other)
        and @cooks[first].square == other.square
        and @cooks[at].square == (old @cooks)[first].square
        and takes_one_turn(other, @cooks[at])
    }
  }

  claim @turn
    == old @turn + if any cook in @cooks { has_yet_to_move(cook, old @turn) } { 0 } else { 1 }

  // Nobody becomes idle or stops being so, and only finishing a task ends a choice of order.
  claim every at, cook in @cooks {
    before = (old @cooks)[at]
    if has_advanced(before, cook) and cook.worked == 0 {
      cook.choice is not :neither
    } else {
      cook.choice == before.choice
    }
  }

  // All work is done under a booking, and a booking is made only for a task that's begun, at a
  // station that the move asked for.
  claim every at, cook in old @cooks {
    if has_advanced(cook, @cooks[at]) {
      any booking in @bookings.all { is_booking_for(@room, cook, booking) }
    }
  }

  claim if @bookings.all != old @bookings.all {
    @bookings.all.last() is some(booking)
      and @bookings.all == old @bookings.all + [booking]
      and asks_for(move, booking.station)
      and any at, cook in old @cooks {
        cook.worked == 0 and has_advanced(cook, @cooks[at]) and is_booking_for(@room, cook, booking)
      }
  }

  mover = @mover() else panic("nobody moves once the rush is over")
  match @outcome(@cooks[mover], move) {
    :step(target) => walk(edit @cooks[mover], target, edit @wear)
    :squeeze(other) => {
      (here, there) = (@cooks[mover].square, @cooks[other].square)
      walk(edit @cooks[mover], there, edit @wear)
      walk(edit @cooks[other], here, edit @wear)
    }
    :start_work(station) => {
      (cook, square) = (@cooks[mover].number, @cooks[mover].square)
      door = @room.door_of(station)
      Task { order, stage, action, .. } = @cooks[mover].task()
      end = @turn + stage.turns
      @bookings.add(Booking { cook, order, action, square, station, door, start: @turn, end })
      @cooks[mover].work()
    }
    :keep_working => @cooks[mover].work()
    :wait(holdup) => stand(edit @cooks[mover], holdup, edit @wear)
    :idle => @cooks[mover].idle()
  }

  if first_to_move(@cooks, @turn) is none { @turn += 1 }
}

fn take_orders(
  edit crew: List<Cook>,
  room: Layout,
  booked: Bookings,
  turn: Size,
  left_in_stations: [Square],
) {
  claim crew.size == old crew.size
  claim every at, cook in crew {
    has_taken_order(room, booked, turn, left_in_stations, (old crew)[at], cook)
  }

  for edit cook in crew {
    if cook.is_present() and not cook.is_working() {
      cook.turn_to(choices.next_order(room, booked, turn, left_in_stations, cook))
    }
  }
}

fn walk(edit cook: Cook, target: Square, edit wear: Grid<Wear>) {
  cook.step_to(target)
  worn = wear.at(target)
  wear.set(target, Wear { ..worn, steps: worn.steps + 1 })
}

fn stand(edit cook: Cook, holdup: Holdup, edit wear: Grid<Wear>) {
  cook.wait(holdup)
  worn = wear.at(cook.square)
  wear.set(cook.square, Wear { ..worn, waits: worn.waits + 1 })
}

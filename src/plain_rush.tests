// The rush once more, slowly, from the words of README.md and NOTES.md, and tests that the program
// agrees with it. It reads a sketch's symbols itself, and must call none of the program's rules.
import random
import ./autopilot
import ./comparisons { Comparison }
import ./cooks { Cook, Tally }
import ./grid { Direction, Square }
import ./jobs { Jobs, Order, Recipe, Stage }
import ./rush { Move, Rush, Wear }
import ./sample { sketch }
import ./walks { Walk }

const compass: List<Direction> = [:north, :east, :south, :west]

fn neighbor(square: Square, direction: Direction) -> Square {
  match direction {
    :north => Square { ..square, y: square.y - 1 }
    :east => Square { ..square, x: square.x + 1 }
    :south => Square { ..square, y: square.y + 1 }
    :west => Square { ..square, x: square.x - 1 }
  }
}

data PlainDish {
  order: Int,
  loaded_on: Int,
  turns_to_cook: Int,
  is_unloaded: Bool = false,
  is_left_in: Bool = false,
}

data PlainStation {
  name: Text,
  square: Square,
  front: Square,
  is_oven: Bool,
  last_used: Int? = none,
  // It stays here until the end of the turn in which it's unloaded.
  dish: PlainDish? = none,
}

fn PlainStation.is_full(self, turn: Int) -> Bool { @dish is some(dish) and dish.loaded_on < turn }

fn PlainStation.was_used_since(self, turn: Int) -> Bool {
  @last_used is some(last) and last >= turn
}

fn PlainStation.is_worked_from(self, square: Square) -> Bool {
  compass.any(direction => neighbor(@front, direction) == square)
}

data PlainOrder { position: Int, stages_left: List<Stage> }

data PlainCook {
  number: Int,
  square: Square,
  unserved: List<PlainOrder>,
  // Which of those they've taken for this turn, or none if they're idle.
  taken: Int? = none,
  // The position of the station at which they're in the middle of a task.
  station: Size? = none,
  worked: Int = 0,
  tally: Tally = Tally {},
  has_just_waited: Bool = false,
  has_moved: Bool = false,
  last_worked: Int? = none,
}

fn PlainCook.place_in_turn(self) -> (Bool, Int) { (@taken is none, @number) }

fn PlainCook.order(self) -> PlainOrder { @unserved[@taken else panic("they aren't idle")] }

data PlainRush {
  floor: List<Square> = [],
  stations: List<PlainStation> = [],
  cooks: List<PlainCook> = [],
  turn: Int = 0,
  stepped_on: List<Square> = [],
  waited_on: List<Square> = [],
}

fn plain_station(symbol: u8, square: Square) -> PlainStation? {
  if "^>v<".find(symbol) is some(side) {
    return PlainStation {
      name: "Oven",
      square,
      front: neighbor(square, compass[side]),
      is_oven: true,
    }
  }

  PlainStation {
    name: ["Fridge", "Prep"][try "FP".find(symbol)],
    square,
    front: square,
    is_oven: false,
  }
}

// It's none if this kitchen can't cook the orders.
fn plain_start(rows: [Str], work: Jobs) -> PlainRush? {
  var plain = PlainRush {}, starts = Map<Int, Square>()
  for y, row in rows {
    for x, symbol in row.bytes {
      square = Square { x, y }
      if symbol == '.' or symbol.is_digit() { plain.floor.push(square) }
      if symbol.is_digit() { starts[Int(symbol - '0')] = square }
      if plain_station(symbol, square) is some(station) { plain.stations.push(station) }
    }
  }

  for number in 1..=9 {
    var unserved = List<PlainOrder>()
    for position, order in work.orders {
      for recipe in work.recipes {
        if order.cook == number and recipe.name == order.dish {
          unserved.push(PlainOrder { position, stages_left: recipe.stages })
        }
      }
    }

    if unserved.is_empty() { continue }

    square = try starts.get(number)
    for stage in unserved.flat_map(order => order.stages_left) {
      _ = try route_length(plain.floor, plain.named(stage.station), square)
    }

    plain.cooks.push(PlainCook { number, square, unserved })
  }

  if plain.stations.any(each => each.is_oven and not plain.floor.has(each.front)) { return none }
  plain.start_turn()
  plain
}

// A route may not end on a square that's `covered`.
fn route_length(
  open: [Square],
  stations: [PlainStation],
  from: Square,
  covered: [Square] = [],
) -> Int? {
  var reached = open.filter(square => square == from)
  for length in 0..open.size {
    ends = reached.filter(square => not covered.has(square))
    if stations.any(station => ends.any(square => station.is_worked_from(square))) { return length }

    reached = open.filter(square => compass.any(way => reached.has(neighbor(square, way))))
  }

  none
}

fn PlainRush.named(self, name: Str) -> List<PlainStation> {
  @stations.filter(station => station.name == name)
}

// The stations at which this order could go on, once nobody is in the way.
fn PlainRush.wanted_by(self, order: PlainOrder) -> List<PlainStation> {
  if @stations.first_where(station => station.dish?.order == order.position) is some(station) {
    is_to_come_out = station.dish is some(dish) and dish.turns_to_cook == 0 and not dish.is_left_in
    return if is_to_come_out { [station] } else { [] }
  }

  @named(order.stages_left[0].station).filter(station => not station.is_full(@turn))
}

// For each order whose ready dish has nowhere to go, the orders that fill its next stations.
// They're listed by cook, and then from the top of the stack.
fn PlainRush.waits(self) -> Map<Int, List<Int>> {
  var waits = Map<Int, List<Int>>()
  for cook in @cooks {
    for order in cook.unserved {
      at = @stations.find_where(station => station.dish?.order == order.position) else continue
      if @stations[at].dish?.turns_to_cook != 0 or cook.station == at { continue }

      next = order.stages_left.get(1) else continue
      if next.station == @stations[at].name { continue }

      places = @named(next.station)
        .filter(station => route_length(@floor, [station], cook.square) is not none)
      if places.all(station => station.is_full(@turn)) {
        waits[order.position] = places.filter_map(station => station.dish?.order)
      }
    }
  }

  waits
}

// The orders that this one waits for, those that they wait for, and so on.
fn waited_for(waits: Map<Int, List<Int>>, order: Int) -> Set<Int> {
  var found = Set.of(waits.get(order) else [])
  for _ in 0..waits.size {
    for each in found.keys() { found.extend(waits.get(each) else []) }
  }

  found
}

// All that this order waits for are waiting for it in turn, and it's the first of them.
fn ends_jam(waits: Map<Int, List<Int>>, order: Int) -> Bool {
  others = waited_for(waits, order)
  others.all(other => waited_for(waits, other).has(order))
    and waits.keys().first_where(each => others.has(each)) == order
}

fn PlainRush.start_turn(edit self) {
  waits = @waits()
  for edit station in @stations {
    edit dish = station.dish else continue
    dish.is_left_in = waits.has(dish.order) and not ends_jam(waits, dish.order)
  }

  for at, cook in copy @cooks {
    wanted = cook.unserved.first_items(2).map(order => @wanted_by(order))
    to_unload = wanted.find_where(stations => stations.any(station => station.dish is not none))
    to_go_on =
      wanted.find_where(stations => route_length(@floor, stations, cook.square) is not none)
    if cook.station is none { @cooks[at].taken = to_unload else to_go_on }
    @cooks[at].has_moved = false
  }
}

fn PlainRush.end_turn(edit self) {
  for edit station in @stations {
    edit dish = station.dish else continue
    if dish.loaded_on < @turn and dish.turns_to_cook > 0 { dish.turns_to_cook -= 1 }
    if dish.is_unloaded { station.dish = none }
  }

  @turn += 1
}

fn PlainRush.has_open_door(self, square: Square) -> Bool {
  @stations.any(each => each.is_oven and each.front == square and each.was_used_since(@turn - 2))
}

// Someone has worked there in this turn, or is in the middle of a task and so is going to.
fn PlainRush.is_worked_on(self, square: Square) -> Bool {
  @cooks.any(
    cook => cook.square == square and (cook.last_worked == @turn or cook.station is not none)
  )
}

// The positions of the stations that this cook needs next, and that aren't in use.
fn PlainRush.free_stations(self, cook: PlainCook) -> List<Size> {
  wanted = @wanted_by(cook.order())
  var free = List<Size>()
  for at, station in @stations {
    if station.is_oven and @is_worked_on(station.front) { continue }
    is_taken = station.was_used_since(@turn) or @cooks.any(other => other.station == at)
    if wanted.has(station) and not is_taken { free.push(at) }
  }

  free
}

fn PlainRush.occupant(self, square: Square) -> Size? {
  @cooks.find_where(cook => cook.square == square and not cook.unserved.is_empty())
}

fn PlainRush.is_open_to(self, cook: PlainCook, square: Square) -> Bool {
  if square == cook.square { return true }
  if not @floor.has(square) or @has_open_door(square) { return false }
  other = @occupant(square) else return true
  @cooks[other].place_in_turn() > cook.place_in_turn() and @cooks[other].station is none
}

fn PlainRush.colleagues_move(self, cook: PlainCook) -> Move {
  if cook.taken is none { return :wait }

  var open = @floor.filter(square => @is_open_to(cook, square))
  var stations = @free_stations(cook).map(at => @stations[at])
  var covered = @floor.filter(square => @has_open_door(square))
  if route_length(open, stations, cook.square, covered) is none {
    stations = @wanted_by(cook.order())
    covered = []
  }

  if route_length(open, stations, cook.square) is none { open = @floor }

  length =
    route_length(open, stations, cook.square, covered) else panic("every station can be reached")
  if length == 0 { return :work }
  ways = compass.filter(
    way => route_length(open, stations, neighbor(cook.square, way), covered) == length - 1
  )
  :step(ways.first_where(way => @is_clear(neighbor(cook.square, way))) else ways[0])
}

fn PlainRush.is_clear(self, square: Square) -> Bool {
  @occupant(square) is none and not @has_open_door(square)
}

fn PlainRush.put(edit self, at: Size, square: Square) {
  @cooks[at] = PlainCook { ..@cooks[at], square, has_just_waited: false, has_moved: true }
  @cooks[at].tally.steps += 1
  @stepped_on.push(square)
}

fn PlainRush.try_step(edit self, at: Size, direction: Direction) -> Bool {
  cook = copy @cooks[at]
  target = neighbor(cook.square, direction)
  if not @is_open_to(cook, target) { return false }
  if @occupant(target) is some(other) {
    if not cook.has_just_waited or @cooks[other].has_moved or @has_open_door(cook.square) {
      return false
    }

    @put(other, cook.square)
  }

  @put(at, target)
  true
}

fn PlainRush.try_work(edit self, at: Size, chosen: Square? = none) -> Bool {
  taken = @cooks[at].taken else return false
  if @cooks[at].station is none and @has_open_door(@cooks[at].square) { return false }

  nearby = @free_stations(@cooks[at])
    .filter(each => @stations[each].is_worked_from(@cooks[at].square))
    .filter(each => chosen is none or chosen == @stations[each].square)
  edit cook = @cooks[at]
  station = cook.station else nearby.first() else return false
  @stations[station].last_used = @turn
  cook.station = station
  cook.last_worked = @turn
  cook.worked += 1
  cook.tally.work += 1
  if cook.worked == cook.order().stages_left[0].turns {
    finish_task(edit cook.unserved[taken], edit @stations[station], @turn)
    cook.unserved.retain(order => not order.stages_left.is_empty())
    cook.worked = 0
    cook.station = none
  }

  true
}

fn finish_task(edit order: PlainOrder, edit station: PlainStation, turn: Int) {
  if edit station.dish is some(dish) {
    expect dish.order == order.position and dish.turns_to_cook == 0 and not dish.is_left_in
    dish.is_unloaded = true
  } else if order.stages_left[0].cooking is some(turns_to_cook) {
    station.dish = PlainDish { order: order.position, loaded_on: turn, turns_to_cook }
    return
  }

  _ = order.stages_left.remove(0)
}

// With no move from the owner, cook 1 is walked like a colleague.
fn PlainRush.play_turn(edit self, owners_move: Move?) {
  for at in List.filled_by(@cooks.size, at => at).sorted_by(at => @cooks[at].place_in_turn()) {
    cook = copy @cooks[at]
    if cook.has_moved or cook.unserved.is_empty() { continue }

    var move = Move.work
    if cook.station is none {
      move = if cook.number == 1 and owners_move is some(hers) {
        hers
      } else {
        @colleagues_move(cook)
      }
    }

    is_made = match move {
      :step(direction) => @try_step(at, direction)
      :work => @try_work(at)
      :work_at(station) => @try_work(at, station)
      :wait => false
    }

    @cooks[at].has_just_waited = not is_made and cook.taken is not none
    if not is_made and cook.taken is none {
      @cooks[at].tally.idle += 1
    } else if not is_made {
      @cooks[at].tally.waits += 1
      @waited_on.push(cook.square)
    }
  }

  @end_turn()
  @start_turn()
}

fn PlainRush.is_over(self) -> Bool { @cooks.all(cook => cook.unserved.is_empty()) }

fn expect_same_orders(cook: Cook, plain: PlainCook) {
  var stages_left = List<Stage>()
  for at, task in cook.tasks {
    is_left = at >= cook.second or (at >= cook.done and task.order == cook.tasks[cook.done].order)
    if is_left and task.action is not :load(_) { stages_left.push(task.stage) }
  }

  expect stages_left == plain.unserved.flat_map(order => order.stages_left)
  expect cook.has_task() == (plain.taken is not none)
  if cook.has_task() { expect cook.task().order == plain.order().position }
}

fn expect_same(state: Rush, plain: PlainRush) {
  expect state.turn == plain.turn and state.is_over() == plain.is_over()
  expect state.cooks.map(cook => (Int(cook.number), cook.square, cook.tally))
    == plain.cooks.map(cook => (cook.number, cook.square, cook.tally))
  for at, cook in state.cooks { expect_same_orders(cook, plain.cooks[at]) }

  for station in plain.stations {
    expect state.dish_in(station.square).map(dish => (Int(dish.order), dish.turns_left))
      == station.dish.map(dish => (dish.order, dish.turns_to_cook))
    expect state.left_in_stations().has(station.square) == (station.dish?.is_left_in == true)
  }

  expect state.total() == Tally {
    steps: plain.stepped_on.size,
    waits: plain.waited_on.size,
    work: plain.cooks.sum(cook => cook.tally.work),
    idle: plain.cooks.sum(cook => cook.tally.idle),
  }

  for square in state.wear.squares() {
    expect state.has_open_door(square) == plain.has_open_door(square)
    expect state.wear.at(square) == Wear {
      steps: plain.stepped_on.count(each => each == square),
      waits: plain.waited_on.count(each => each == square),
    }
  }
}

// Some of the six cooks get several orders, and some get none, who may include the owner. In a
// third of the draws, no dish cooks alone.
fn random_jobs(edit rng: random.Rng) -> Jobs {
  cooking_share = rng.below(3)
  recipes = List.filled_by(3, at => {
    stages = List.filled_by(1 + rng.below(3), _ => {
      Stage {
        station: ["Fridge", "Prep", "Oven", "Oven"][rng.below(4)],
        turns: 1 + rng.below(6),
        cooking: if rng.below(3) < cooking_share { 1 + rng.below(12) } else { none },
      }
    })

    Recipe { name: "Dish {at}", stages }
  })

  orders = List.filled_by(1 + rng.below(9), _ => {
    Order { dish: "Dish {rng.below(3)}", cook: 1 + rng.below(6) }
  })

  Jobs { recipes, orders }
}

// Shuffles a kitchen until it can cook the orders, and checks that the program refuses just those
// that can't. Its rows are the lines of the text.
fn random_kitchen(edit rng: random.Rng, work: Jobs) -> Text {
  width = [2, 3, 4, 6, 8, 12][rng.below(6)]
  counters = "#".repeat(rng.below(8))
  loop {
    ovens = List.filled_by(3, _ => "^>v<"[rng.below(4)]).utf8_lossy()
    var symbols = copy "123456FPP{ovens}{counters}".pad_end(24, '.').bytes
    rng.shuffle(edit symbols)
    text = symbols.chunks(width).map(row => row.utf8_lossy()).join("\n")
    if plain_start(text.lines(), work) is not none { return text }
    expect Rush.new(sketch(text.lines()), work) fails _
  }
}

const moves: List<Move> = [:step(:north), :step(:east), :step(:south), :step(:west), :work, :wait]

test "a walk goes by the written rules, and ends however the owner began it" (seed: u32) {
  var rng = random.new(seed)
  work = random_jobs(edit rng)
  kitchen = random_kitchen(edit rng, work)
  var walk = Walk.new(sketch(kitchen.lines()), work)
  var plain = plain_start(kitchen.lines(), work) else panic("it can cook the orders")
  while not plain.is_over() {
    choices = moves + [Move.work_at(neighbor(plain.cooks[0].square, compass[rng.below(4)]))]
    whim = if plain.turn < 30 { choices.get(rng.below(10)) } else { none }
    walk.play(whim else walk.suggestion())
    plain.play_turn(whim)
    expect_same(walk.state, plain)
    expect plain.turn < 1000
  }
}

test "a comparison ends with the counts that the written rules give each layout" (seed: u32) {
  var rng = random.new(seed)
  work = random_jobs(edit rng)
  kitchens = List.filled_by(2, _ => random_kitchen(edit rng, work))
  var comparison = Comparison.new(sketch(kitchens[0].lines()), sketch(kitchens[1].lines()), work)
  comparison.advance(1000)
  expect comparison.is_over()
  for side, state in [comparison.before, comparison.after] {
    var plain = plain_start(kitchens[side].lines(), work) else panic("it can cook the orders")
    for _ in 0..state.turn { plain.play_turn(none) }
    expect_same(state, plain)
  }
}

test "whatever moves the cooks make, none of them works in a turn when a door covers them" (
  seed: u32,
) {
  var rng = random.new(seed)
  work = random_jobs(edit rng)
  var state = Rush.new(sketch(random_kitchen(edit rng, work).lines()), work)
  while not state.is_over() {
    before = copy state
    while state.turn == before.turn and state.mover() is some(at) {
      whim = if state.turn < 60 { moves.get(rng.below(12)) } else { none }
      state.play(whim else autopilot.choose(state, state.cooks[at]))
    }

    // A door that opened during the turn is still open after it.
    for at, cook in state.cooks {
      if cook.tally.work > before.cooks[at].tally.work {
        expect not before.has_open_door(cook.square) and not state.has_open_door(cook.square)
      }
    }

    expect state.turn < 1000
  }
}

// Every cook has two orders, and every stage cooks alone, so that most of these rushes meet a jam.
fn jamming_jobs(edit rng: random.Rng) -> Jobs {
  var work = Jobs {}
  for at in 0..12 {
    stages = List.filled_by(2, _ => {
      Stage { station: ["Fridge", "Prep", "Oven"][rng.below(3)], cooking: 1 + rng.below(6) }
    })

    work.recipes.push(Recipe { name: "Dish {at}", stages })
    work.orders.push(Order { dish: "Dish {at}", cook: 1 + at % 6 })
  }

  work
}

test "dishes that need each other's stations go by the written rules, and are all served" (
  seed: u32,
) {
  var rng = random.new(seed)
  work = jamming_jobs(edit rng)
  kitchen = random_kitchen(edit rng, work)
  var state = Rush.new(sketch(kitchen.lines()), work)
  var plain = plain_start(kitchen.lines(), work) else panic("it can cook the orders")
  while not plain.is_over() {
    autopilot.finish_turn(edit state)
    plain.play_turn(none)
    expect_same(state, plain)
    expect plain.turn < 1000
  }
}

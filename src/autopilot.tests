import random
import ./cooks { Tally }
import ./grid { Square }
import ./helpers { one_each }
import ./rush_helpers { finished_rush }
import ./sample { sketch }

fn finished(rows: [Str], dishes: [Str]) -> Rush { finished_rush(rows, one_each(dishes)) }

test "a cook who's alone walks the shortest way, and never waits" {
  state = finished(["1.#F", "X.#.", "#..."], ["Fridge*2, Pass"])
  expect state.cooks[0].tally == Tally { steps: 10, work: 3 } and state.turn == 13
}

test "an open oven door sends a colleague the long way round" {
  rows = ["###v###", "#.1.2.#", "F.###.#", "#.....#"]
  state = finished(rows, ["Oven*20", "Fridge"])
  expect state.cooks[1].tally == Tally { steps: 8, work: 1 } and state.turn == 20
}

test "a colleague goes round an open door even while their station is in use" {
  state =
    finished(["####v####", "#.2..1..#", "#.#####G3", "#.......#"], ["Oven*30", "Grill", "Grill*12"])
  expect state.cooks[1].tally == Tally { steps: 9, waits: 3, work: 1 } and state.turn == 30
}

test "when two meet in an aisle, the higher number goes round" {
  state = finished(["F1...2X", "#.###.#", "#.....#"], ["Pass", "Fridge"])
  expect state.cooks[0].tally == Tally { steps: 4, work: 1 }
  expect state.cooks[1].tally == Tally { steps: 8, work: 1 }
}

test "two cooks who meet with no way round squeeze past each other" {
  state = finished(["F1..2X"], ["Pass", "Fridge"])
  expect state.cooks.all(cook => cook.tally == Tally { steps: 3, waits: 1, work: 1 })
}

test "a cook queues for a station that's in use, unless it has a twin" {
  dishes = ["Grill*5", "Grill"]
  (alone, with_twin) = (finished(["G1.2...#"], dishes), finished(["G1.2...G"], dishes))
  expect alone.cooks[1].tally == Tally { steps: 2, waits: 3, work: 1 } and alone.turn == 6
  expect with_twin.cooks[1].tally == Tally { steps: 3, work: 1 } and with_twin.turn == 5
}

test "a dead end that's packed with cooks clears" {
  dish = "Fridge, Pass, Fridge"
  state = finished(["F4213X"], [dish, dish, dish, dish])
  expect state.cooks.all(cook => cook.tally.work == 3) and state.turn <= 200
}

fn tallies(state: Rush) -> List<Tally> { state.cooks.map(cook => cook.tally) }

test "a colleague doesn't begin a task under an open door" {
  state = finished(["#v##", "12..", "#P##"], ["Oven*5", "Prep*5"])
  expect tallies(state) == [Tally { work: 5 }, Tally { waits: 7, work: 5 }] and state.turn == 12
}

test "an oven stays shut while a cook works on its door's square, their last turn included" {
  turns = each(5, 1)
  state = finished(["#v##", "21..", "#P##"], ["Prep*{turns}", "Oven*5"])
  expect tallies(state) == [Tally { work: turns }, Tally { waits: turns, work: 5 }]
  expect state.turn == turns + 5
}

test "a colleague who's under a door goes to another side of their station" {
  state = finished(["#v##", "12..", "#P.#"], ["Oven*5", "Prep*5"])
  expect state.cooks[1].tally == Tally { steps: 2, work: 5 } and state.turn == 7
}

test "a colleague goes to another oven if a cook is working at the door of the nearest" {
  state = finished(["#v##v", "#12..", "#P###"], ["Prep*5", "Oven*5"])
  expect state.cooks[1].tally == Tally { steps: 1, work: 5 } and state.turn == 6
}

// Cook 1's first move, when every cook wants the fridge.
fn first_move(rows: [Str]) -> Move {
  room = sketch(rows)
  state = Rush.new(room, one_each(["Fridge", "Fridge", "Fridge"][..room.cooks().size]))
  choose(state, state.cooks[0])
}

test "equally short steps are tried north, east, south and west" {
  expect first_move(["##F##", "##.##", "F.1.F", "##.##", "##F##"]) == :step(:north)
  expect first_move(["##.##", "F.1.F", "##.##", "##F##"]) == :step(:east)
  expect first_move(["##.##", "F.1.#", "##.##", "##F##"]) == :step(:south)
}

test "of equally short steps a free square comes first, and the compass decides if none is free" {
  expect first_move(["..F", "2..", "1.3"]) == :step(:east)
  expect first_move(["..F", "2..", "13."]) == :step(:north)
  expect first_move([".31", "..2", "F.."]) == :step(:south)
}

// A cramped kitchen with four cooks, shuffled until it can cook its orders.
fn random_rush(seed: u32) -> Rush {
  var rng = random.new(seed)
  names = ["Fridge", "Prep", "Oven", "Pass"]
  loop {
    var symbols = copy "1234FPPX{["^", ">", "v", "<"][rng.below(4)]}####...........".bytes
    rng.shuffle(edit symbols)
    text = symbols.utf8_lossy()
    lines = List.filled_by(4, _ => {
      List.filled_by(4, _ => "{names[rng.below(4)]}*{1 + rng.below(3)}").join(",")
    })

    room = sketch([text[..6], text[6..12], text[12..18], text[18..]])
    return Rush.new(room, one_each([lines[0], lines[1], lines[2], lines[3]])) catch _ { continue }
  }
}

test "every rush ends, with counts that match what an onlooker saw" (seed: u32) {
  var state = random_rush(seed)
  var seen = List.filled(4, Tally {})
  while not state.is_over() {
    before = copy state
    finish_turn(edit state)
    expect state.turn == before.turn + 1 and state.turn < 1000
    for at, cook in state.cooks {
      earlier = before.cooks[at]
      if cook.square != earlier.square {
        expect cook.square.is_beside(earlier.square) and not before.has_open_door(cook.square)
        seen[at].steps += 1
      } else if (cook.done, cook.worked) != (earlier.done, earlier.worked) {
        seen[at].work += 1
      } else if cook.is_present() {
        seen[at].waits += 1
      }
    }
  }

  expect state.cooks.map(cook => cook.tally) == seen
  expect state.cooks.all(cook => cook.tally.work == cook.tasks.sum(task => task.stage.turns))
  worn = state.wear.squares().map(square => state.wear.at(square))
  expect worn.sum(wear => wear.steps) == seen.sum(tally => tally.steps)
  expect worn.sum(wear => wear.waits) == seen.sum(tally => tally.waits)
}

// The length of the cook's shortest open route from a square, found slowly from the rules' words.
fn open_route_length(state: Rush, cook: Cook, from: Square) -> Int? {
  squares = state.room.tiles.squares()
  fronts = squares
    .filter(
      square => state.room.is_station(square, cook.task().stage.station) and state.is_free(square)
    )
    .map(station => state.room.front_of(station))
  in_the_way = state.cooks
    .filter(other => other.is_present() and (other.number < cook.number or other.worked > 0))
    .map(other => other.square)
  open = squares.filter(square => {
    state.room.is_floor(square) and not state.has_open_door(square) and not in_the_way.has(square)
  })

  var reached: List<Square> = [from]
  for length in 0..=open.size {
    clear = reached.filter(square => not state.has_open_door(square))
    if clear.any(square => fronts.any(front => front.is_beside(square))) { return length }
    reached = open.filter(square => reached.any(other => other.is_beside(square)))
  }

  none
}

test "a colleague who has an open route always follows a shortest one" (seed: u32) {
  var state = random_rush(seed)
  while state.mover() is some(mover) {
    cook = state.cooks[mover]
    move = choose(state, cook)
    if not cook.is_working() and open_route_length(state, cook, cook.square) is some(length) {
      if move is :step(direction) {
        expect open_route_length(state, cook, cook.square.toward(direction)) == length - 1
        if state.outcome(cook, move) is :wait(holdup) {
          expect holdup is :cook(number) and number > cook.number
        }
      } else {
        expect length == 0 and state.outcome(cook, move) is :start_work(_)
      }
    }

    state.play(move)
  }
}

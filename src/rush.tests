import ./helpers { one_each }
import ./sample { sketch }

table move_for(symbol: u8) -> Move {
  '^'  => :step(:north)
  '>'  => :step(:east)
  'v'  => :step(:south)
  '<'  => :step(:west)
  'w'  => :work
  else => :wait
}

// Each word of `turns` is one turn, with a symbol for each cook who gets to move in it.
fn play_moves(rows: [Str], dishes: [Str], turns: Str) -> Rush {
  var state = Rush.new(sketch(rows), one_each(dishes))
  for number, word in turns.words().list() {
    for symbol in word.bytes { state.play(move_for(symbol)) }
    expect state.turn == number + 1
  }

  state
}

test "a dish doesn't advance at a later station of its recipe, or from a distance" {
  state = play_moves(["X1..F"], ["Fridge, Pass"], "w > w")
  expect state.cooks[0].done == 0 and state.cooks[0].holdup == :wrong_station
  expect play_moves(["1.", ".F"], ["Fridge"], "w").cooks[0].done == 0
}

test "a dish is served after each station has had its turns, and every turn is counted" {
  state = play_moves(["X1.F"], ["Fridge*2, Pass"], "> w w - < w")
  expect state.is_over() and state.cooks[0].tally == Tally { steps: 2, waits: 1, work: 3 }
  expect state.wear.at(Square { x: 2, y: 0 }) == Wear { steps: 1, waits: 1 }
}

test "a cook can't walk away from a task" {
  expect play_moves([".1F"], ["Fridge*3"], "w < <").cooks[0].tally == Tally { work: 3 }
}

test "counters, stations and walls stop a cook" {
  expect play_moves(["#1F"], ["Fridge"], "< > ^ v").cooks[0].tally == Tally { waits: 4 }
}

test "a station serves one cook in a turn" {
  state = play_moves(["1F2"], ["Fridge*2", "Fridge"], "ww ww w")
  expect state.is_over() and state.cooks[1].tally == Tally { waits: 2, work: 1 }
}

test "an oven's door blocks the aisle during the work, and for two turns after" {
  state = play_moves(["#v#F", "1.2."], ["Oven*2", "Fridge"], "w< w< < < <")
  expect state.cooks[1].tally == Tally { steps: 1, waits: 4 }
}

test "a cook who's caught by a door can step off it, but can't push anyone onto it" {
  rows = ["#v#F", ".12."]
  expect play_moves(rows, ["Fridge", "Oven, Fridge"], "-w <-").cooks[0].square.x == 0
  expect play_moves(rows, ["Fridge", "Oven, Fridge"], "-w >-").cooks[0].holdup == :cook(2)
}

test "a wait at a station is blamed on a door first, and then on a cook at an oven's door" {
  caught = play_moves(["#v#", "12.", "#P3"], ["Oven*5", "Prep", "Prep*5"], "w-w www")
  expect caught.cooks[1].holdup == :open_door

  between =
    play_moves(["#v#v#", each("1.32.", ".23.1"), "#P#P#"], ["Oven*5", "Prep*5", "Oven"], "www")
  expect between.cooks[2].holdup == :cook(2)
}

test "a door isn't blamed for work in the wrong place" {
  expect play_moves(["#v#F", "12.."], ["Oven*5", "Fridge"], "ww").cooks[1].holdup == :wrong_station
}

test "the lower number gets a square that two cooks want" {
  state = play_moves(["2.1F"], ["Fridge", "Fridge"], "<>")
  expect state.cooks[0].square.x == 1 and state.cooks[1].holdup == :cook(1)
}

test "the lower number squeezes past after a wait, which takes a step from each" {
  state = play_moves(["12F"], ["Fridge", "Fridge"], ">< >")
  expect state.cooks.map(cook => cook.square.x) == [1, 0]
  expect state.cooks.all(cook => cook.tally == Tally { steps: 1, waits: 1 })
}

test "nobody squeezes past a lower number, or a cook at work" {
  expect play_moves(["21F"], ["Fridge", "Fridge"], "-> -> ->").cooks[1].tally == Tally { waits: 3 }
  expect play_moves(["12F"], ["Fridge", "Fridge*9"], ">w >w >w").cooks[0].tally
    == Tally { waits: 3 }
}

test "nobody is squeezed past twice in one turn" {
  state = play_moves(["213F"], ["Fridge", "Fridge", "Fridge"], "--- >>")
  expect state.cooks.map(cook => cook.square.x) == [2, 0, 1]
}

test "a cook who has finished is out of the way" {
  expect play_moves(["21F"], ["Fridge", "Fridge"], "w> w").is_over()
}

test "where two ovens open onto one square, it's clear only once both doors are shut" {
  // Cook 1's door is open until turn 7. Cook 2 begins later, and theirs would shut on turn 4.
  var room = sketch(["#v#", "1.2", "#G#"])
  room.turn_door(Square { x: 1, y: 2 })
  var state = Rush.new(room, one_each(["Oven*5", "Grill, Grill"]))
  for symbol in "w-ww".bytes { state.play(move_for(symbol)) }
  expect state.cooks[1].done == 1
  while state.turn < 9 {
    expect state.has_open_door(Square { x: 1, y: 1 }) == (state.turn < 7)
    state.play(:wait)
  }
}

test "an idle cook moves last, so a higher number gets a square that both want" {
  state = play_moves(["G1.2F"], ["Grill*1+9", "Fridge"], "w- <>")
  expect state.cooks[1].square.x == 2 and state.cooks[0].tally == Tally { work: 1, idle: 1 }
}

test "an idle turn isn't a wait, on the map or for squeezing" {
  state = play_moves(["G12G"], ["Grill*1+9", "Grill*1+9"], "ww >w >- ><")
  expect state.cooks.all(cook => cook.tally == Tally { work: 1, idle: 3 })
  expect state.cooks.all(cook => state.wear.at(cook.square) == Wear {})
}

test "among idle cooks, the lower number may squeeze past just after a real wait" {
  state = play_moves(["12G"], ["Grill", "Grill*1+9"], ">w >")
  expect state.cooks.map(cook => (cook.square.x, cook.tally.idle)) == [(1, 0), (0, 0)]
}

test "a dish that's ready is left for its own cook, and never burns" {
  state = play_moves(["1G2.G"], ["Grill*1+1", "Grill*1+1"], "ww w- {"-w ".repeat(20)}ww w")
  expect state.cooks[0].tally == Tally { waits: 20, work: 2, idle: 1 }
  expect state.cooks[1].tally == Tally { waits: 23, work: 1 }
}

test "a cook can't unload a colleague's dish in place of their own" {
  state = play_moves(["G1.2G", "#...#"], ["Grill*1+1", "Grill*1+1"], "ww >v >- w-")
  expect state.cooks[0].holdup == :wrong_station
}

// Dishes that are loaded, left to cook and unloaded, with every cook on autopilot.
import ./autopilot
import ./helpers { bakery, orders_of }
import ./jobs { Jobs }
import ./rush { Rush }
import ./sample { sketch }

// Each cook's steps, waits, work and idle turns, and the turn on which the last dish was served.
fn counts(rows: [Str], work: Jobs) -> Text {
  var state = Rush.new(sketch(rows), work)
  for _ in 0..200 { autopilot.finish_turn(edit state) }
  expect state.is_over()
  tallies = state.cooks
    .map(cook => cook.tally)
    .map(tally => "{tally.steps} {tally.waits} {tally.work} {tally.idle}")
  "{tallies.join(", ")} on turn {state.turn}"
}

test "a cook with nothing else to do is idle while the dish cooks" {
  expect counts(bakery, orders_of(["Bake"])) == "0 0 4 6 on turn 10"
}

test "any station can cook a dish, even twice running" {
  expect counts(["1G"], helpers.one_each(["Grill*1+1, Grill*2+3, Grill"])) == "0 0 7 4 on turn 11"
}

test "an oven isn't opened for unloading while a cook works in front of it" {
  expect counts(["#v##", "1..2", "#C##"], orders_of(["Bake", "Brew"]))
    == "0 6 4 6, 2 3 9 0 on turn 16"
}

test "a colleague queues during loading, and is idle from then through the last turn of unloading" {
  expect counts(["1G2"], helpers.one_each(["Grill*2+6", "Grill"])) == "0 0 4 6, 0 2 1 8 on turn 11"
}

test "a colleague passes a full station for its twin, unless that's walled off" {
  work = helpers.one_each(["Grill*1+9", "Fridge, Grill"])
  expect counts(["1G2..G", "##F###"], work) == "0 0 2 9, 2 0 2 0 on turn 11"
  expect counts(["1G2#.G", "##F###"], work) == "0 0 2 9, 0 0 2 10 on turn 12"
}

// The turn on which each of a lone cook's orders is served.
fn served_on(rows: [Str], orders: Str) -> List<Int> {
  work = orders_of([orders])
  var state = Rush.new(sketch(rows), work), turns = List.filled(work.orders.size, 0)
  for _ in 0..200 {
    cook = copy state.cooks[0]
    autopilot.finish_turn(edit state)
    if state.cooks[0].tally.work > cook.tally.work { turns[cook.task().order] = state.turn }
  }

  turns
}

test "a dish that's ready interrupts no task, and comes before the next order" {
  expect served_on(bakery, "Bake Tea Brew Tea") == [18, 5, 14, 21]
  expect counts(bakery, orders_of(["Bake Tea Brew Tea"])) == "6 0 15 0 on turn 21"
}

test "a cook looks no further than their first two unserved orders" {
  expect served_on(bakery, "Bake Bake Tea") == [10, 22, 15]
  expect counts(bakery, orders_of(["Bake Bake Tea"])) == "4 0 9 9 on turn 22"
}

test "each dish comes out of the very oven that it went into" {
  expect served_on(["v###v", ".1..."], "Bake Bake") == [12, 16]
  expect counts(["v###v", ".1..."], orders_of(["Bake Bake"])) == "6 0 8 2 on turn 16"
}

test "the second order is unloaded first only if it's ready first" {
  expect served_on(["v#", ".1", "#G"], "Bake Stew") == [10, 7]

  // Both are ready from turn 9, when the cook is beside the grill.
  expect served_on(["v####", ".1..G"], "Bake Stew") == [12, 15]
}

test "a cook turns back, partway along a route, for a dish that's ready" {
  expect served_on(["G1......C"], "Stew Tea") == [8, 15]
}

test "a higher number squeezes past an idle cook, after a wait" {
  rows = ["v####", ".2.1.", "####C"]
  work = orders_of(["Bake", "Bake Tea"])
  expect counts(rows, work) == "4 1 4 16, 6 2 5 1 on turn 25"

  var state = Rush.new(sketch(rows), work), squeezes = List<Int>()
  for _ in 0..14 {
    before = copy state.cooks[0]
    autopilot.finish_turn(edit state)
    if before.is_idle() and state.cooks[1].square == before.square { squeezes.push(state.turn) }
  }

  expect squeezes == [4, 12]
}

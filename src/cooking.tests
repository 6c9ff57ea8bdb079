// Dishes that are loaded, left to cook and unloaded, with every cook on autopilot.
import ./autopilot
import ./helpers { bakery, orders_of }
import ./jobs { Jobs }
import ./rush { Rush }
import ./sample { sketch }

// Each cook's steps, waits, work and idle turns, and the turn on which the last dish was served.
fn counts(rows: [Str], work: Jobs) -> Text {
  var state = Rush.new(sketch(rows), work)
  for _ in 0..200 { autopilot.finish_turn(edit state) }
  expect state.is_over()
  tallies = state.cooks
    .map(cook => cook.tally)
    .map(tally => "{tally.steps} {tally.waits} {tally.work} {tally.idle}")
  "{tallies.join(", ")} on turn {state.turn}"
}

test "a cook with nothing else to do is idle while the dish cooks" {
  expect counts(bakery, orders_of(["Bake"])) == "0 0 4 6 on turn 10"
}

test "any station can cook a dish, even twice running" {
  expect counts(["1G"], helpers.one_each(["Grill*1+1, Grill*2+3, Grill"])) == "0 0 7 4 on turn 11"
}

test "an oven isn't opened for unloading while a cook works in front of it" {
  expect counts(["#v##", "1..2", "#C##"], orders_of(["Bake", "Brew"]))
    == "0 6 4 6, 2 3 9 0 on turn 16"
}

test "a colleague queues during loading, and is idle from then through the last turn of unloading" {
  expect counts(["1G2"], helpers.one_each(["Grill*2+6", "Grill"])) == "0 0 4 6, 0 2 1 8 on turn 11"
}

test "a colleague passes a full station for its twin, unless that's walled off" {
  work = helpers.one_each(["Grill*1+9", "Fridge, Grill"])
  expect counts(["1G2..G", "##F###"], work) == "0 0 2 9, 2 0 2 0 on turn 11"
  expect counts(["1G2#.G", "##F###"], work) == "0 0 2 9, 0 0 2 10 on turn 12"
}

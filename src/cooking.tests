// Dishes that are loaded, left to cook and unloaded, with every cook on autopilot.
import ./helpers { bakery, one_rack, orders_of, rack_menu, shared_rack }
import ./jobs { Jobs, Task }
import ./rush_helpers { finished_rush, watch_rush }

// Each cook's steps, waits, work and idle turns, and the turn on which the last dish was served.
fn counts(rows: [Str], work: Jobs) -> Text {
  state = finished_rush(rows, work)
  tallies = state.cooks
    .map(cook => cook.tally)
    .map(tally => "{tally.steps} {tally.waits} {tally.work} {tally.idle}")
  "{tallies.join(", ")} on turn {state.turn}"
}

data TurnOfWork { turn: Int, task: Task }

fn turns_of_work(rows: [Str], work: Jobs) -> List<TurnOfWork> {
  var turns = List<TurnOfWork>()
  _ = watch_rush(
    rows,
    work,
    (before, now) => for at, cook in before.cooks {
      if now.cooks[at].tally.work > cook.tally.work {
        turns.push(TurnOfWork { turn: now.turn, task: cook.task() })
      }
    },
  )

  turns
}

// The turn on which each of a lone cook's orders is served.
fn served_on(rows: [Str], orders: Str) -> List<Int> {
  work = orders_of([orders])
  var turns = List.filled(work.orders.size, 0)
  for each in turns_of_work(rows, work) { turns[each.task.order] = each.turn }
  turns
}

// The turns in which the order at this position is worked on at a station of this name.
fn turns_at(name: Str, position: Int, rows: [Str], work: Jobs) -> List<Int> {
  turns_of_work(rows, work)
    .filter(each => each.task.order == position and each.task.stage.station == name)
    .map(each => each.turn)
}

test "a cook with nothing else to do is idle while the dish cooks" {
  expect counts(bakery, orders_of(["Bake"])) == "0 0 4 6 on turn 10"
}

test "any station can cook a dish, even twice running" {
  expect counts(["1G"], helpers.one_each(["Grill*1+1, Grill*2+3, Grill"])) == "0 0 7 4 on turn 11"
}

test "an oven isn't opened for unloading while a cook works in front of it" {
  expect counts(["#v##", "1..2", "#C##"], orders_of(["Bake", "Brew"]))
    == "0 6 4 6, 2 3 9 0 on turn 16"
}

test "a colleague queues during loading, and is idle from then through the last turn of unloading" {
  expect counts(["1G2"], helpers.one_each(["Grill*2+6", "Grill"])) == "0 0 4 6, 0 2 1 8 on turn 11"
}

test "a colleague passes a full station for its twin, unless that's walled off" {
  work = helpers.one_each(["Grill*1+9", "Fridge, Grill"])
  expect counts(["1G2..G", "##F###"], work) == "0 0 2 9, 2 0 2 0 on turn 11"
  expect counts(["1G2#.G", "##F###"], work) == "0 0 2 9, 0 0 2 10 on turn 12"
}

test "a dish that's ready interrupts no task, and comes before the next order" {
  expect served_on(bakery, "Bake Tea Brew Tea") == [18, 5, 14, 21]
  expect counts(bakery, orders_of(["Bake Tea Brew Tea"])) == "6 0 15 0 on turn 21"
}

test "a cook looks no further than their first two unserved orders" {
  expect served_on(bakery, "Bake Bake Tea") == [10, 22, 15]
  expect counts(bakery, orders_of(["Bake Bake Tea"])) == "4 0 9 9 on turn 22"
}

test "each dish comes out of the very oven that it went into" {
  expect served_on(["v###v", ".1..."], "Bake Bake") == [12, 16]
  expect counts(["v###v", ".1..."], orders_of(["Bake Bake"])) == "6 0 8 2 on turn 16"
}

test "the second order is unloaded first only if it's ready first" {
  expect served_on(["v#", ".1", "#G"], "Bake Stew") == [10, 7]

  // Both are ready from turn 9, when the cook is beside the grill.
  expect served_on(["v####", ".1..G"], "Bake Stew") == [12, 15]
}

test "a cook turns back, partway along a route, for a dish that's ready" {
  expect served_on(["G1......C"], "Stew Tea") == [8, 15]
}

test "a higher number squeezes past an idle cook, after a wait" {
  rows = ["v####", ".2.1.", "####C"]
  work = orders_of(["Bake", "Bake Tea"])
  expect counts(rows, work) == "4 1 4 16, 6 2 5 1 on turn 25"

  var squeezes = List<Int>()
  _ = watch_rush(rows, work, (before, now) => {
    (passed, passing) = (before.cooks[0], now.cooks[1])
    if passed.is_idle() and passing.is_present() and passing.square == passed.square {
      squeezes.push(now.turn)
    }
  })

  expect squeezes == [4, 12]
}

test "a ready dish is left in until the rack is empty, and one out of reach doesn't count" {
  rows: [Str] = each(one_rack, ["#v###", "..1#.", "##R#R"])
  work = orders_of(["Tart Pie"], rack_menu)
  expect turns_at("Rack", 0, rows, work) == [1, 14]
  expect turns_at("Oven", 1, rows, work) == [2, 3, 15, 16]
  expect counts(rows, work) == "0 0 8 22 on turn 30"
}

test "a ready dish comes out if any rack in reach has room" {
  rows: [Str] = ["#v###", "..1..", "##R#R"]
  work = orders_of(["Tart Pie"], rack_menu)
  expect turns_at("Oven", 1, rows, work) == [2, 3, 7, 8]
  expect counts(rows, work) == "6 0 8 12 on turn 26"
}

test "a dish at its last stage comes out, whatever the next order needs" {
  work = orders_of(["Tart Bake"], rack_menu)
  expect turns_at("Oven", 1, one_rack, work) == [2, 3, 7, 8]
  expect counts(one_rack, work) == "0 0 6 8 on turn 14"
  expect turns_at("Oven", 1, one_rack, orders_of(["Tart Bake Tart"], rack_menu)) == [2, 3, 7, 8]
}

test "a dish is left in even if its next stage is plain work" {
  work = orders_of(["Tart Bun"], rack_menu)
  expect turns_at("Oven", 1, one_rack, work) == [2, 3, 15, 16]
  expect turns_at("Rack", 1, one_rack, work) == [17]
  expect counts(one_rack, work) == "0 0 7 10 on turn 17"
}

test "a ready dish comes out if its next station is merely in use" {
  work = orders_of(["Pie", "Slice"], rack_menu)
  expect turns_at("Oven", 0, shared_rack, work) == [1, 2, 6, 7]
  expect counts(shared_rack, work) == "1 4 6 15, 0 0 12 0 on turn 26"
}

test "a cook who's on the way to unload turns back when the rack fills" {
  work = orders_of(["Pie Tea", "Flan"], rack_menu)
  var taken = List<Text>()
  _ = watch_rush(shared_rack, work, (before, now) => {
    if now.turn <= 7 { taken.push(before.cooks[0].task().dish) }
  })

  expect taken == ["Pie", "Pie", "Tea", "Tea", "Tea", "Pie", "Tea"]
  expect turns_at("Rack", 2, shared_rack, work) == [6, 19]
  expect turns_at("Coffee", 1, shared_rack, work) == [9]
  expect turns_at("Oven", 0, shared_rack, work) == [1, 2, 24, 25]
  expect counts(shared_rack, work) == "11 0 7 22, 0 0 7 12 on turn 40"
}

test "an unloading that has begun is finished, although the rack fills" {
  work = orders_of(["Pie", "Flan"], rack_menu)
  expect turns_at("Oven", 0, shared_rack, work) == [1, 2, 6, 7]
  expect counts(shared_rack, work) == "1 0 6 27, 0 0 7 12 on turn 34"
}

test "a dish that's left in keeps its station from the next order" {
  work = orders_of(["Pie Bake", "Tart"], rack_menu)
  expect turns_at("Oven", 0, shared_rack, work) == [1, 2, 15, 16]
  expect turns_at("Oven", 1, shared_rack, work) == [20, 21, 25, 26]
}

test "a dish that needs only the station that it's in comes out as soon as it's ready" {
  expect counts(one_rack, helpers.one_each(["Oven*2+3, Oven"])) == "0 0 5 3 on turn 8"
}

test "a dish that next needs its own station comes out, although that station's twin is full" {
  work = orders_of(["Tart Twice"], ["Tart: Rack*1+12", "Twice: Rack*1+1, Rack"])
  expect turns_at("Rack", 1, ["R1R"], work) == [2, 4, 5]
}

test "a station isn't reserved for the dish that has just come out of it" {
  work = helpers.one_each(["Coffee*2, Grill*1+9", "Grill*1+2, Grill"])
  expect turns_at("Grill", 0, ["C1G2"], work) == [5, 15]
  expect turns_at("Grill", 1, ["C1G2"], work) == [1, 4, 16]
}

test "a dish that only needs turning doesn't wait for the other grill" {
  rows: [Str] = ["#G#G#", "..1.."]
  work = orders_of(["Stew Burger"], ["Stew: Grill*1+100", "Burger: Grill*1+5, Grill*1+5"])
  expect turns_at("Grill", 1, rows, work).last() == 18
  expect counts(rows, work) == "5 0 6 94 on turn 105"
}

test "a dish that next needs plain work in its own oven doesn't wait for a colleague's oven" {
  rows: [Str] = ["#v#v#C", "..1.2.", "......"]
  work = orders_of(["Glaze", "Roast"], ["Glaze: Oven*2+3, Oven", "Roast: Oven*2+200"])
  expect turns_at("Oven", 0, rows, work).last() == 8
  expect counts(rows, work) == "0 0 5 3, 0 0 4 200 on turn 204"
}

test "when two ready dishes each need the other's station, the earlier order comes out" {
  // The Pie is ready from turn 6, and stays in for as long as the Loaf is cooking.
  pie_first = orders_of(["Pie Loaf"], rack_menu)
  expect turns_at("Oven", 0, one_rack, pie_first) == [1, 2, 16, 17]
  expect turns_at("Rack", 1, one_rack, pie_first) == [3, 18]

  loaf_first = orders_of(["Loaf Pie"], rack_menu)
  expect turns_at("Rack", 0, one_rack, loaf_first) == [1, 14]
  expect turns_at("Oven", 1, one_rack, loaf_first) == [2, 3, 15, 16]
  expect counts(one_rack, loaf_first) == "0 0 12 20 on turn 32"
}

test "in a jam between two cooks, only the lower number's dish comes out" {
  // Each cook is beside both stations, and both dishes are ready from turn 7.
  rows: [Str] = ["1G", "R2"]
  (first, second) = each(("Grill", "Rack"), ("Rack", "Grill"))
  work = helpers.one_each(["{first}*2+4, {second}", "{second}*2+4, {first}"])
  expect turns_at(first, 0, rows, work) == [1, 2, 7, 8]
  expect turns_at(second, 1, rows, work) == [1, 2, 9, 10]
  expect counts(rows, work) == "0 0 5 6, 0 0 5 6 on turn 11"
}

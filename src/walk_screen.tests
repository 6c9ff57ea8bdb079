import random
import ./app { Plan }
import ./helpers { bakery, one_each, one_rack, orders_of, rack_menu, shared_rack }
import ./plan_file
import ./sample { sketch }
import ./screen_helpers { OpenPlan, left }

// Cook 1 has a fridge and a pass in her aisle, while cook 2 works at the oven.
fn two_cooks(dishes: [Str] = ["Fridge, Pass*2", "Oven*9"]) -> Plan {
  Plan { room: sketch(["X1.F", "#v..", "2..."]), work: one_each(dishes) }
}

// What Walk shows after these keys.
fn played(keys: Str, plan: Plan = two_cooks()) -> Text { OpenPlan.new(plan).press("1{keys}") }

// Whether this sentence is beside the map, wherever its lines break.
fn says(screen: Str, sentence: Str) -> Bool {
  beside_map = screen.lines().flat_map(line => {
    parts = line.replace("╮", "│").replace("╯", "│").split_text("│").map(part => "{part}")
    parts[parts.size - 1].words().map(word => "{word}")
  })

  beside_map.join(" ").contains(sentence)
}

test "the screen shows the ticket, and where to stand" {
  expect played("").contains("Fridge > Pass*2") and played("").contains("Pas(1) ◆ Fri")
}

test "each key is a turn for everyone" {
  screen = played(each("l", "\x1b[C", "a"))
  expect screen.contains("turn 1") and screen.contains("Press Space to work at Fridge.")
  expect screen.contains("(2)═══") and screen.contains("at Oven, 1 of 9 0 0 1")
}

test "the Up and Down arrows walk her cook" {
  expect played("l\x1b[B\x1b[A").contains("heading for Fridge 3 0 0")
}

test "Space works at the station, and so does walking into it" {
  expect played(each("l ", "ll")).contains("✓Fridge > Pass*2")
}

fn two_grills() -> Plan {
  Plan { room: sketch(["2G1G"]), work: one_each(["Grill*5", "Grill*5"]) }
}

test "between two grills, she works at the one that she walks into" {
  expect played("ll", two_grills()).contains("2 2 Dish 2 at Grill, 2 of 5 0 0 2")
}

test "walking into a grill that's in use costs a wait, and Space takes the one that's free" {
  expect played(".h", two_grills()).contains("1 Dish 1 waiting for Grill 0 2 0")
  expect played(". ", two_grills()).contains("1 Dish 1 at Grill, 1 of 5 0 1 1")
}

// Prep is across a narrow aisle from the oven, whose door opens onto the second square of `aisle`.
fn across_the_aisle(aisle: Str, dishes: [Str]) -> Plan {
  Plan { room: sketch(["#v##", aisle, "#P##"]), work: one_each(dishes) }
}

test "the crew shows who waits for a door, and who waits for the cook at one" {
  expect played("a", across_the_aisle("12..", ["Oven*5", "Prep*5"]))
    .contains("Dish 2 waiting for an oven door 0 1 0")
  expect played("a", across_the_aisle("21..", ["Prep*{each(5, 1)}", "Oven*5"]))
    .contains("Dish 2 waiting for cook 1 0 1 0")
}

test "under an open door, each key that would work costs her a wait" {
  plan = across_the_aisle("21..", ["Prep*5", "Oven*5"])
  caught = played(".{each(" ", "j", "\x1b[B", "a")}", plan)
  expect caught.contains("Dish 1 waiting for an oven door 0 2 0")
  expect caught.contains("An oven door is open") and not caught.contains("Space")

  ended = played(".   {"\x1b[B".repeat(3)}     ", plan)
  expect ended.contains("1 (you) finished 0 7 5") and ended.contains("2 finished 0 0 5")
  expect ended.contains("After turn 12")
}

test "she can't open an oven onto a colleague who's at work" {
  screen = played(".{each(" ", "a")}", across_the_aisle("12..", ["Oven*5", "Prep*5"]))
  expect screen.contains("Dish 1 waiting for cook 2 0 2 0")
  expect screen.contains("Cook 2 is working") and not screen.contains("Space")
}

test "a wall or the wrong station costs no turn, but working in the wrong place does" {
  expect played("khj").contains("turn 0")
  expect played(" ").contains("not at Fridge yet 0 1 0")
}

test "the end shows the totals and the worn floor" {
  screen = played("l. h        ")
  expect screen.contains("Every dish is served") and screen.contains("All 2 1 12")
  expect screen.contains("Pas · 1 Fri")
}

test "a kitchen that doesn't fit is shown around the owner" {
  plan = Plan { room: sketch(["2{".".repeat(30)}1F"]), work: one_each(["Fridge", "Fridge"]) }
  expect played("", plan).contains("(1)Fri│")
}

test "turns can be taken back" {
  expect played("l.\x7f") == played("l") and played(each("l. r", "\x7f")) == played("")
}

test "a plan that can't be cooked says why" {
  expect played("l ", two_cooks(["Wok"])).contains("There's no station named Wok.")
}

test "Walk names the cook, the door or the orders that keep a rush from starting" {
  (row, orders, reason): (Str, [Str], Str) = each(
    ("1G#2", ["Toast", "Toast"], "Cook 2 can't get to Grill."),
    ("1G", ["Toast", "Toast"], "Cook 2 has orders, but no place to start."),
    ("1Gv", ["Toast"], "The door of Oven has no floor to open onto."),
    ("1G", [], "There are no orders yet."),
  )

  plan = Plan { room: sketch([row]), work: orders_of(orders, ["Toast: Grill"]) }
  expect played("", plan).contains("The rush can't start. {reason}\n")
}

test "a rush can't start if a hand-written recipe has its station in the wrong case" {
  plan = Plan { room: sketch(["1G"]), work: orders_of(["Toast"], ["Toast: Grill"]) }
  file = plan_file.encode(plan).replace("Toast: Grill", "Toast: grill")
  expect played("", plan_file.decode(file))
    .contains("The rush can't start. There's no station named grill.\n")
}

test "the advice takes her from a queue at the grill to the end of the rush" {
  work = orders_of(["Toast", "Stew"], ["Toast: Grill*3", "Stew: Grill*2, Grill*9"])
  var opened = OpenPlan.new(Plan { room: sketch(["1G2"]), work })
  expect says(opened.press("."), "Grill is in use. Press . to wait.")
  expect says(opened.press("."), "Press Space to work at Grill.")
  expect says(opened.press(" "), "Keep at it with Space: 2 to go.")
  expect says(opened.press("  "), "You have no tickets left. Hold Space to watch the others.")

  ended = opened.press(" ".repeat(9))
  expect says(ended, "Every dish is served, in 14 turns.") and ended.contains("│All 0 5 14 0 │")
}

fn baking(orders: [Str] = ["Bake"], rows: [Str] = bakery) -> Plan {
  Plan { room: sketch(rows), work: orders_of(orders) }
}

test "while her only dish cooks, she's idle and is told why" {
  screen = played("aa", baking())
  expect screen.contains("Ov~") and screen.contains("1 Bake: ready in 6")
  expect screen.contains("1 (you) idle") and not screen.contains("◆")
  expect screen.contains("You're idle: order 1 is") and screen.contains("cooking.")
}

test "a dish is ready, and its stage isn't ticked, until it has been unloaded" {
  screen = played("a".repeat(each(8, 9)), baking())
  expect screen.contains("Ov!") and screen.contains("1 Bake: ready\n")
  expect screen.count("Oven*2+6") == 1 and not screen.contains("✓") and screen.contains(" ◆ ")

  served = played("a".repeat(10), Plan { ..baking(), work: one_each(["Oven*2+6, Coffee"]) })
  expect served.contains("✓Oven > Coffee") and not served.contains("ready")
}

test "the crew shows loading and unloading, and the advice names them" {
  expect played("", baking()).contains("Press Space to load Oven.")
  expect played("a", baking()).contains("Bake loading Oven, 1 of 2")
  expect played("a".repeat(8), baking()).contains("Press Space to unload Oven.")
  expect played("a".repeat(9), baking()).contains("Bake unloading Oven, 1 of 2")
}

test "the ticket follows the order that she takes" {
  plan = baking(["Bake Bake Tea"])
  expect played("aa", plan).contains("order 2 needs Oven") and played("aa", plan).contains("full.")

  screen = played("a".repeat(12), plan)
  expect screen.contains("Order 3: Tea") and screen.contains("2 Bake: ready in 6")
}

test "neither a ◆ nor the advice sends her to a station that's full with another order" {
  plan = baking(["Bake Bake"], ["v###v", ".1..."])
  expect played("aa", plan).contains("═══(1) ◆ │")
    and played("aa", plan).contains("This Oven is full.")
  expect played("aa ", plan).contains("2 Bake waiting for Oven 0 1 2")
  expect played("aaa", plan).contains("═══ (1) ◆ │")

  screen = played("a".repeat(9), plan)
  expect screen.contains("│ ◆ (1) · │") and screen.contains("│Ov!█████████Ov~│")
  expect screen.contains("1 Bake: ready\n") and screen.contains("2 Bake: ready in 3")
}

test "at a full station she's sent to another, although the table blames a door or a cook" {
  under_door = played(" . ", baking(["Stew Stew", "Bake"], ["#v###", "21...", "#G##G"]))
  expect under_door.contains("Stew waiting for an oven door")
    and says(under_door, "This Grill is full.")

  behind_cook = played("  .... ", baking(["Bake Bake", "Brew"], ["#v##v", "1..2.", "#C###"]))
  expect behind_cook.contains("Bake waiting for cook 2") and says(behind_cook, "This Oven is full.")
}

test "walking into a station that's full with her other order costs a wait" {
  plan = baking(["Stew Stew"], ["G1G"])
  expect played("hh", plan).contains("2 Stew waiting for Grill 0 1 1 0")
  expect played("h{each(" ", "l")}", plan).contains("Gr~(1)Gr~")
}

test "only her own dishes are listed" {
  screen = played("aaa", baking(["Bake", "Bake Tea"], ["v####", ".2.1.", "####C"]))
  expect screen.contains("Ov~") and screen.contains("1 (you) idle") and not screen.contains("ready")
}

test "she waits to unload for the cook who's working in front of the oven" {
  plan = baking(["Bake", "Brew"], ["#v##", "1..2", "#C##"])
  turn = each(8..=15)
  expect played("a".repeat(turn), plan).contains("waiting for cook 2") == (9 <= turn <= 14)
}

test "a wait for one order isn't blamed on the station of the next" {
  plan = baking(["Stew Tea", "Brew"], ["G1C2"])
  expect played("aaa", plan).contains("2 Tea waiting for Coffee 0 2 1")
  expect played("aaaa", plan).contains("1 Stew heading for Grill 0 3 1")
}

test "idle turns are counted, and she may spend them walking to the door's other side" {
  automatic = played("a".repeat(10), baking())
  expect automatic.contains("Steps Waits Work Idle") and automatic.contains("All 0 0 4 6 │")

  keys = "  {left} {left}{left}..  "
  by_hand = played(keys, baking())
  expect by_hand.contains("finished 2 0 4 4 │") and by_hand.contains("After turn 10")

  taken_back = played(keys + "\x7f".repeat(3), baking())
  expect taken_back.contains("Ov~") and taken_back.contains("1 Bake: ready in 1")
}

test "Space, . and a each pass an idle turn, as does walking into a door or a cook" {
  plan = baking(["Bake", "Brew"], ["#v###", "..12C"])
  expect played("aa{each(" ", ".", "a", "h", "l")}", plan).contains("1 (you) idle 0 0 2 1 │")
  expect played("aak", plan).contains("After turn 2")
}

test "the crew's columns hold large counts whole" {
  columns = crew_columns(Tally { steps: 99_999, idle: 1_234_567 })
  expect columns[3].width is :fixed(5) and columns[6].width is :fixed(7)
}

fn racking(orders: [Str], rows: [Str] = one_rack) -> Plan {
  Plan { room: sketch(rows), work: orders_of(orders, rack_menu) }
}

test "while her dish is left in, she's told which station is full" {
  plan = racking(["Tart Pie"])
  screen = played("   ...", plan)
  expect screen.contains("Ov!") and not screen.contains("◆")
  expect screen.contains("1 Tart: ready in 7\n2 Pie: ready, but Rack is full\n")
  expect screen.contains("You're idle: order 1 is cooking,\n")
    and screen.contains("and order 2 needs Rack, which is\n")
    and screen.contains("full. Press . to pass a turn")
  expect played("   ... ", plan).contains("1 (you) idle 0 0 3 4 │")

  taken_back = played("   ... \x7f\x7f", plan)
  expect taken_back.contains("Ov~") and taken_back.contains("2 Pie: ready in 1")
}

test "a dish that she has begun to unload is just ready, although the rack has filled" {
  screen = played("a".repeat(6), racking(["Pie", "Flan"], shared_rack))
  expect screen.contains("Ra~") and screen.contains("1 Pie: ready\n")
}

test "she can't unload a dish that's left in while she has another order" {
  plan = racking(["Pie Tea", "Flan"], shared_rack)
  screen = played("aa.... ", plan)
  expect screen.contains("Order 2: Tea") and screen.contains("1 Pie: ready, but Rack is full")
  expect screen.contains("Ov!") and screen.contains("not at Coffee yet 0 5 2 0 │")
}

test "walking into the station where her dish is left in doesn't unload it" {
  plan = Plan { room: sketch(["G1R2"]), work: one_each(["Grill*1+1, Rack", "Rack*1+9"]) }
  expect played("h.h", plan) == played("h.", plan)
  expect played("h.", plan).contains("You're idle: order 1 needs Rack,")
}

test "in a jam, only the dish that stays in is blamed on a full station" {
  screen = played("a".repeat(15), racking(["Pie Loaf"]))
  expect screen.contains("Press Space to unload Oven.")
  expect screen.contains("1 Pie: ready\n2 Loaf: ready, but Oven is full")
}

test "a dish that only needs turning is never said to wait for a full grill" {
  work = orders_of(["Stew Burger"], ["Stew: Grill*1+100", "Burger: Grill*1+5, Grill*1+5"])
  var opened = OpenPlan.new(Plan { room: sketch(["#G#G#", "..1.."]), work })
  for turn in 1..=105 {
    screen = opened.press("a")
    expect not screen.contains("ready, but Grill is full")
    expect screen.contains("Every dish is served") == (turn == 105)
  }
}

test "however she walks among dishes that cook alone, the screens show each turn" (seed: u32) {
  room = sketch(["v#G#v", ".1.2.", "G.3.C"])
  work = orders_of(["Bake Stew Bake Tea", "Stew Bake Brew", "Bake Stew"])
  var rng = random.new(seed), opened = OpenPlan.new(Plan { room, work })
  for _ in 0..60 {
    opened.session.send_keys(["h", "j", "k", "l", " ", ".", "\x7f"].get(rng.below(18)) else "a")
    screen = opened.render()
    :ready(walk) = opened.state.walk else panic("it can cook the orders")
    is_idle = walk.owner()?.is_idle() == true
    expect screen.contains("After turn {walk.state.turn} ")
    expect screen.contains("You're idle") == is_idle and not (is_idle and screen.contains("◆"))
  }
}

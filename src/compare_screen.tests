import ./app { Plan }
import ./grid { Square }
import ./helpers { marks, one_each }
import ./sample { sketch }
import ./screen_helpers { OpenPlan, after, compared, down, erase_line, galley, move_fridge }

const how_to_keep = "To keep it, press s, correct it in Layout, and press s here again."
const how_to_discard = "To discard it, and make the current layout the baseline, press b."

// Cooks 1 and 3 both want a grill. In the baseline there's only one, so cook 3 has to queue.
fn second_grill() -> Plan {
  var work = one_each(["Grill*5", "Grill"])
  work.orders[1].cook = 3
  Plan { room: sketch(["G.1.3...G"]), work, baseline: sketch(["G1.3....#"]) }
}

test "after a station is moved, the comparison gives exact counts for both layouts" {
  screen = after("{move_fridge}5").screen
  expect screen.contains("All 8 2 -6 0 0 0")
  expect screen.contains(
    "Now: 6 fewer steps and the same waits. Done on turn 4, against 10 before."
  )
}

test "the owner's own walks are listed, until the orders change" {
  keys = ".{"a".repeat(10)}{move_fridge}1..aaaa"
  expect after("{keys}5").screen.contains("1, by hand 8 2 -6 1 2 +1")
  screen = after("{keys}4a5").screen
  expect screen.contains("All 16 4 -12") and not screen.contains("by hand")
}

test "the replay can be watched a turn at a time" {
  screen = after("{move_fridge}5r...").screen
  expect screen.contains("Replaying: turn 3") and screen.contains("All 3 2 -1")
  expect after("{move_fridge}5r..\r").screen.contains("All 8 2 -6")
}

test "the layouts can be swapped, or the new one kept as the baseline" {
  expect after("{move_fridge}5s").screen.contains("All 2 8 +6")
  expect after("{move_fridge}5b").screen.contains("All 2 2 0")
}

test "after an undo, the comparison is of the layout and the orders that came back" {
  expect after("{move_fridge}5u").screen.contains("All 8 8 0")
  expect after("{move_fridge}4a5u").screen == after("{move_fridge}5").screen
}

test "a baseline that can't cook the orders isn't given easier ones" {
  screen = after("{move_fridge}lsWok\r3\r, Wok\r5").screen
  expect screen.contains("The baseline can't cook these orders. There's no station named Wok.")
}

test "the comparison shows each cook's own counts, and each layout's own worn paths" {
  screen = after("5", second_grill()).screen
  expect screen.contains("1 0 1 +1 0 0 0") and screen.contains("3 2 3 +1 3 0 -3")
  expect screen.contains("All 2 4 +2 3 0 -3")
  expect screen.contains("Now: 2 more steps and 3 fewer waits.")
  expect screen.contains("│Gri · 3 ███│ │Gri · · · · Gri│")
}

test "the owner's row has her own latest counts, and nobody else's" {
  screen = after(".aaaaaar..aaaaaa5", second_grill()).screen
  expect screen.contains("1, by hand 1 2 0 │")

  var without_her = second_grill()
  without_her.work.orders[0].cook = 3
  expect after(".".repeat(20), without_her).screen.contains("Every dish is served")
  expect not after(".".repeat(20) + "5", without_her).screen.contains("by hand")
}

test "both of the comparison's maps mark a station while it's full" {
  plan = Plan { room: sketch(helpers.bakery), work: helpers.orders_of(["Bake"]) }
  (turn, oven) = each((1, "Ove"), (2, "Ov~"), (7, "Ov~"), (8, "Ov!"), (9, "Ov!"), (10, "Ove"))
  expect after("5r{".".repeat(turn)}", plan).screen.count(oven) == 2
}

test "after a station is renamed, Compare says how to keep the first layout" {
  carry_fridge = "2j{"l".repeat(11)}\rjj{"h".repeat(6)}\r"
  rename_grill = "2{"l".repeat(9)}s{erase_line}Griddle\r"
  rewrite_burger = "3{down}\r{erase_line}Burger: Fridge, Griddle*4, Prep, Pass\r"
  renamed = after(rename_grill + rewrite_burger, after(carry_fridge, sample.plan()).plan).plan

  reason = "The baseline can't cook these orders. There's no station named Griddle."
  expect compared("", renamed).contains("{reason}\n{how_to_keep}\n{how_to_discard}\n")
  expect compared("5s{rename_grill}5s", renamed)
    .contains("Now: 154 fewer steps and 5 more waits. Done on turn 142, against 172 before.")
}

test "whatever stops the baseline, Compare's first advice mends it and loses neither layout" {
  (rows, correction): ([Str], Str) = each(
    (["X#..#", "1...."], "llllsFridge\r"),
    (["X#..F", "....."], "jc"),
    (["X#..F", "1#..."], "jlx"),
    (["X#^.F", "1...."], "llx"),
  )

  plan = Plan { ..galley(), room: sketch(["XF..#", "1...."]), baseline: sketch(rows) }
  expect after("5", plan).screen.contains("{how_to_keep}\n{how_to_discard}\n")
  expect after("5s2{correction}5s", plan).plan == Plan { ..plan, baseline: galley().room }
  expect after("5b", plan).plan == Plan { ..plan, baseline: plan.room }

  // Neither is any help while the current layout can't cook the orders.
  expect not after(each("5s", "2x5"), plan).screen.contains(each(how_to_keep, how_to_discard))
}

test "the comparison shows the idle turns that a second oven saves" {
  pizza = "3\r{erase_line}Pizza: Fridge, Prep*2, Oven*2+120, Pass\r"
  screen = compared("{pizza}5b2llllsOven\r")
  expect screen.contains(
    "│ Steps Waits Idle │\n│Cook before now change before now change before now change │"
  )
  expect screen.contains("All 438 462 +24 32 29 -3 1470 697 -773 │") and marks(screen) == ""
  expect screen.contains(
    "Now: 24 more steps and 3 fewer waits. Done on turn 448, against 702 before."
  )
}

test "the comparison shows the idle turns that a second rack saves" {
  pizza = "3\r{erase_line}Pizza: Fridge, Prep*2, Oven*2+30, Rack*1+60, Pass\r"
  racks = "2{"j".repeat(6)}lllllsRack\r5b2llsRack\r"
  screen = compared(pizza + racks)
  expect screen.contains("All 498 496 -2 22 22 0 887 525 -362 │")
  expect screen.contains(
    "Now: 2 fewer steps and the same waits. Done on turn 350, against 490 before."
  )
}

test "the owner's row has her idle turns" {
  plan = Plan { room: sketch(helpers.bakery), work: helpers.orders_of(["Bake"]) }
  keys = "{"a".repeat(10)}2x1  ..hh..  5"
  expect after(keys, plan).screen.contains("1, by hand 0 2 +2 0 0 0 6 4 -2 │")
}

test "there's no verdict until both layouts have served every dish" {
  expect after("{move_fridge}5{each("", "s")}r.....").screen.contains("Replaying: turn 5")
}

test "the sample's mirror image seems to save steps, since ties go by the compass" {
  var plan = sample.plan()
  tiles = sample.cafe().tiles
  for square in tiles.squares() {
    plan.room.tiles.set(Square { ..square, x: tiles.width - 1 - square.x }, tiles.at(square))
  }

  expect compared("", plan)
    .contains("Now: 26 fewer steps and 7 more waits. Done on turn 166, against 172 before.")
}

test "a paused replay waits, steps, starts again at a swap and skips, with its warning throughout" {
  var opened = OpenPlan.new(sample.plan())
  _ = opened.press("2lllllld5r ")
  paused = opened.wait(1s)
  expect paused.contains("Replaying: turn 0\n") and paused.contains("space play")

  stepped = opened.press("..")
  expect stepped.contains("Replaying: turn 2\n") and not stepped.contains("swap")

  swapped = opened.press("s")
  expect swapped.contains("Replaying: turn 0\n")

  var screens: List<Text> = [paused, stepped, swapped, opened.press("\r")]
  for _ in 0..4 { screens.push(opened.wait(1ms)) }
  expect screens.all(screen => screen.contains("Not every Oven has a door."))
  expect screens[screens.size - 1].contains(
    "Now: 20 more steps and 1 fewer wait. Done on turn 172, against 176 before."
  )
}

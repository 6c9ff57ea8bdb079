import random
import ./app { Plan }
import ./grid { Square }
import ./helpers { marks, one_each }
import ./jobs { Jobs }
import ./layout { Layout, Station }
import ./sample { sketch }
import ./screen_helpers {
  OpenPlan, after, compared, down, erase_line, galley, left, move_fridge, right, up,
}

test "after a station is moved, the comparison gives exact counts for both layouts" {
  screen = after("{move_fridge}5").screen
  expect screen.contains("All 8 2 -6 0 0 0")
  expect screen.contains(
    "Now: 6 fewer steps and the same waits. Done on turn 4, against 10 before."
  )
}

test "the owner's own walks are listed, until the orders change" {
  keys = ".{"a".repeat(10)}{move_fridge}1..aaaa"
  expect after("{keys}5").screen.contains("1, by hand 8 2 -6 1 2 +1")
  screen = after("{keys}4a5").screen
  expect screen.contains("All 16 4 -12") and not screen.contains("by hand")
}

test "the replay can be watched a turn at a time" {
  screen = after("{move_fridge}5r...").screen
  expect screen.contains("Replaying: turn 3") and screen.contains("All 3 2 -1")
  expect after("{move_fridge}5r..\r").screen.contains("All 8 2 -6")
}

test "the layouts can be swapped, or the new one kept as the baseline" {
  expect after("{move_fridge}5s").screen.contains("All 2 8 +6")
  expect after("{move_fridge}5b").screen.contains("All 2 2 0")
}

test "after an undo, the comparison is of the layout and the orders that came back" {
  expect after("{move_fridge}5u").screen.contains("All 8 8 0")
  expect after("{move_fridge}4a5u").screen == after("{move_fridge}5").screen
}

test "a baseline that can't cook the orders isn't given easier ones" {
  screen = after("{move_fridge}lsWok\r3\r, Wok\r5").screen
  expect screen.contains("The baseline can't cook these orders. There's no station named Wok.")
}

test "the first layout that's walked or rearranged is the baseline, if it can cook the orders" {
  expect after(each(".", move_fridge, "{move_fridge}\rl\r1.")).plan.baseline == galley().room
  expect after("2x{each("1.", move_fridge)}").plan.baseline is none
}

test "an edit that's undone after a walk is compared with the layout that was walked" {
  expect after("2lx1.2u5").screen.contains("All 6 8 +2")
}

fn new_file() -> Plan { Plan { room: Layout.bare(12, 7), work: Jobs {} } }

// This leaves Layout's cursor on the grill.
const enter_toast = "cllllsGrill\r3aToast: Grill*2\r4a"

test "the layout that Compare showed is still before, once a station has been added" {
  looked = after("{enter_toast}5", new_file())
  expect looked.screen.contains("All 3 3 0")

  screen = after("2llsGrill\r5", looked.plan).screen
  expect screen.contains("All 3 1 -2")
  expect screen.contains("Now: 2 fewer steps and the same waits. Done on turn 3, against 5 before.")
}

test "a station that's added before the first look is in both layouts" {
  expect after("{enter_toast}2hhsGrill\r5", new_file()).screen.contains("All 1 1 0")
}

test "undoing a carry doesn't take back a baseline that Compare has shown" {
  carried = "{enter_toast}2\rh\r5"
  expect after(carried, new_file()).screen.contains("All 3 2 -1")
  expect after("{carried}2uhsGrill\r5", new_file()).screen.contains("All 3 1 -2")
}

test "looking at Compare leaves nothing to undo" {
  expect after("2lx5u").plan == Plan { ..galley(), baseline: sketch(["X...F", "1...."]) }
}

// Each of these starts and ends in Layout, with the cursor at the top left.
table Errand   | keys: Str {
  draw         | "j k"
  carry        | "ll\rj\rkhh"
  add_order    | "4a2"
  remove_order | "4x2"
  walk         | "1.2"
  look         | "52"
  replace      | "5b2"
  swap         | "5s2"
  undo         | "u"
}

// The layouts that a plan should have, from the words of NOTES.md. Every one of them can cook the
// orders, if there are any.
data Layouts { room: Layout, baseline: Layout? = none, orders: Int = 0 }

data PlainHistory {
  now: Layouts,
  edits: List<(Errand, Layouts)> = [],
  shown: List<Layout> = [],
  is_walked: Bool = false,
}

fn PlainHistory.look(edit self) {
  if @now.orders == 0 { return }

  before = copy @now.baseline else @now.room
  @now.baseline = before
  @shown.push(before)
}

fn PlainHistory.undo(edit self) {
  (errand, before) = @edits.pop() else return
  (@now.room, @now.orders) = (before.room, before.orders)
  is_kept = @is_walked or @shown.any(room => room == @now.baseline)
  if errand is :replace | :swap or (errand is :carry and not is_kept) {
    @now.baseline = before.baseline
  }
}

fn PlainHistory.run(edit self, errand: Errand) {
  if errand is :replace | :swap { @look() }

  before = copy @now
  needs_baseline = before.baseline is none and before.orders > 0
  match errand {
    :draw => {
      corner = Square { x: 0, y: 1 }
      @now.room.tiles.set(corner, if before.room.is_floor(corner) { :counter } else { :floor })
    }
    :carry => {
      if needs_baseline { @now.baseline = before.room }
      @now.room.exchange(Square { x: 2, y: 0 }, Square { x: 2, y: 1 })
    }
    :add_order => @now.orders += 1
    :remove_order => if before.orders > 0 { @now.orders -= 1 }
    :replace => @now.baseline = before.room
    :swap => if before.baseline is some(room) {
      @now = Layouts { ..before, room, baseline: before.room }
    }
    :walk => {
      if needs_baseline { (@now.baseline, @is_walked) = (before.room, true) }
      return
    }
    :look => return @look()
    :undo => return @undo()
  }

  if @now != before { @edits.push((errand, before)) }
  if errand is :replace | :swap { @look() }
}

test "a baseline that Compare has shown changes only by b, s or undoing one of those" (seed: u32) {
  room = sketch(["1.F", "..#"])
  var rng = random.new(seed), plain = PlainHistory { now: Layouts { room } }
  var opened = OpenPlan.new(Plan { room, work: Jobs { ..one_each(["Fridge"]), orders: [] } })
  for _ in 0..20 {
    errand = Errand.all.get(rng.below(14)) else Errand.undo
    plain.run(errand)
    _ = opened.press(errand.keys)
    plan = opened.state.plan
    expect plan.room == plain.now.room and plan.work.orders.size == plain.now.orders
    expect plan.baseline == plain.now.baseline
  }
}

// Cooks 1 and 3 both want a grill. In the baseline there's only one, so cook 3 has to queue.
fn second_grill() -> Plan {
  var work = one_each(["Grill*5", "Grill"])
  work.orders[1].cook = 3
  Plan { room: sketch(["G.1.3...G"]), work, baseline: sketch(["G1.3....#"]) }
}

test "the comparison shows each cook's own counts, and each layout's own worn paths" {
  screen = after("5", second_grill()).screen
  expect screen.contains("1 0 1 +1 0 0 0") and screen.contains("3 2 3 +1 3 0 -3")
  expect screen.contains("All 2 4 +2 3 0 -3")
  expect screen.contains("Now: 2 more steps and 3 fewer waits.")
  expect screen.contains("│Gri · 3 ███│ │Gri · · · · Gri│")
}

test "the owner's row has her own latest counts, and nobody else's" {
  screen = after(".aaaaaar..aaaaaa5", second_grill()).screen
  expect screen.contains("1, by hand 1 2 0 │")

  var without_her = second_grill()
  without_her.work.orders[0].cook = 3
  expect after(".".repeat(20), without_her).screen.contains("Every dish is served")
  expect not after(".".repeat(20) + "5", without_her).screen.contains("by hand")
}

test "both of the comparison's maps mark a station while it's full" {
  plan = Plan { room: sketch(helpers.bakery), work: helpers.orders_of(["Bake"]) }
  (turn, oven) = each((1, "Ove"), (2, "Ov~"), (7, "Ov~"), (8, "Ov!"), (9, "Ov!"), (10, "Ove"))
  expect after("5r{".".repeat(turn)}", plan).screen.count(oven) == 2
}

const how_to_keep = "To keep it, press s, correct it in Layout, and press s here again."
const how_to_discard = "To discard it, and make the current layout the baseline, press b."

test "after a station is renamed, Compare says how to keep the first layout" {
  carry_fridge = "2j{"l".repeat(11)}\rjj{"h".repeat(6)}\r"
  rename_grill = "2{"l".repeat(9)}s{erase_line}Griddle\r"
  rewrite_burger = "3{down}\r{erase_line}Burger: Fridge, Griddle*4, Prep, Pass\r"
  renamed = after(rename_grill + rewrite_burger, after(carry_fridge, sample.plan()).plan).plan

  reason = "The baseline can't cook these orders. There's no station named Griddle."
  expect compared("", renamed).contains("{reason}\n{how_to_keep}\n{how_to_discard}\n")
  expect compared("5s{rename_grill}5s", renamed)
    .contains("Now: 154 fewer steps and 5 more waits. Done on turn 142, against 172 before.")
}

test "whatever stops the baseline, Compare's first advice mends it and loses neither layout" {
  (rows, correction): ([Str], Str) = each(
    (["X#..#", "1...."], "llllsFridge\r"),
    (["X#..F", "....."], "jc"),
    (["X#..F", "1#..."], "jlx"),
    (["X#^.F", "1...."], "llx"),
  )

  plan = Plan { ..galley(), room: sketch(["XF..#", "1...."]), baseline: sketch(rows) }
  expect after("5", plan).screen.contains("{how_to_keep}\n{how_to_discard}\n")
  expect after("5s2{correction}5s", plan).plan == Plan { ..plan, baseline: galley().room }
  expect after("5b", plan).plan == Plan { ..plan, baseline: plan.room }

  // Neither is any help while the current layout can't cook the orders.
  expect not after(each("5s", "2x5"), plan).screen.contains(each(how_to_keep, how_to_discard))
}

const to_oven = "2llllll"
const door_warning = "Not every Oven has a door."

test "an oven that's cleared and added again has its door, and so has a second one" {
  again = "{to_oven}xsoven\r"
  expect after(again, sample.plan()).screen.contains("Oven, door opens south")
  expect compared(again).contains("The layouts are the same")

  screen = compared("{again}llsOven\r")
  expect screen.contains(
    "Now: 44 fewer steps and 6 more waits. Done on turn 162, against 172 before."
  )
  expect not screen.contains("Not every")
}

test "a saving that comes of removing a door has a warning" {
  screen = compared("{to_oven}d")
  expect screen.contains(
    "Now: 20 fewer steps and 1 more wait. Done on turn 176, against 172 before."
  )
  expect screen.contains(door_warning) and marks(screen) == ""

  restored = compared("{to_oven}dd")
  expect restored.contains("The layouts are the same") and not restored.contains("Not every")
}

test "the warning gives the first name alphabetically, whatever its case and accents" {
  (first, later) = each(("Grill", "Oven"), ("bin", "Wok"), ("Étuve", "Evier"))
  (west, east) = each((first, later), (later, first))
  screen = after("2lls{west}\rls{east}\r52dhd5").screen
  expect screen.contains("Not every {first} has a door.") and screen.count("Not every") == 1
}

// Three rows of three, with some ovens that have lost their doors.
fn random_room(edit rng: random.Rng) -> Layout {
  rows = List.filled_by(3, _ => List.filled_by(3, _ => "...##1Gv<"[rng.below(9)]).utf8_lossy())
  var room = sketch(rows.map(row => row[..]))
  for square in room.stations_named("Oven") {
    if rng.below(2) == 0 { room.tiles.set(square, :station(Station { name: "Oven" })) }
  }

  room
}

// For each station of this name, in either layout, whether it has a door.
fn doors_of(name: Str, rooms: [Layout]) -> List<Bool> {
  rooms.flat_map(room => room.stations_named(name).map(square => room.door_of(square) is not none))
}

test "a new station has a door just if a namesake has, and a renamed one is as it was" (seed: u32) {
  var rng = random.new(seed)
  (room, baseline) = (random_room(edit rng), random_room(edit rng))
  square = Square { x: rng.below(3), y: rng.below(3) }
  name = ["Oven", "Oven", "Grill"][rng.below(3)]

  var expected = copy room
  if room.tiles.at(square) is :station(station) {
    expected.tiles.set(square, :station(Station { ..station, name }))
  } else {
    expected.tiles.set(square, :station(Station { name }))
    if doors_of(name, [room, baseline]).has(true) { expected.turn_door(square) }
  }

  keys = "2{"l".repeat(square.x)}{"j".repeat(square.y)}s{erase_line}{name}\r"
  plan = Plan { ..galley(), room, baseline }
  expect after(keys, plan).plan == Plan { ..plan, room: expected }
}

test "Compare warns just while some ovens have a door and others don't" (seed: u32) {
  var rng = random.new(seed)
  (room, baseline) = (random_room(edit rng), random_room(edit rng))
  doors = doors_of("Oven", [room, baseline])
  screen = after("5", Plan { room, work: one_each(["Oven"]), baseline }).screen
  expect screen.contains(door_warning) == (doors.has(true) and doors.has(false))
  expect not screen.contains("Not every Grill")
}

test "the comparison shows the idle turns that a second oven saves" {
  pizza = "3\r{erase_line}Pizza: Fridge, Prep*2, Oven*2+120, Pass\r"
  screen = compared("{pizza}5b2llllsOven\r")
  expect screen.contains(
    "│ Steps Waits Idle │\n│Cook before now change before now change before now change │"
  )
  expect screen.contains("All 438 462 +24 32 29 -3 1470 697 -773 │") and marks(screen) == ""
  expect screen.contains(
    "Now: 24 more steps and 3 fewer waits. Done on turn 448, against 702 before."
  )
}

test "the comparison shows the idle turns that a second rack saves" {
  pizza = "3\r{erase_line}Pizza: Fridge, Prep*2, Oven*2+30, Rack*1+60, Pass\r"
  racks = "2{"j".repeat(6)}lllllsRack\r5b2llsRack\r"
  screen = compared(pizza + racks)
  expect screen.contains("All 498 496 -2 22 22 0 887 525 -362 │")
  expect screen.contains(
    "Now: 2 fewer steps and the same waits. Done on turn 350, against 490 before."
  )
}

test "the owner's row has her idle turns" {
  plan = Plan { room: sketch(helpers.bakery), work: helpers.orders_of(["Bake"]) }
  keys = "{"a".repeat(10)}2x1  ..hh..  5"
  expect after(keys, plan).screen.contains("1, by hand 0 2 +2 0 0 0 6 4 -2 │")
}

test "there's no verdict until both layouts have served every dish" {
  expect after("{move_fridge}5{each("", "s")}r.....").screen.contains("Replaying: turn 5")
}

test "however she walks among dishes that cook alone, the screens show each turn" (seed: u32) {
  room = sketch(["v#G#v", ".1.2.", "G.3.C"])
  work = helpers.orders_of(["Bake Stew Bake Tea", "Stew Bake Brew", "Bake Stew"])
  var rng = random.new(seed), opened = OpenPlan.new(Plan { room, work })
  for _ in 0..60 {
    opened.session.send_keys(["h", "j", "k", "l", " ", ".", "\x7f"].get(rng.below(18)) else "a")
    screen = opened.render()
    :ready(walk) = opened.state.walk else panic("it can cook the orders")
    is_idle = walk.owner()?.is_idle() == true
    expect screen.contains("After turn {walk.state.turn} ")
    expect screen.contains("You're idle") == is_idle and not (is_idle and screen.contains("◆"))
  }
}

test "no keys break a screen of any size, and undo gets the plan back" (seed: u32) {
  var rng = random.new(seed), opened = OpenPlan.new(galley())
  keys = "12345hjklHJKLsdcxaubr.[]-+ \r\r\x1b\x7f".char_list().map(key => "{key}")
    + [up, down, left, right, "Tea: Pass\r"].map(key => "{key}")
  for _ in 0..100 {
    opened.session.send_keys(keys[rng.below(keys.size)])
    opened.session.advance(100ms)
    opened.session.resize((rng.below(90), rng.below(30)))
    _ = opened.render()
  }

  for _ in 0..100 { opened.state.undo() }
  expect opened.state.plan.room == galley().room and opened.state.plan.work == galley().work
}

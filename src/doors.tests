// The door that a new station gets, and Compare's warning about one that's missing.
import random
import ./app { Plan }
import ./grid { Square }
import ./helpers { marks, one_each }
import ./layout { Layout, Station }
import ./sample { sketch }
import ./screen_helpers { after, compared, erase_line, galley }

const to_oven = "2llllll"
const door_warning = "Not every Oven has a door."

// Three rows of three, with some ovens that have lost their doors.
fn random_room(edit rng: random.Rng) -> Layout {
  rows = List.filled_by(3, _ => List.filled_by(3, _ => "...##1Gv<"[rng.below(9)]).utf8_lossy())
  var room = sketch(rows.map(row => row[..]))
  for square in room.stations_named("Oven") {
    if rng.below(2) == 0 { room.tiles.set(square, :station(Station { name: "Oven" })) }
  }

  room
}

// For each station of this name, in either layout, whether it has a door.
fn doors_of(name: Str, rooms: [Layout]) -> List<Bool> {
  rooms.flat_map(room => room.stations_named(name).map(square => room.door_of(square) is not none))
}

test "an oven that's cleared and added again has its door, and so has a second one" {
  again = "{to_oven}xsoven\r"
  expect after(again, sample.plan()).screen.contains("Oven, door opens south")
  expect compared(again).contains("The layouts are the same")

  screen = compared("{again}llsOven\r")
  expect screen.contains(
    "Now: 44 fewer steps and 6 more waits. Done on turn 162, against 172 before."
  )
  expect not screen.contains("Not every")
}

test "the only oven forgets its door when it's cleared, unless the baseline has it too" {
  plan = Plan { room: sketch(["#v#", "1.."]), work: helpers.orders_of(["Pie"], ["Pie: Oven"]) }
  again = "2lxsOven\r"
  expect after(again, plan).plan.room.stations() == [Station { name: "Oven", door: none }]
  expect after("5{again}", plan).screen.contains("Oven, door opens south")
}

test "a saving that comes of removing a door has a warning" {
  screen = compared("{to_oven}d")
  expect screen.contains(
    "Now: 20 fewer steps and 1 more wait. Done on turn 176, against 172 before."
  )
  expect screen.contains(door_warning) and marks(screen) == ""

  restored = compared("{to_oven}dd")
  expect restored.contains("The layouts are the same") and not restored.contains("Not every")
}

test "the warning about doors gives the first name alphabetically, whatever its case and accents" {
  (first, later) = each(("Grill", "Oven"), ("bin", "Wok"), ("Étuve", "Evier"))
  (west, east) = each((first, later), (later, first))
  screen = after("2lls{west}\rls{east}\r52dhd5").screen
  expect screen.contains("Not every {first} has a door.") and screen.count("Not every") == 1
}

test "a new station has a door just if a namesake has, and a renamed one is as it was" (seed: u32) {
  var rng = random.new(seed)
  (room, baseline) = (random_room(edit rng), random_room(edit rng))
  square = Square { x: rng.below(3), y: rng.below(3) }
  name = ["Oven", "Oven", "Grill"][rng.below(3)]

  var expected = copy room
  if room.tiles.at(square) is :station(station) {
    expected.tiles.set(square, :station(Station { ..station, name }))
  } else {
    expected.tiles.set(square, :station(Station { name }))
    if doors_of(name, [room, baseline]).has(true) { expected.turn_door(square) }
  }

  keys = "2{"l".repeat(square.x)}{"j".repeat(square.y)}s{erase_line}{name}\r"
  plan = Plan { ..galley(), room, baseline }
  expect after(keys, plan).plan == Plan { ..plan, room: expected }
}

test "Compare warns just while some ovens have a door and others don't" (seed: u32) {
  var rng = random.new(seed)
  (room, baseline) = (random_room(edit rng), random_room(edit rng))
  doors = doors_of("Oven", [room, baseline])
  screen = after("5", Plan { room, work: one_each(["Oven"]), baseline }).screen
  expect screen.contains(door_warning) == (doors.has(true) and doors.has(false))
  expect not screen.contains("Not every Grill")
}

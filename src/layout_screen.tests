import ./sample { sketch }
import ./screen_helpers { after, erase_line, galley, move_fridge }

test "a station is carried to a new square, and the walk starts again" {
  typed = after("l2llll\rhhh\r1")
  expect typed.plan.room == sketch(["XF..#", "1...."]) and typed.screen.contains("After turn 0")
}

test "a move can be put back or undone" {
  expect after(each("2llll\rhhh\x1b", "2llll\rhhh\ru", "2u")).plan == galley()
}

test "looking at the layout doesn't disturb the walk" {
  expect after("l2ll\r1").screen.contains("After turn 1")
}

test "counters, cooks, ovens and floor space are added and cleared" {
  expect after("2xl l lsOven\rdjc]+").plan.room == sketch(["..#vF.", "1..2..", "......"])
}

test "a station takes the spelling that the plan has for it" {
  expect after("2lsfridge\r").plan.room == sketch(["XF..F", "1...."])
}

test "a station that's renamed keeps its door" {
  expect after("2lllldds{erase_line}Oven\r").plan.room == sketch(["X#..<", "1...."])
}

test "a bad name is refused, and typing it triggers no shortcuts" {
  typed = after("2lsq1x,\r")
  expect typed.plan == galley() and typed.screen.contains("A name can't be blank")
}

test "the cursor stays inside a room that shrinks" {
  expect after("2]lllll[").screen.contains("Fridge")
  expect after("2]lllll \ruu\r").plan == galley()
  expect after("2[").screen.contains("That wall can't come any closer.")
}

test "the layout says what would stop the rush" {
  expect after("2x").screen.contains("There's no station named Pass.")
}

test "an undo in the middle of carrying a station doesn't leave her holding a counter" {
  expect after("{move_fridge}\ruj\r").plan == galley()
}

test "whatever happens while she carries a thing, she puts down that thing or nothing" {
  from = Square { x: each(0..5), y: 0 }
  setup = "{move_fridge}h{"l".repeat(from.x)}"
  meanwhile = each("", "u", "5s2", "5b2", "3xu2", "4a2", "4a2uu", "1l2")
  picked_up = after(setup).plan.room.tiles.at(from)
  var room = after("{setup}{meanwhile}").plan.room
  if picked_up is not :floor and room.tiles.at(from) == picked_up {
    room.exchange(from, from.toward(:south))
  }

  expect after("{setup}\r{meanwhile}j\r").plan.room == room
}

test "the layout's keys say that d also removes a door" {
  expect after("2").screen.contains("d turn or remove its door\n")
}

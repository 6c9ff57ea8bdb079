import ./app { Plan }
import ./helpers { one_each, screen_after }
import ./sample { sketch }

fn galley() -> Plan {
  Plan { room: sketch(["X#..F", "1...."]), work: one_each(["Fridge, Pass"]) }
}

data Typed { plan: Plan, screen: Text }

fn after(keys: Str, plan: Plan = galley()) -> Typed {
  var state = App.new(plan)
  var view = View.new(state)
  screen =
    screen_after(keys, (edit provider) => with ui.View = edit provider { view.show(edit state) })
  Typed { plan: state.plan, screen }
}

test "a station is carried to a new square, and the walk starts again" {
  typed = after("l2llll\rhhh\r1")
  expect typed.plan.room == sketch(["XF..#", "1...."]) and typed.screen.contains("After turn 0")
}

test "a move can be put back or undone" {
  expect after(each("2llll\rhhh\x1b", "2llll\rhhh\ru", "2u")).plan == galley()
}

test "looking at the layout doesn't disturb the walk" {
  expect after("l2ll\r1").screen.contains("After turn 1")
}

test "counters, cooks, ovens and floor space are added and cleared" {
  expect after("2xl l lsOven\rdjc]+").plan.room == sketch(["..#vF.", "1..2..", "......"])
}

test "a station takes the spelling that the plan has for it" {
  expect after("2lsfridge\r").plan.room == sketch(["XF..F", "1...."])
}

test "a bad name is refused, and typing it triggers no shortcuts" {
  typed = after("2lsq1x,\r")
  expect typed.plan == galley() and typed.screen.contains("A name can't be blank")
}

test "the cursor stays inside a room that shrinks" {
  expect after("2]lllll[").screen.contains("Fridge")
  expect after("2]lllll \ruu\r").plan == galley()
  expect after("2[").screen.contains("That wall can't come any closer.")
}

test "the layout says what would stop the rush" {
  expect after("2x").screen.contains("There's no station named Pass.")
}

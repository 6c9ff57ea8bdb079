import ./sample

const by_hand =
  `{"layout": {"rows": ["..#"], "stations": [{"name": "Oven", "x": 2, "y": 0, "door": "west"}],`
    + `"cooks": [{"number": 1, "x": 0, "y": 0}]},`
    + `"recipes": ["Pie: Oven*2"], "orders": [{"dish": "Pie", "cook": 1}]}`

fn refusal(right: Str, wrong: Str) -> Text {
  _ = decode(by_hand.replace(right, wrong)) catch e { return e.reason }
  "accepted"
}

test "a plan can be written by hand" {
  plan = decode(by_hand)
  expect plan.room == sample.sketch(["1.<"]) and plan.work.tasks_for(1).size == 1
}

test "a plan reads back the same, with any name that can be typed" (typed: Text, x: u8, y: u8) {
  var plan = sample.plan()
  name = jobs.parse_name(typed) catch _ { "Crêpe \"pan\"" }
  plan.room.tiles.set(Square { x: x % 12, y: y % 7 }, :station(Station { name }))
  plan.work.add_recipe(jobs.parse_recipe("New {name}: {name}*2"))
  expect decode(encode(plan)) == plan
}

test "an oven's door reads back on the same side" {
  plan = Plan { room: sample.sketch(["^>v<"]), work: Jobs {} }
  expect decode(encode(plan)) == plan
}

test "a plan that makes no sense is refused, with the reason" {
  expect refusal(`["..#"]`, each(`[]`, `[""]`, `["..#", "."]`))
    == "The rows have to make a rectangle."
  expect refusal("..#", ".?#") == "A row can hold only # and . characters."
  expect refusal(`"x": 2`, `"x": -1`) == "x -1, y 0 is outside the room."
  expect refusal(`"x": 2`, `"x": 0`) == "Two things are at x 0, y 0."
  expect refusal(`"cooks": [`, `"cooks": [{"number": 1, "x": 1, "y": 0},`)
    == "Two cooks have the number 1."
  expect refusal("Pie:", "Tart:") == "There's no recipe for Pie."
  expect refusal("*2", "*0").contains("from 1 to 999")
  expect refusal(`"Oven"`, `" "`).contains("can't be blank")
  expect refusal(`"cook": 1`, `"cook": 0`).contains("orders[0].cook")
  expect refusal("door", "dor").contains("stations[0]")
}

import ./helpers { one_each }
import ./sample { sketch }

test "a rush needs orders, their cooks and their stations" {
  expect check(sketch(["1F"]), Jobs {}) fails :no_orders
  expect check(sketch(["1F"]), one_each(["Fridge", "Fridge"])) fails :missing_cook(2)
  expect check(sketch(["1F"]), one_each(["Fridge, Wok"])) fails :missing_station("Wok")
}

test "each cook has to reach their own stations, and only those" {
  room = sketch(["F1#2X"])
  check(room, one_each(["Fridge", "Pass"]))
  expect check(room, one_each(["Fridge", "Fridge"])) fails :out_of_reach(2, "Fridge")
}

test "an oven needs floor for its door, and a square beside that to stand on" {
  expect check(sketch([each("1.^.", "1.#<")]), one_each(["Oven"])) fails :blocked_door("Oven")
  expect check(sketch(["1<"]), one_each(["Oven"])) fails :out_of_reach(1, "Oven")
  check(sketch([".1<"]), one_each(["Oven"]))
}

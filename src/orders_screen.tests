import ./screen_helpers { Typed, after, erase_line, left, right, up }

fn stack(typed: Typed) -> List<Text> {
  typed.plan.work.orders.map(order => "{order.dish}/{order.cook}")
}

test "a recipe is rewritten or removed, along with its orders" {
  expect stack(after("3\r{erase_line}Soup: Pass\r")) == ["Soup/1"]
  expect after("3xx\r4a").screen.contains("Write a recipe first.")
}

test "new orders are dealt to the cooks in turn" {
  expect stack(after("2llc4aa")) == ["Dish 1/1", "Dish 1/2", "Dish 1/1"]
  expect stack(after("4xxc]a")) == ["Dish 1/1"]
}

test "an order's dish, cook and place in the stack can be changed" {
  setup = "2llc3aTea: Pass\raPie: Pass\r4a"
  expect stack(after("{setup}{right}c")) == ["Dish 1/1", "Tea/1"]
  expect stack(after("{setup}{left}[[")) == ["Pie/2", "Dish 1/1"]
  expect stack(after("{setup}{up}]]x")) == ["Dish 1/2"]
}

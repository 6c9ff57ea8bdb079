fn breakfast() -> Jobs {
  Jobs {
    recipes: [parse_recipe("Toast: Grill*3, Pass"), parse_recipe("Tea: Sink")],
    orders: [
      Order { dish: "Tea", cook: 1 },
      Order { dish: "Tea", cook: 2 },
      Order { dish: "Toast", cook: 1 },
    ],
  }
}

test "a recipe is read from one line, whatever its spacing" {
  recipe = parse_recipe(" Crème brûlée :Cold store,Oven * 12 ")
  expect recipe.stages == [Stage { station: "Cold store" }, Stage { station: "Oven", turns: 12 }]
  expect recipe.line() == "Crème brûlée: Cold store, Oven*12"
}

test "a line that isn't a recipe is refused" {
  expect parse_recipe(each("", "Toast", "Toast: ")) fails :no_stations
  expect parse_recipe(
    each(": Grill", "A: B,,C", "A: B,", "A: B: C", "A: \x1b", "A\nB: C")
  ) fails :bad_name
  expect parse_recipe(
    "A: B*{each("", "0", "-1", "1000", "x", "99999999999999999999")}"
  ) fails :bad_turns
}

test "a stage may have a cooking time, and is then written with both numbers" {
  recipe = parse_recipe("Stew: Pot*1+999, Oven * 2 + 1, Pass")
  expect recipe.stages[0] == Stage { station: "Pot", turns: 1, cooking: 999 }
  expect recipe.line() == "Stew: Pot*1+999, Oven*2+1, Pass"
}

test "anything after a star but turns of work, or of work and cooking, is refused" {
  numbers =
    each("2+0", "2+1000", "2+", "+6", "2+3+4", "0+6", "1000+6", "2++6", "+2+6", "2+6*2", "+")
  expect parse_recipe("Bake: Oven*{numbers}") fails :bad_turns
}

test "a plus before the star, or with none, is part of a name" {
  expect parse_recipe("Egg: Salt+Pepper*2, Oven+6").stages
    == [Stage { station: "Salt+Pepper", turns: 2 }, Stage { station: "Oven+6" }]
}

test "a cook's tasks are their own orders, from the top, in recipe order" {
  tasks = breakfast().tasks_for(1).map(task => "{task.order} {task.dish} {task.stage.line()}")
  expect tasks == ["0 Tea Sink", "2 Toast Grill*3", "2 Toast Pass"]
  expect breakfast().tasks_for(3).is_empty()
}

test "two recipes can't share a name" {
  var work = breakfast()
  expect work.add_recipe(parse_recipe("Tea: Pass")) fails :name_taken
  expect work.replace_recipe(0, parse_recipe("Tea: Pass")) fails :name_taken
  expect work == breakfast()
}

test "orders follow a recipe that's renamed, and go with one that's removed" {
  var work = breakfast()
  work.replace_recipe(1, parse_recipe("Chai: Sink*2"))
  expect work.orders.map(order => order.dish) == ["Chai", "Chai", "Toast"]
  work.remove_recipe(1)
  expect work.orders == [Order { dish: "Toast", cook: 1 }]
}

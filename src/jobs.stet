// The work of a rush: the recipes and the stack of orders. Nothing here depends on a layout.
import unicode
import ./layout { CookNumber }

pub type Turns = Int where 1 <= it <= 999

// One station in a recipe. With `cooking`, the dish is left there alone for that long, and it takes
// `turns` of work to load and as many to unload.
pub data Stage { station: Text, turns: Turns = 1, cooking: Turns? = none }

pub data Recipe { name: Text, stages: List<Stage> }
pub data Order { dish: Text, cook: CookNumber }
pub data Jobs { recipes: List<Recipe> = [], orders: List<Order> = [] }

// `load` holds the turns for which the dish then cooks.
pub type Action = work | load(Turns) | unload

// One visit to a station, for a stage of one order. `order` is that order's position in the stack.
pub data Task { order: Size, dish: Text, stage: Stage, action: Action }

pub table RecipeProblem | message: Str {
  no_stations           | "Write the dish, a colon and its stations, as in Toast: Fridge, Grill*3, Pass"
  bad_name              | "A name can't be blank, or hold a comma, a colon, a star or a control character."
  bad_turns             | "After a star, write from 1 to 999 turns of work, as in Oven*2, or add from 1 to 999 of cooking alone, as in Oven*2+120."
  name_taken            | "There's already a recipe with that name."
}

// Trims the name of a dish or a station, and refuses one that a recipe's line couldn't hold.
pub fn parse_name(typed: Str) -> Text {
  name = unicode.trim(typed)
  if name.is_empty() or name.char_list().any(c => c is ',' | ':' | '*' or c.is_unsafe_to_print()) {
    fail RecipeProblem.bad_name
  }

  name
}

fn parse_turns(typed: Str) -> Turns {
  number = typed.trim().parse_digits(10) else fail RecipeProblem.bad_turns
  Turns.of(number) else fail RecipeProblem.bad_turns
}

fn parse_stage(typed: Str) -> Stage {
  (name, after_star) = typed.cut('*')
  station = parse_name(name)
  numbers = after_star else return Stage { station }
  (work, after_plus) = numbers.cut('+')
  turns = parse_turns(work)
  cooking = after_plus else return Stage { station, turns }
  Stage { station, turns, cooking: parse_turns(cooking) }
}

// Reads a line such as "Toast: Fridge, Grill*3, Pass", where the grill takes three turns.
pub fn parse_recipe(line: Str) -> Recipe {
  (name, some(stations)) = line.cut(':') else fail RecipeProblem.no_stations
  if stations.is_blank() { fail RecipeProblem.no_stations }
  Recipe { name: parse_name(name), stages: stations.split(',').map(part => parse_stage(part)) }
}

pub fn Stage.line(self) -> Text {
  if @cooking is some(cooking) { return "{@station}*{@turns}+{cooking}" }
  if @turns == 1 { @station } else { "{@station}*{@turns}" }
}

pub fn Recipe.line(self) -> Text { "{@name}: {@stages.map(stage => stage.line()).join(", ")}" }

pub fn Recipe.stations(self) -> List<Text> { @stages.map(stage => stage.station) }

pub fn Jobs.add_recipe(edit self, take recipe: Recipe) {
  if @recipes.any(other => other.name == recipe.name) { fail RecipeProblem.name_taken }
  @recipes.push(recipe)
}

// The recipe keeps its orders, even under a new name.
pub fn Jobs.replace_recipe(edit self, at: Size, take recipe: Recipe) {
  former = @recipes[at].name
  if recipe.name != former and @recipes.any(other => other.name == recipe.name) {
    fail RecipeProblem.name_taken
  }

  for edit order in @orders {
    if order.dish == former { order.dish = recipe.name }
  }

  @recipes[at] = recipe
}

// Its orders go with it.
pub fn Jobs.remove_recipe(edit self, at: Size) {
  removed = @recipes.remove(at)
  @orders.retain(order => order.dish != removed.name)
}

// The stages of the recipe that has this name.
spec fn stages_of(recipes: [Recipe], dish: Str) -> [Stage] {
  at = recipes.find_where(recipe => recipe.name == dish) else return []
  recipes[at].stages
}

// A stage with a cooking time takes a visit to load and then one to unload. Any other takes one.
spec fn visits_of(stages: [Stage]) -> [(Stage, Action)] {
  stage = stages.last() else return []
  visits_of(stages[..stages.size - 1])
    + if stage.cooking is some(cooking) {
      [(stage, Action.load(cooking)), (stage, Action.unload)]
    } else {
      [(stage, Action.work)]
    }
}

// The visits that these tasks give to one order, in the order in which they'd be made.
spec fn visits_for(tasks: [Task], position: Int) -> [(Stage, Action)] {
  tasks.filter(task => task.order == position).map(task => (task.stage, task.action))
}

pub spec fn are_in_stack_order(tasks: [Task]) -> Bool {
  every i in 0..tasks.size {
    every j in 0..i { tasks[j].order <= tasks[i].order }
  }
}

// These are tasks of the cook's own orders, listed an order at a time from the top of the stack.
// Each of those orders has every stage of its recipe once, in recipe order.
pub spec fn are_tasks_of(work: Jobs, cook: Int, tasks: [Task]) -> Bool {
  opaque

  every task in tasks {
    task.order < work.orders.size
      and work.orders[task.order].cook == cook
      and work.orders[task.order].dish == task.dish
  }
    and are_in_stack_order(tasks)
    and every position, order in work.orders {
      if order.cook == cook {
        visits_for(tasks, position) == visits_of(stages_of(work.recipes, order.dish))
      }
    }
}

fn Recipe.visits(self) -> List<(Stage, Action)> {
  claim result == visits_of(@stages)

  var visits = List<(Stage, Action)>()
  for stage in @stages {
    if stage.cooking is some(cooking) {
      visits.push((stage, :load(cooking)))
      visits.push((stage, :unload))
    } else {
      visits.push((stage, :work))
    }
  }

  visits
}

// All that one cook has to do: their orders from the top of the stack, each in recipe order.
pub fn Jobs.tasks_for(self, cook: CookNumber) -> List<Task> {
  claim are_tasks_of(self, cook, result) and are_in_stack_order(result)

  var tasks = List<Task>()
  for position, order in @orders {
    invariant every task in tasks {
      task.order < position
        and @orders[task.order].cook == cook
        and @orders[task.order].dish == task.dish
    }

    invariant every at in 0..position {
      if @orders[at].cook == cook {
        visits_for(tasks, at) == visits_of(stages_of(@recipes, @orders[at].dish))
      }
    }

    if order.cook != cook { continue }
    recipe =
      @recipes.first_where(each => each.name == order.dish) else panic("every order has a recipe")
    tasks.append(recipe.visits()
      .map(((stage, action)) => Task { order: position, dish: order.dish, stage, action }))
  }

  tasks
}

// The cooks who have orders, lowest number first.
pub fn Jobs.cooks(self) -> List<CookNumber> {
  claim every order in @orders { result.has(order.cook) }
  claim every number in result {
    any order in @orders { order.cook == number }
  }

  claim every i in 0..result.size {
    every j in 0..i { result[j] < result[i] }
  }

  Set.of(@orders.map(order => order.cook)).keys().sorted()
}

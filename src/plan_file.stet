// A plan as JSON, in a form that's easy to read and to write by hand.
import json { Json }
import ./app { Plan }
import ./grid { Direction, Square }
import ./jobs { Jobs, Order }
import ./layout { CookNumber, Layout, Station, Tile }

data SavedStation { name: Text, x: Int, y: Int, door: Direction? = none }
data SavedCook { number: CookNumber, x: Int, y: Int }

// In `rows`, # is a counter and . is floor. Stations and cooks replace the squares that they're on.
data SavedLayout {
  rows: List<Text>,
  stations: List<SavedStation> = [],
  cooks: List<SavedCook> = [],
}

data SavedPlan {
  layout: SavedLayout,
  recipes: List<Text> = [],
  orders: List<Order> = [],
  baseline: SavedLayout? = none,
}

SavedPlan is Json { is_saved = true }

pub data Invalid { reason: Text }

fn saved_layout(room: Layout) -> SavedLayout {
  var saved = SavedLayout { rows: List.filled(room.tiles.height, Text()) }
  for square in room.tiles.squares() {
    Square { x, y } = square
    saved.rows[y].push(if room.is_floor(square) { '.' } else { '#' })
    match room.tiles.at(square) {
      :floor | :counter => {}
      :start(number) => saved.cooks.push(SavedCook { number, x, y })
      :station(Station { name, door }) => saved.stations.push(SavedStation { name, x, y, door })
    }
  }

  saved
}

pub fn encode(plan: Plan) -> Text {
  saved = SavedPlan {
    layout: saved_layout(plan.room),
    recipes: plan.work.recipes.map(recipe => recipe.line()),
    orders: plan.work.orders,
    baseline: plan.baseline.map(room => saved_layout(room)),
  }

  json.pretty(json.encode(saved)) + "\n"
}

fn read_rows(rows: [Text]) -> Layout {
  if rows.is_empty() or rows.any(row => row.is_empty() or row.size != rows[0].size) {
    fail Invalid { reason: "The rows have to make a rectangle." }
  }

  var room = Layout.bare(rows[0].size, rows.size)
  for square in room.tiles.squares() {
    match rows[square.y][square.x] {
      '.' => {}
      '#' => room.tiles.set(square, :counter)
      else => fail Invalid { reason: "A row can hold only # and . characters." }
    }
  }

  room
}

fn read_layout(saved: SavedLayout) -> Layout {
  var placed = List<(Square, Tile)>()
  for SavedStation { name, x, y, door } in saved.stations {
    placed.push((Square { x, y }, :station(Station { name: jobs.parse_name(name), door })))
  }

  var numbers = Set<Int>()
  for SavedCook { number, x, y } in saved.cooks {
    if numbers.has(number) {
      fail Invalid { reason: "Two cooks have the number {number}." }
    }

    numbers.add(number)
    placed.push((Square { x, y }, :start(number)))
  }

  var room = read_rows(saved.rows), taken = Set<Square>()
  for (square, tile) in placed {
    position = "x {square.x}, y {square.y}"
    if not room.tiles.has(square) { fail Invalid { reason: "{position} is outside the room." } }
    if taken.has(square) { fail Invalid { reason: "Two things are at {position}." } }
    taken.add(square)
    room.tiles.set(square, tile)
  }

  room
}

fn read_plan(saved: SavedPlan) -> Plan {
  var work = Jobs { orders: saved.orders }
  for line in saved.recipes {
    work.add_recipe(jobs.parse_recipe(line)) catch e {
      fail Invalid { reason: "In \"{line}\": {e.message}" }
    }
  }

  for order in work.orders {
    if not work.recipes.any(recipe => recipe.name == order.dish) {
      fail Invalid { reason: "There's no recipe for {order.dish}." }
    }
  }

  var plan = Plan { room: read_layout(saved.layout), work }
  if saved.baseline is some(baseline) { plan.baseline = read_layout(baseline) }
  plan
}

pub fn decode(bytes: [u8]) -> Plan {
  saved = json.decode_strict<SavedPlan>(bytes) catch e { fail Invalid { reason: "{e}" } }
  read_plan(saved) catch jobs.RecipeProblem(e) { fail Invalid { reason: e.message } }
}

import ./jobs { Jobs, Order }

// One order for each line of stations. The first is cook 1's, the second is cook 2's, and so on.
pub fn one_each(lines: [Str]) -> Jobs {
  var work = Jobs {}
  for at, line in lines {
    dish = "Dish {at + 1}"
    work.add_recipe(jobs.parse_recipe("{dish}: {line}"))
    work.orders.push(Order { dish, cook: at + 1 })
  }

  work
}

pub const bakery: [Str] = ["#v###", "..1..", "####C"]

const bakery_menu: [Str] = ["Bake: Oven*2+6", "Tea: Coffee", "Brew: Coffee*9", "Stew: Grill*1+3"]

pub const one_rack: [Str] = ["#v###", "..1..", "##R##"]

pub const rack_menu: [Str] = [
  "Pie: Oven*2+3, Rack*1+12",
  "Tart: Rack*1+12",
  "Bake: Oven*2+3",
  "Bun: Oven*2+3, Rack",
  "Slice: Rack*12",
  "Flan: Coffee*5, Rack*1+12",
  "Tea: Coffee",
  "Loaf: Rack*1+12, Oven*2+3",
]

// Cook 2 shares the rack, from an alcove with a coffee machine of its own.
pub const shared_rack: [Str] = ["#v####C", "..1....", "###R###", "###2C##"]

// Each line names one cook's orders, as in "Bake Tea". The first line is cook 1's.
pub fn orders_of(lines: [Str], menu: [Str] = bakery_menu) -> Jobs {
  var work = Jobs {}
  for line in menu { work.add_recipe(jobs.parse_recipe(line)) }

  for at, line in lines {
    for dish in line.words() { work.orders.push(Order { dish, cook: at + 1 }) }
  }

  work
}

// The marks of hidden squares in this text, with all of each kind together.
pub fn marks(screen: Str) -> Text {
  ["◀", "▲", "▶", "▼"].map(mark => mark.repeat(screen.count(mark))).join("")
}

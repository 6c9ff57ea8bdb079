import ./jobs { Jobs, Order }

// One order for each line of stations. The first is cook 1's, the second is cook 2's, and so on.
pub fn one_each(lines: [Str]) -> Jobs {
  var work = Jobs {}
  for at, line in lines {
    dish = "Dish {at + 1}"
    work.add_recipe(jobs.parse_recipe("{dish}: {line}"))
    work.orders.push(Order { dish, cook: at + 1 })
  }

  work
}

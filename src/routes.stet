// Shortest routes across the squares that are open.
import ./grid { Direction, Grid, Square, are_neighbors }

spec fn is_open_at(is_open: Grid<Bool>, square: Square) -> Bool {
  is_open.has(square) and is_open.at(square)
}

// A square's distance, or -1 if it has none.
pub spec fn distance(steps: Grid<Size?>, square: Square) -> Int {
  if steps.has(square) and steps.at(square) is some(count) { count } else { -1 }
}

// A walk over open squares that ends at a goal.
spec fn is_route(is_open: Grid<Bool>, goals: [Square], route: [Square]) -> Bool {
  route.size > 0
    and goals.has(route[route.size - 1])
    and every square in route { is_open_at(is_open, square) }
    and every i in 1..route.size { are_neighbors(route[i - 1], route[i]) }
}

// Every open neighbor has a distance, which is at most one more than this square's.
spec fn has_spread(is_open: Grid<Bool>, steps: Grid<Size?>, square: Square) -> Bool {
  every next: Square {
    if are_neighbors(square, next) and is_open_at(is_open, next) {
      0 <= distance(steps, next) <= distance(steps, square) + 1
    }
  }
}

// Only open squares have distances. The goals have 0, and any other has a neighbor with one less.
spec fn leads_to_goals(is_open: Grid<Bool>, goals: [Square], steps: Grid<Size?>) -> Bool {
  every square: Square {
    if distance(steps, square) >= 0 { is_open_at(is_open, square) }
  }
    and every square: Square {
      (distance(steps, square) == 0) == (goals.has(square) and is_open_at(is_open, square))
    }
    and every square: Square {
      if distance(steps, square) > 0 {
        any next: Square {
          are_neighbors(square, next) and distance(steps, next) == distance(steps, square) - 1
        }
      }
    }
}

spec fn are_distances(is_open: Grid<Bool>, goals: [Square], steps: Grid<Size?>) -> Bool {
  leads_to_goals(is_open, goals, steps) and every square: Square {
    if distance(steps, square) >= 0 { has_spread(is_open, steps, square) }
  }
}

// No route is missed, and none is shorter than its first square's distance.
pub proof fn no_route_is_shorter(
  is_open: Grid<Bool>,
  goals: [Square],
  steps: Grid<Size?>,
  route: [Square],
) {
  require are_distances(is_open, goals, steps), is_route(is_open, goals, route)
  claim 0 <= distance(steps, route[0]) <= route.size - 1

  if route.size > 1 { no_route_is_shorter(is_open, goals, steps, route[1..]) }
}

// The fewest steps from each square to the nearest goal, or none where there's no route.
pub fn distances(is_open: Grid<Bool>, goals: [Square]) -> Grid<Size?> {
  claim result.width == is_open.width and result.height == is_open.height
  claim are_distances(is_open, goals, result)

  var steps = grid.filled<Size?>(is_open.width, is_open.height, none)
  var frontier = goals.filter(goal => is_open.has(goal) and is_open.at(goal))
  for at, goal in frontier {
    invariant every square: Square {
      distance(steps, square) == if frontier[..at].has(square) { 0 } else { -1 }
    }

    steps.set(goal, 0)
  }

  var reached: Size = 0
  while not frontier.is_empty() {
    invariant leads_to_goals(is_open, goals, steps)
    invariant every square: Square { distance(steps, square) <= reached }
    invariant every square: Square { frontier.has(square) == (distance(steps, square) == reached) }
    invariant every square: Square {
      if 0 <= distance(steps, square) < reached { has_spread(is_open, steps, square) }
    }

    reached += 1
    frontier = spread(is_open, edit steps, frontier, reached)
  }

  steps
}

// `after` is `before` with the distance `count` given to the squares in `added`, which were open
// and had none.
spec fn has_added(
  is_open: Grid<Bool>,
  before: Grid<Size?>,
  after: Grid<Size?>,
  added: [Square],
  count: Int,
) -> Bool {
  after.width == is_open.width
    and after.height == is_open.height
    and every square in added { is_open_at(is_open, square) and distance(before, square) < 0 }
    and every square: Square {
      distance(after, square) == if added.has(square) { count } else { distance(before, square) }
    }
}

// Gives the distance `count` to each open square beside the frontier that has none, and lists them.
fn spread(
  is_open: Grid<Bool>,
  edit steps: Grid<Size?>,
  frontier: [Square],
  count: Size,
) -> List<Square> {
  require steps.width == is_open.width and steps.height == is_open.height
  claim has_added(is_open, old steps, steps, result, count)
  claim every next in result {
    any square in frontier { are_neighbors(square, next) }
  }

  claim every square in frontier {
    every next: Square {
      if are_neighbors(square, next) and is_open_at(is_open, next) { distance(steps, next) >= 0 }
    }
  }

  var added = List<Square>()
  for at, square in frontier {
    invariant has_added(is_open, old steps, steps, added, count)
    invariant every next in added {
      any each in frontier { are_neighbors(each, next) }
    }

    invariant every each in frontier[..at] {
      every next: Square {
        if are_neighbors(each, next) and is_open_at(is_open, next) { distance(steps, next) >= 0 }
      }
    }

    for direction in Direction.all {
      next = square.toward(direction)
      if is_open.has(next) and is_open.at(next) and steps.at(next) is none {
        steps.set(next, count)
        added.push(next)
      }
    }
  }

  added
}

// This step is the first of a shortest route.
pub spec fn leads_closer(steps: Grid<Size?>, from: Square, direction: Direction) -> Bool {
  distance(steps, from) > 0 and distance(steps, from.toward(direction)) == distance(steps, from) - 1
}

pub spec fn are_in_order(directions: [Direction]) -> Bool {
  every i in 0..directions.size {
    every j in 0..i { Int(directions[j]) < Int(directions[i]) }
  }
}

// The directions in which a shortest route to a goal begins. There are none to list if `from` is a
// goal itself, and no list at all if there's no route.
pub fn first_steps(is_open: Grid<Bool>, goals: [Square], from: Square) -> List<Direction>? {
  spec fewest = distances(is_open, goals)
  claim (result is none) == (distance(fewest, from) < 0)
  claim if result is some(directions) {
    directions.is_empty() == goals.has(from) and every direction in directions {
      distance(fewest, from.toward(direction)) == distance(fewest, from) - 1
    }
  }

  // None is left out, and they're in the order of Direction.
  claim if result is some(directions) {
    every direction: Direction {
      directions.has(direction) == leads_closer(fewest, from, direction)
    }
  }

  claim if result is some(directions) { are_in_order(directions) }

  steps = distances(is_open, goals)
  remaining = try steps.at(from)
  Direction.all.filter(direction => {
    next = from.toward(direction)
    steps.has(next) and steps.at(next) is some(count) and count == remaining - 1
  })
}

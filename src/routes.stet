// Shortest routes across the squares that are open.
import ./grid { Direction, Grid, Square }

// The fewest steps from each square to the nearest goal, or none where there's no route.
pub fn distances(is_open: Grid<Bool>, goals: [Square]) -> Grid<Int?> {
  var steps = grid.filled<Int?>(is_open.width, is_open.height, none)
  var queue = List<Square>()
  for goal in goals {
    if is_open.has(goal) and is_open.at(goal) {
      steps.set(goal, 0)
      queue.push(goal)
    }
  }

  var visited = 0
  while visited < queue.size {
    square = queue[visited]
    further = (steps.at(square) else panic("a queued square has a distance")) + 1
    for direction in Direction.all {
      next = square.toward(direction)
      if is_open.has(next) and is_open.at(next) and steps.at(next) is none {
        steps.set(next, further)
        queue.push(next)
      }
    }

    visited += 1
  }

  steps
}

// The directions in which a shortest route to a goal begins. There are none to list if `from` is a
// goal itself, and no list at all if there's no route.
pub fn first_steps(is_open: Grid<Bool>, goals: [Square], from: Square) -> List<Direction>? {
  steps = distances(is_open, goals)
  remaining = try steps.at(from)
  Direction.all.filter(direction => {
    next = from.toward(direction)
    steps.has(next) and steps.at(next) == remaining - 1
  })
}

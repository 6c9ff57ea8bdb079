type Coordinate = Int where 0 <= it < 5

fn floor(rows: [Str]) -> Grid<Bool> {
  var is_open = grid.filled(rows[0].size, rows.size, false)
  for square in is_open.squares() { is_open.set(square, rows[square.y][square.x] == '.') }
  is_open
}

const corner = Square { x: 0, y: 0 }

test "every way to begin a shortest route is offered" {
  expect first_steps(floor(["..", ".."]), [Square { x: 1, y: 1 }], corner) is some([:east, :south])
}

test "a route goes around what's closed, to the goal that's nearest on foot" {
  goals = [Square { x: 0, y: 2 }, Square { x: 3, y: 0 }]
  expect first_steps(floor(["....", "##.#", "...#"]), goals, corner) is some([:east])
}

test "being there isn't the same as having no route" {
  expect first_steps(floor([".#."]), [corner], corner) is some([])
  expect first_steps(floor([".#."]), [Square { x: each(1, 2, 3), y: 0 }], corner) is none
}

test "distances match a flood that spreads one square at a time" (
  closed: List<(Coordinate, Coordinate)>,
  ends: [(Coordinate, Coordinate); 2],
) {
  var is_open = grid.filled(5, 5, true)
  for (x, y) in closed { is_open.set(Square { x, y }, false) }
  goals = ends.map(((x, y)) => Square { x, y })
  steps = distances(is_open, goals)
  open = is_open.squares().filter(square => is_open.at(square))
  var wet = open.filter(square => goals.has(square))
  for round in 0..25 {
    expect wet == steps.squares().filter(square => steps.at(square) is some(n) and n <= round)
    wet = open.filter(square => wet.any(other => other == square or other.is_beside(square)))
  }
}

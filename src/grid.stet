// Squares, and a rectangle that holds a value for each.

// x counts from the left and y from the top.
pub data Square { x: Int, y: Int }

// Ties between routes are settled in this order.
pub table Direction | dx: Int | dy: Int {
  north             | 0       | -1
  east              | 1       | 0
  south             | 0       | 1
  west              | -1      | 0
}

pub fn Square.toward(self, direction: Direction) -> Square {
  Square { x: @x + direction.dx, y: @y + direction.dy }
}

pub spec fn are_neighbors(a: Square, b: Square) -> Bool {
  (a.x - b.x).abs() + (a.y - b.y).abs() == 1
}

pub fn Square.is_beside(self, other: Square) -> Bool {
  claim result == are_neighbors(self, other)

  (@x - other.x).abs() + (@y - other.y).abs() == 1
}

pub type Grid<T> { pub readonly width: Size, pub readonly height: Size, rows: List<List<T>> }
  claim @rows.size == @height and every row in @rows { row.size == @width }

pub fn filled<T: Copy>(width: Size, height: Size, value: T) -> Grid<T> {
  claim result.width == width and result.height == height
  claim every square: Square {
    if result.has(square) { identical(result.at(square), value) }
  }

  Grid { width, height, rows: List.filled(height, List.filled(width, value)) }
}

pub fn Grid.has(self, square: Square) -> Bool { 0 <= square.x < @width and 0 <= square.y < @height }

pub fn Grid.at(self, square: Square) -> read T {
  require @has(square)

  @rows[square.y][square.x]
}

pub fn Grid.set(edit self, square: Square, take value: T) {
  require @has(square)
  claim @width == old @width and @height == old @height
  claim identical(@at(square), value)
  claim every other: Square {
    if @has(other) and other != square { identical(@at(other), (old self).at(other)) }
  }

  @rows[square.y][square.x] = value
}

// Every square, in reading order.
pub fn Grid.squares(self) -> List<Square> {
  claim every square: Square { result.has(square) == @has(square) }

  var squares = List<Square>()
  for y in 0..@height {
    for x in 0..@width { squares.push(Square { x, y }) }
  }

  squares
}

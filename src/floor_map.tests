import ./sample { sketch }

fn drawn(cells: Grid<Cell>, size: (Int, Int), focus: Square = Square { x: 0, y: 0 }) -> Text {
  var session = ui.Session.new(size)
  session.render((edit provider) => with ui.View = edit provider { show("", cells, focus) }).text()
}

test "a layout shows its stations, counters, cooks and doors" {
  screen = drawn(of_layout(sketch(["Fv#", "1.."])), (20, 6))
  expect screen.contains("│FriOve███│") and screen.contains("│(1) ↓    │")
}

test "an arrow points the way that its door opens" {
  expect drawn(of_layout(sketch([">..<^"])), (20, 6)).contains("│Ove →  ← OveOve│")
  expect drawn(of_layout(sketch([".", "^"])), (20, 6)).contains("│ ↑ │")
}

test "a room that doesn't fit scrolls to the focus" {
  cells = of_layout(sketch(["F.....", "......", "......", ".....X"]))
  screen = drawn(cells, (11, 4), Square { x: 5, y: 3 })
  expect screen.contains("Pas") and not screen.contains("Fri")
}

test "it can be drawn at any size" {
  (columns, rows) = (each(0..10), each(0..6))
  screen = drawn(of_layout(sketch(["F.", ".X"])), (columns, rows))
  expect screen.contains("Fri") == (columns >= 5 and rows >= 3)
}

test "a square gets darker with steps, and shows the turns lost on it" {
  expect [0, 2, 3, 6, 12].map(steps => floor_cell(Wear { steps }).text)
    == ["", " · ", "░░░", "▒▒▒", "▓▓▓"]
  expect [9, 99, 100].map(waits => floor_cell(Wear { steps: 3, waits }).text)
    == ["░9░", "░99", "99+"]
}

expect fitted("冷蔵庫") == "冷 "

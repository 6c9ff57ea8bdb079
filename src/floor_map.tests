import ./helpers { marks }
import ./sample { sketch }

fn drawn(cells: Grid<Cell>, size: (Int, Int), focus: Square = Square { x: 0, y: 0 }) -> Text {
  map = FloorMap { title: "Kitchen", cells }
  var session = ui.Session.new(size)
  session
    .render((edit provider) => with ui.View = edit provider { _ = show([map], focus, :following) })
    .text()
}

test "a layout shows its stations, counters, cooks and doors" {
  screen = drawn(of_layout(sketch(["Fv#", "1.."])), (20, 6))
  expect screen.contains("│FriOve███│") and screen.contains("│(1) ↓    │")
}

test "an arrow points the way that its door opens" {
  expect drawn(of_layout(sketch([">..<^"])), (20, 6)).contains("│Ove →  ← OveOve│")
  expect drawn(of_layout(sketch([".", "^"])), (20, 6)).contains("│ ↑ │")
}

test "a room that doesn't fit scrolls to the focus" {
  cells = of_layout(sketch(["F.....", "......", "......", ".....X"]))
  screen = drawn(cells, (11, 4), Square { x: 5, y: 3 })
  expect screen.contains("Pas") and not screen.contains("Fri")
}

test "the border marks just the sides where squares are hidden" {
  cells = of_layout(sketch([".F.", "S.G", ".P."]))
  expect drawn(cells, (5, 3), Square { x: 1, y: 1 }) == "╭──▲╮\n◀   ▶\n╰──▼╯"
  expect marks(drawn(cells, (10, 4))) == "▶▼"
  expect marks(drawn(cells, (10, 4), Square { x: 2, y: 2 })) == "◀▲"
  expect marks(drawn(cells, (11, 4))) == "▼" and marks(drawn(cells, (10, 5))) == "▶"
  expect marks(drawn(cells, (11, 5))) == ""
}

test "a mark leaves the title whole, however narrow the room" {
  cells = of_layout(Layout.bare(each(1..12), 9))
  top = drawn(cells, (30, 5), Square { x: 0, y: 4 }).lines()[0]
  expect top.starts_with("╭ Kitchen ") and top.contains("▲") and top.trim().ends_with("╮")
}

test "a map can be drawn at any size" {
  (columns, rows) = (each(0..10), each(0..6))
  screen = drawn(of_layout(sketch(["F.", ".X"])), (columns, rows))
  expect screen.contains("Fri") == (columns >= 5 and rows >= 3)
}

test "a square gets darker with steps, and shows the turns lost on it" {
  expect [0, 2, 3, 6, 12].map(steps => floor_cell(Wear { steps }).text)
    == ["", " · ", "░░░", "▒▒▒", "▓▓▓"]
  expect [9, 99, 100].map(waits => floor_cell(Wear { steps: 3, waits }).text)
    == ["░9░", "░99", "99+"]
}

test "a full station keeps its mark, whatever its name" {
  (name, start) = each(("Oven", "Ov"), ("P", "P"), ("冷蔵庫", "冷"), ("A冷", "A"))
  (turns_left, mark) = each((1, "~"), (0, "!"))
  expect full_station(Cell { text: name }, Dish { cook: 1, order: 0, turns_left }).text
    == start + mark
}

expect fitted("冷蔵庫") == "冷 "

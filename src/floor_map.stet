// Draws a kitchen from above.
import unicode
import extra/term_ui as ui
import extra/tui { Style }
import ./grid { Direction, Grid, Square }
import ./layout { CookNumber, Layout, Tile }
import ./rush { Rush, Wear }

// A square is three columns wide, which leaves room for the start of a station's name.
const cell_width = 3

pub data Cell { text: Text, style: Style = Style {} }

const ink: tui.Color = :numbered(16)
const counter_style = Style { color: :numbered(240) }
const station_style = Style { color: ink, background: :numbered(152) }
const oven_style = Style { color: ink, background: :numbered(217) }
const open_door = Cell { text: "═══", style: Style { color: :numbered(231), background: :red } }
const goal = Cell { text: " ◆ ", style: Style { color: :green, bold: true } }

table arrow(direction: Direction) -> Str {
  :north => "↑"
  :east  => "→"
  :south => "↓"
  :west  => "←"
}

fn cook_cell(number: CookNumber) -> Cell {
  background: tui.Color = :numbered(if number == 1 { 28 } else { 26 })
  text = if number < 10 { "({number})" } else { "{number}" }
  Cell { text, style: Style { color: :numbered(231), background, bold: true } }
}

fn tile_cell(tile: Tile) -> Cell {
  match tile {
    :floor => Cell { text: "" }
    :counter => Cell { text: "███", style: counter_style }
    :start(number) => cook_cell(number)
    :station(station) => Cell {
      text: station.name,
      style: if station.door is none { station_style } else { oven_style },
    }
  }
}

// The kitchen before the rush, with an arrow wherever a door will open.
pub fn of_layout(room: Layout) -> Grid<Cell> {
  var cells = grid.filled(room.tiles.width, room.tiles.height, Cell { text: "" })
  for square in cells.squares() { cells.set(square, tile_cell(room.tiles.at(square))) }

  for square in cells.squares() {
    :station(station) = room.tiles.at(square) else continue
    direction = station.door else continue
    door = square.toward(direction)
    if cells.has(door) and room.tiles.at(door) is :floor {
      cells.set(door, Cell { text: " {arrow(direction)}", style: Style { color: :red } })
    }
  }

  cells
}

// The scale is fixed, so that two maps can be compared.
table worn_path(steps: Int) -> Cell {
  0      => Cell { text: "" }
  1..=2  => Cell { text: " · ", style: Style { color: :numbered(137) } }
  3..=5  => Cell { text: "░░░", style: Style { color: :numbered(137) } }
  6..=11 => Cell { text: "▒▒▒", style: Style { color: :numbered(172) } }
  else   => Cell { text: "▓▓▓", style: Style { color: :numbered(208) } }
}

// A square where cooks have waited shows how many turns they lost, on top of its worn path.
fn floor_cell(wear: Wear) -> Cell {
  path = worn_path(wear.steps)
  if wear.waits == 0 { return path }

  shade = path.text.char_list().first() else ' '
  text = match wear.waits {
    1..=9 => "{shade}{wear.waits}{shade}"
    10..=99 => "{shade}{wear.waits}"
    else => "99+"
  }

  Cell { text, style: Style { color: :red, bold: true } }
}

// The kitchen as it is now, with its worn paths. The squares in `goals` are marked.
pub fn of_rush(state: Rush, goals: [Square] = []) -> Grid<Cell> {
  var cells = of_layout(state.room)
  for square in cells.squares() {
    if state.has_open_door(square) {
      cells.set(square, open_door)
    } else if goals.has(square) {
      cells.set(square, goal)
    } else if state.room.is_floor(square) {
      cells.set(square, floor_cell(state.wear.at(square)))
    }
  }

  for cook in state.cooks {
    if cook.is_present() { cells.set(cook.square, cook_cell(cook.number)) }
  }

  cells
}

pub fn legend() {
  entries = [
    (worn_path(1), "1+"),
    (worn_path(3), "3+"),
    (worn_path(6), "6+"),
    (worn_path(12), "12+ steps"),
    (floor_cell(Wear { waits: 4 }), "turns waited"),
    (open_door, "open door"),
  ]
  var runs = List<tui.Run>()
  for (cell, meaning) in entries {
    runs.push(tui.Run { text: cell.text, style: cell.style })
    runs.push(tui.Run { text: " {meaning}  ", style: ui.theme().muted })
  }

  ui.styled_text(runs, wraps: false)
}

// Cuts or pads text to the width of a square.
fn fitted(text: Str) -> Text {
  var kept = ""
  for grapheme in unicode.graphemes(text) {
    if tui.display_width(kept + grapheme) > cell_width { break }
    kept.add(grapheme)
  }

  kept + " ".repeat(cell_width - tui.display_width(kept))
}

// The first of `shown` squares out of `total`, chosen to keep `focus` near the middle.
fn first_shown(focus: Int, shown: Int, total: Int) -> Int {
  (focus - shown / 2).clamp(0, max(total - shown, 0))
}

// Fills a panel with the cells. If they don't all fit, it shows those around `focus`.
pub fn show(title: Str, cells: Grid<Cell>, focus: Square) {
  ui.with_size((columns, rows) => {
    width = min(cells.width * cell_width + 2, columns)
    height = min(cells.height + 2, rows)
    ui.panel(title, width: :fixed(width), height: :fixed(height), () => ui.canvas((edit frame) => {
      left = first_shown(focus.x, frame.columns / cell_width, cells.width)
      top = first_shown(focus.y, frame.rows, cells.height)

      // Just after a room shrinks, the frame still has its earlier size.
      for y in 0..min(frame.rows, cells.height) {
        for x in 0..min(frame.columns / cell_width, cells.width) {
          cell = cells.at(Square { x: left + x, y: top + y })
          frame.put(x * cell_width, y, fitted(cell.text), cell.style)
        }
      }
    }))
  })
}

// Draws a kitchen from above.
import unicode
import extra/term_ui as ui
import extra/tui { Style }
import ./bookings { Dish }
import ./grid { Direction, Grid, Square }
import ./layout { CookNumber, Layout, Tile }
import ./rush { Rush, Wear }
import ./viewports { Extent, Scroll, Viewport }

// A square is three columns wide, which leaves room for the start of a station's name.
const cell_width = 3

pub data Cell { text: Text, style: Style = Style {} }

const ink: tui.Color = :numbered(16)
const counter_style = Style { color: :numbered(240) }
const station_style = Style { color: ink, background: :numbered(152) }
const oven_style = Style { color: ink, background: :numbered(217) }
const mark_style = Style { color: :yellow, bold: true }
const open_door = Cell { text: "═══", style: Style { color: :numbered(231), background: :red } }
const goal = Cell { text: " ◆ ", style: Style { color: :green, bold: true } }

table arrow(direction: Direction) -> Str {
  :north => "↑"
  :east  => "→"
  :south => "↓"
  :west  => "←"
}

fn cook_cell(number: CookNumber) -> Cell {
  background: tui.Color = :numbered(if number == 1 { 28 } else { 26 })
  text = if number < 10 { "({number})" } else { "{number}" }
  Cell { text, style: Style { color: :numbered(231), background, bold: true } }
}

fn tile_cell(tile: Tile) -> Cell {
  match tile {
    :floor => Cell { text: "" }
    :counter => Cell { text: "███", style: counter_style }
    :start(number) => cook_cell(number)
    :station(station) => Cell {
      text: station.name,
      style: if station.door is none { station_style } else { oven_style },
    }
  }
}

// The kitchen before the rush, with an arrow wherever a door will open.
pub fn of_layout(room: Layout) -> Grid<Cell> {
  var cells = grid.filled(room.tiles.width, room.tiles.height, Cell { text: "" })
  for square in cells.squares() { cells.set(square, tile_cell(room.tiles.at(square))) }

  for square in cells.squares() {
    :station(station) = room.tiles.at(square) else continue
    direction = station.door else continue
    door = square.toward(direction)
    if cells.has(door) and room.tiles.at(door) is :floor {
      cells.set(door, Cell { text: " {arrow(direction)}", style: Style { color: :red } })
    }
  }

  cells
}

// The scale is fixed, so that two maps can be compared.
table worn_path(steps: Int) -> Cell {
  0      => Cell { text: "" }
  1..=2  => Cell { text: " · ", style: Style { color: :numbered(137) } }
  3..=5  => Cell { text: "░░░", style: Style { color: :numbered(137) } }
  6..=11 => Cell { text: "▒▒▒", style: Style { color: :numbered(172) } }
  else   => Cell { text: "▓▓▓", style: Style { color: :numbered(208) } }
}

// A square where cooks have waited shows how many turns they lost, on top of its worn path.
fn floor_cell(wear: Wear) -> Cell {
  path = worn_path(wear.steps)
  if wear.waits == 0 { return path }

  shade = path.text.char_list().first() else ' '
  text = match wear.waits {
    1..=9 => "{shade}{wear.waits}{shade}"
    10..=99 => "{shade}{wear.waits}"
    else => "99+"
  }

  Cell { text, style: Style { color: :red, bold: true } }
}

fn full_station(station: Cell, dish: Dish) -> Cell {
  mark = if dish.turns_left > 0 { "~" } else { "!" }
  Cell { ..station, text: cut_to(cell_width - 1, station.text) + mark }
}

// The kitchen as it is now, with its worn paths. The squares in `goals` are marked.
pub fn of_rush(state: Rush, goals: [Square] = []) -> Grid<Cell> {
  var cells = of_layout(state.room)
  for square in cells.squares() {
    if state.has_open_door(square) {
      cells.set(square, open_door)
    } else if goals.has(square) {
      cells.set(square, goal)
    } else if state.room.is_floor(square) {
      cells.set(square, floor_cell(state.wear.at(square)))
    } else if state.dish_in(square) is some(dish) {
      cells.set(square, full_station(cells.at(square), dish))
    }
  }

  for cook in state.cooks {
    if cook.is_present() { cells.set(cook.square, cook_cell(cook.number)) }
  }

  cells
}

pub fn legend() {
  entries = [
    (worn_path(1), "1+"),
    (worn_path(3), "3+"),
    (worn_path(6), "6+"),
    (worn_path(12), "12+ steps"),
    (floor_cell(Wear { waits: 4 }), "turns waited"),
    (open_door, "open door"),
  ]
  var runs = List<tui.Run>()
  for (cell, meaning) in entries {
    runs.push(tui.Run { text: cell.text, style: cell.style })
    runs.push(tui.Run { text: " {meaning}  ", style: ui.theme().muted })
  }

  ui.styled_text(runs, wraps: false)
}

fn cut_to(width: Size, text: Str) -> Text {
  var kept = ""
  for grapheme in unicode.graphemes(text) {
    if tui.display_width(kept + grapheme) > width { break }
    kept.add(grapheme)
  }

  kept
}

// Cuts or pads text to the width of a square.
fn fitted(text: Str) -> Text {
  kept = cut_to(cell_width, text)
  kept + " ".repeat(cell_width - tui.display_width(kept))
}

pub data FloorMap { title: Text, cells: Grid<Cell> }

fn FloorMap.room(self) -> Extent { Extent { width: @cells.width, height: @cells.height } }

// Draws the maps side by side, and returns the view that they share. All have the same square at
// their top left, except that a smaller room's map stops at its own walls.
pub fn show(maps: [FloorMap], focus: Square, scroll: Scroll) -> Viewport {
  room = outline(maps)
  var view = scroll.view(focus, space_in(0, 0), room)
  ui.with_size((columns, rows) => {
    // An odd column is left over, or else one map could reach the right wall before another.
    share = columns / maps.size
    space = space_in(share, rows)
    view = scroll.view(focus, space, room)
    ui.row(
      () => for map in maps {
        own_view = Viewport.new(view.corner, space, map.room())
        ui.canvas(width: :fixed(share), (edit frame) => draw(edit frame, map, own_view))
      }
    )
  })

  view
}

// The smallest room that would hold any of these.
fn outline(maps: [FloorMap]) -> Extent {
  var room = Extent { width: 0, height: 0 }
  for map in maps {
    room.width = max(room.width, map.cells.width)
    room.height = max(room.height, map.cells.height)
  }

  room
}

// The squares that fit inside a border of this size.
fn space_in(columns: Size, rows: Size) -> Extent {
  Extent { width: max(columns - 2, 0) / cell_width, height: max(rows - 2, 0) }
}

fn draw(edit frame: tui.Frame, map: FloorMap, view: Viewport) {
  // A narrow room's border is widened to hold both its title and a mark, as in "╭ Now ▲╮".
  least_width = if view.is_cut_off() { tui.display_width(map.title) + 5 } else { 0 }
  width = min(max(map.cells.width * cell_width + 2, least_width), frame.columns)
  draw_border(edit frame, map.title, width, view)
  for y in 0..view.size.height {
    for x in 0..view.size.width {
      cell = map.cells.at(Square { x: view.corner.x + x, y: view.corner.y + y })
      frame.put(1 + x * cell_width, 1 + y, fitted(cell.text), cell.style)
    }
  }
}

// This looks like the border of a `ui.panel`, which has no way to mark its sides.
fn draw_border(edit frame: tui.Frame, title: Str, width: Int, view: Viewport) {
  if width < 2 { return }

  (right, bottom) = (width - 1, view.size.height + 1)
  line = "─".repeat(width - 2)
  frame.put(0, 0, "╭{line}╮", Style {})
  for row in 1..bottom {
    for column in [0, right] { frame.put(column, row, "│", Style {}) }
  }

  frame.put(0, bottom, "╰{line}╯", Style {})

  title_space = width - if view.hides(:north) { 5 } else { 4 }
  if title_space > 0 {
    frame.put(1, 0, " {tui.truncate(title, title_space)} ", Style {})
  }

  // The marks go in the middle of each side, unless the title is there.
  mark_column = min(max(width / 2, tui.display_width(title) + 3), right - 1)
  if view.hides(:north) { frame.put(mark_column, 0, "▲", mark_style) }
  if view.hides(:east) { frame.put(right, bottom / 2, "▶", mark_style) }
  if view.hides(:south) { frame.put(mark_column, bottom, "▼", mark_style) }
  if view.hides(:west) { frame.put(0, bottom / 2, "◀", mark_style) }
}

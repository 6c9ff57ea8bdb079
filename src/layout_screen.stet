// The screen on which the owner draws the kitchen and moves its stations.
import extra/term_ui as ui
import extra/tui { Style }
import ./app { App }
import ./floor_map { Cell, FloorMap }
import ./grid { Square }
import ./jobs
import ./layout { Tile }
import ./widgets { Draft }

const keys = """
  arrows  move the cursor
  enter   pick up, put down
  s       add or rename a station
  d       turn or remove its door
  space   add or remove a counter
  c       add a cook
  x       clear the square
  [ ]     narrower, wider
  - +     shorter, longer
  """

// The thing that's being moved, and where it was picked up.
type Carried { tile: Tile, from: Square }

pub type LayoutScreen {
  cursor: Square = Square { x: 0, y: 0 },
  carried: Carried? = none,
  station_name: Draft? = none,
  was_resize_refused: Bool = false,
}

pub fn LayoutScreen.new() -> LayoutScreen { LayoutScreen {} }

fn describe(tile: Tile) -> Text {
  match tile {
    :floor => "Floor"
    :counter => "Counter"
    :start(number) => "Cook {number}'s start"
    :station(station) => if station.door is some(side) {
      "{station.name}, door opens {side.name}"
    } else {
      station.name
    }
  }
}

pub fn LayoutScreen.show(edit self, edit state: App) {
  // A resize or an undo may have moved a wall past the cursor.
  tiles = state.plan.room.tiles
  @cursor = Square { x: min(@cursor.x, tiles.width - 1), y: min(@cursor.y, tiles.height - 1) }

  // An undo or a swap may have taken away what she picked up.
  if @carried is some(held) and not (tiles.has(held.from) and tiles.at(held.from) == held.tile) {
    @carried = none
  }

  @draw(state)
  if widgets.pressed_direction() is some(direction) and tiles.has(@cursor.toward(direction)) {
    @cursor = @cursor.toward(direction)
  }

  if @carried?.from is some(from) { @carry(edit state, from) } else { @build(edit state) }
  @ask_for_name(edit state)
  if @was_resize_refused and ui.after("refusal", 3s) { @was_resize_refused = false }
}

fn LayoutScreen.draw(self, state: App) {
  var room = copy state.plan.room
  if @carried?.from is some(from) { room.exchange(from, @cursor) }

  var cells = floor_map.of_layout(room)
  tile = room.tiles.at(@cursor)
  text = match tile {
    :floor => "[ ]"
    :counter => "[▒]"
    :start(_) | :station(_) => cells.at(@cursor).text
  }

  cells.set(@cursor, Cell { text, style: Style { color: :yellow, reverse: true, bold: true } })

  ui.row(height: :fill, gap: 1, () => {
    map = FloorMap { title: "{cells.width} by {cells.height}", cells }
    _ = floor_map.show([map], @cursor, :following)
    ui.column(width: :fixed(32), gap: 1, padding: (0, 1), () => {
      ui.text(describe(tile), style: Style { bold: true })
      ui.text(
        if @carried is none {
          keys
        } else {
          "Carry it with the arrow keys. It trades places with whatever you put it on."
        }
      )
      if @was_resize_refused {
        ui.text("That wall can't come any closer.", style: widgets.bad)
      }
    })
  })
}

fn LayoutScreen.carry(edit self, edit state: App, from: Square) {
  if ui.is_pressed(:enter, help: "put down") {
    state.rearrange(from, @cursor)
    @carried = none
  }

  if ui.is_pressed(:escape, help: "put back") { @carried = none }
}

fn LayoutScreen.build(edit self, edit state: App) {
  tile = copy state.plan.room.tiles.at(@cursor)
  if ui.is_pressed(:enter, help: "pick up") and tile is not :floor {
    @carried = Carried { tile, from: @cursor }
  }

  if ui.is_pressed(:char('s')) {
    @station_name = Draft { text: if tile is :station(station) { station.name } else { "" } }
  }

  if ui.is_pressed(:char(' ')) and tile is :floor | :counter {
    state.change(
      (edit plan) => plan.room.tiles.set(@cursor, if tile is :floor { :counter } else { :floor })
    )
  }

  if ui.is_pressed(:char('d')) { state.change((edit plan) => plan.room.turn_door(@cursor)) }
  if ui.is_pressed(:char('c')) { state.change((edit plan) => plan.room.add_cook(@cursor)) }
  if ui.is_pressed(:char('x')) {
    state.change((edit plan) => plan.room.tiles.set(@cursor, :floor))
  }

  if ui.is_pressed(:char('[')) { @resize(edit state, -1, 0) }
  if ui.is_pressed(:char(']')) { @resize(edit state, 1, 0) }
  if ui.is_pressed(:char('-')) { @resize(edit state, 0, -1) }
  if ui.is_pressed(:char('+')) { @resize(edit state, 0, 1) }
}

fn LayoutScreen.resize(edit self, edit state: App, wider: Int, longer: Int) {
  room = state.plan.room
  resized = room.resized(room.tiles.width + wider, room.tiles.height + longer)
  @was_resize_refused = resized is none
  if resized is some(next) { state.change((edit plan) => plan.room = next) }
}

fn LayoutScreen.ask_for_name(edit self, edit state: App) {
  edit draft = @station_name else return
  match widgets.ask(
    "Station",
    "Type its name. Cooks use the nearest free one of a name.",
    edit draft,
  ) {
    :typing => return
    :canceled => {}
    :submitted => {
      typed = jobs.parse_name(draft.text) catch e {
        draft.problem = e.message
        return
      }

      state.change((edit plan) => plan.name_station(@cursor, typed))
    }
  }

  @station_name = none
}

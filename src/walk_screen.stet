// The screen on which the owner walks cook 1 through the rush.
import extra/term_ui as ui
import extra/tui { Run, Style }
import ./app { App }
import ./cooks { Cook, Tally }
import ./floor_map { FloorMap }
import ./grid { Direction }
import ./rush { Rush }
import ./viewports { Scroll, Viewport }
import ./walks { Walk }
import ./widgets

const crew_columns = [
  ui.TableColumn { title: "Cook", width: :fixed(7) },
  ui.TableColumn { title: "Order", width: :fixed(14) },
  ui.TableColumn { title: "Doing" },
  ui.TableColumn { title: "Steps", width: :fixed(7), align: :right },
  ui.TableColumn { title: "Waits", width: :fixed(7), align: :right },
  ui.TableColumn { title: "Work", width: :fixed(7), align: :right },
]

// Returns whether the map is cut off.
pub fn show(edit state: App, edit scroll: Scroll) -> Bool {
  walk = match state.walk {
    :ready(ready) => ready
    :not_ready(reason) => {
      ui.text("The rush can't start. {reason.message()}", style: widgets.bad)
      ui.spacer()
      return false
    }
  }

  var is_cut_off = false
  ui.row(height: :fill, gap: 1, () => {
    is_cut_off = kitchen(walk, edit scroll).is_cut_off()
    ui.column(width: :fixed(32), padding: (0, 1), () => ticket(walk))
  })

  floor_map.legend()
  crew(walk.state)
  handle_keys(edit state, edit scroll)
  is_cut_off
}

fn turn_of(state: App) -> Size? {
  if state.walk is :ready(walk) { walk.state.turn } else { none }
}

fn handle_keys(edit state: App, edit scroll: Scroll) {
  turn = turn_of(state)
  if widgets.pressed_direction() is some(direction)
      and state.walk is :ready(walk)
      and walk.move_toward(direction) is some(move) {
    state.play(move)
  }

  if ui.is_pressed(:char(' '), help: "work") { state.play(:work) }
  if ui.is_pressed(:char('.'), help: "wait") { state.play(:wait) }
  if ui.is_pressed(:char('a'), help: "auto-step") and state.walk is :ready(walk) {
    state.play(walk.suggestion())
  }

  if ui.is_pressed(:backspace, help: "back")
      and state.walk is :ready(walk)
      and walk.state.turn > 0 {
    state.rewind(walk.state.turn - 1)
  }

  if ui.is_pressed(:char('r'), help: "restart") {
    state.rewind(0)
    scroll = :following
  }

  if turn_of(state) != turn { scroll = :following }
}

table scroll_key(side: Direction) -> Char {
  :north => 'K'
  :east  => 'L'
  :south => 'J'
  :west  => 'H'
}

fn kitchen(walk: Walk, edit scroll: Scroll) -> Viewport {
  state = walk.state
  goals = if walk.owner() is some(cook) and cook.has_task() {
    state.room.work_squares(state.stations_for(cook))
  } else {
    []
  }

  map = FloorMap { title: "Kitchen", cells: floor_map.of_rush(state, goals) }
  shown = floor_map.show([map], state.lead().square, scroll)
  for side in Direction.all {
    if ui.is_pressed(:char(scroll_key(side))) { scroll = scroll.toward(side, shown) }
  }

  shown
}

fn ticket(walk: Walk) {
  if walk.state.is_over() {
    ui.text(
      "Every dish is served, in {walk.state.turn.with_noun("turn", "turns")}.",
      style: widgets.good,
    )
    return ui.text("Now move a station in Layout, and see what that saves in Compare.")
  }

  cook =
    walk.owner() else return ui.text("You have no tickets left. Hold Space to watch the others.")
  if cook.is_idle() { return ui.text("You're idle.") }

  task = cook.task()
  ui.label("Order {task.order + 1}: {task.dish}", style: Style { bold: true })
  var runs = List<Run>()
  for at, each in cook.tasks {
    if each.order != task.order { continue }
    if not runs.is_empty() { runs.push(Run { text: " > " }) }
    runs.push(
      if at < cook.done {
        Run { text: "✓{each.stage.station}", style: ui.theme().muted }
      } else {
        Run {
          text: each.stage.line(),
          style: if at == cook.done { widgets.good } else { Style {} },
        }
      }
    )
  }

  ui.styled_text(runs)
  ui.label("")
  ui.text(advice(walk.state, cook))
}

fn advice(state: Rush, cook: Cook) -> Text {
  stage = cook.task().stage
  match state.outcome(cook, :work) {
    :keep_working => "Keep at it with Space: {stage.turns - cook.worked} to go."
    :start_work(_) => "Press Space to work at {stage.station}."
    :wait(:station_in_use) => "{stage.station} is in use. Press . to wait."
    :wait(:open_door) => "An oven door is open over your square. Step off it, or press . to wait."
    :wait(:cook(number)) => "Cook {number} is working where the oven door opens. Press . to wait."
    else => "You're (1). Walk with the arrow keys to a ◆ by {stage.station}."
  }
}

fn doing(cook: Cook) -> Text {
  if not cook.is_present() { return "finished" }
  if cook.is_idle() { return "idle" }

  stage = cook.task().stage
  if cook.is_working() { return "at {stage.station}, {cook.worked} of {stage.turns}" }
  holdup = cook.holdup else return "heading for {stage.station}"
  match holdup {
    :open_door => "waiting for an oven door"
    :cook(number) => "waiting for cook {number}"
    :station_in_use => "waiting for {stage.station}"
    :wrong_station => "not at {stage.station} yet"
    :counter | :by_choice => "waiting"
  }
}

fn crew_row(cook: Cook) {
  name = widgets.cook_name(cook.number)
  order = if cook.has_task() { "{cook.task().order + 1} {cook.task().dish}" } else { "" }
  style = Style { color: if cook.holdup is none { :usual } else { :red } }
  widgets.table_row(crew_columns, style, [name, order, doing(cook)] + counts(cook.tally))
}

fn counts(tally: Tally) -> List<Text> { ["{tally.steps}", "{tally.waits}", "{tally.work}"] }

fn crew(state: Rush) {
  ui.panel("After turn {state.turn}", () => {
    widgets.table_head(crew_columns)
    widgets.table_body(state.cooks.size, at => crew_row(state.cooks[at]))
    labels: List<Text> = ["All", "", ""]
    widgets.fixed_row(crew_columns, Style { bold: true }, labels + counts(state.total()))
  })
}

// The screen on which the owner walks cook 1 through the rush.
import extra/term_ui as ui
import extra/tui { Run, Style }
import ./app { App }
import ./cooks { Cook, Holdup, Tally }
import ./floor_map { FloorMap }
import ./jobs { Action, Task }
import ./rush { Rush }
import ./scrolling { ScrollKeys }
import ./viewports { Scroll, Viewport }
import ./walks { Walk }
import ./widgets

// The arrows walk her cook.
const scroll_keys = ScrollKeys.capitals

fn crew_columns(total: Tally) -> List<ui.TableColumn> {
  [
    ui.TableColumn { title: "Cook", width: :fixed(7) },
    ui.TableColumn { title: "Order", width: :fixed(14) },
    ui.TableColumn { title: "Doing" },
    count_column("Steps", total.steps),
    count_column("Waits", total.waits),
    count_column("Work", total.work),
    count_column("Idle", total.idle),
  ]
}

// It grows only when its total does, to leave room for what the cooks are doing.
fn count_column(title: Str, total: Int) -> ui.TableColumn {
  ui.TableColumn { title, width: :fixed(max("{total}".size, 5)), align: :right }
}

// Returns the scrolling keys for the line of keys to name, if any.
pub fn show(edit state: App, edit scroll: Scroll) -> ScrollKeys? {
  walk = match state.walk {
    :ready(ready) => ready
    :not_ready(reason) => {
      ui.text("The rush can't start. {reason.message()}", style: widgets.bad)
      ui.spacer()
      return none
    }
  }

  var keys_to_name: ScrollKeys? = none
  ui.row(height: :fill, gap: 1, () => {
    shown = draw_kitchen(walk, scroll)
    scroll_keys.handle(shown, edit scroll)
    keys_to_name = scroll_keys.if_cut_off(shown)
    ui.column(width: :fixed(32), padding: (0, 1), () => ticket(walk))
  })

  floor_map.legend()
  crew(walk.state)
  handle_keys(edit state, edit scroll)
  keys_to_name
}

fn turn_of(state: App) -> Size? {
  if state.walk is :ready(walk) { walk.state.turn } else { none }
}

fn handle_keys(edit state: App, edit scroll: Scroll) {
  turn = turn_of(state)
  if widgets.pressed_direction() is some(direction)
      and state.walk is :ready(walk)
      and walk.move_toward(direction) is some(move) {
    state.play(move)
  }

  if ui.is_pressed(:char(' '), help: "work") { state.play(:work) }
  if ui.is_pressed(:char('.'), help: "wait") { state.play(:wait) }
  if ui.is_pressed(:char('a'), help: "auto-step") and state.walk is :ready(walk) {
    state.play(walk.suggestion())
  }

  if ui.is_pressed(:backspace, help: "back")
      and state.walk is :ready(walk)
      and walk.state.turn > 0 {
    state.rewind(walk.state.turn - 1)
  }

  if ui.is_pressed(:char('r'), help: "restart") {
    state.rewind(0)
    scroll = :following
  }

  if turn_of(state) != turn { scroll = :following }
}

fn draw_kitchen(walk: Walk, scroll: Scroll) -> Viewport {
  state = walk.state
  marked = if walk.owner() is some(cook) and cook.has_task() { state.all_goals(cook) } else { [] }
  map = FloorMap { title: "Kitchen", cells: floor_map.of_rush(state, marked) }
  floor_map.show([map], state.lead().square, scroll)
}

fn ticket(walk: Walk) {
  if walk.state.is_over() {
    ui.text(
      "Every dish is served, in {walk.state.turn.with_noun("turn", "turns")}.",
      style: widgets.good,
    )
    return ui.text("Now move a station in Layout, and see what that saves in Compare.")
  }

  cook =
    walk.owner() else return ui.text("You have no tickets left. Hold Space to watch the others.")
  if cook.is_idle() {
    ui.text(idle_advice(walk.state, cook))
  } else {
    stages(cook)
    ui.label("")
    ui.text(advice(walk.state, cook))
  }

  loaded_dishes(walk.state, cook)
}

fn stages(cook: Cook) {
  task = cook.task()
  ui.label("Order {task.order + 1}: {task.dish}", style: Style { bold: true })

  // A stage that's loaded is listed once, and isn't ticked until it has been unloaded.
  current = cook.current() + if task.action is :load(_) { 1 } else { 0 }
  var runs = List<Run>()
  for at, each in cook.tasks {
    if each.order != task.order or each.action is :load(_) { continue }
    if not runs.is_empty() { runs.push(Run { text: " > " }) }
    runs.push(
      if at < current {
        Run { text: "✓{each.stage.station}", style: ui.theme().muted }
      } else {
        Run { text: each.stage.line(), style: if at == current { widgets.good } else { Style {} } }
      }
    )
  }

  ui.styled_text(runs)
}

fn loaded_dishes(state: Rush, cook: Cook) {
  dishes = cook.reach
    .filter_map(station => state.dish_in(station))
    .filter(dish => dish.cook == cook.number)
  if not dishes.is_empty() { ui.label("") }
  for task in cook.next_tasks() {
    dish = dishes.first_where(each => each.order == task.order) else continue
    progress = if dish.turns_left > 0 {
      "ready in {dish.turns_left}"
    } else if state.awaited_station(task.order) is some(station) {
      "ready, but {station} is full"
    } else {
      "ready"
    }

    ui.text("{task.order + 1} {task.dish}: {progress}")
  }
}

fn idle_reason(state: Rush, task: Task) -> Text {
  needed = if task.action is :unload {
    state.awaited_station(task.order) else return "order {task.order + 1} is cooking"
  } else {
    task.stage.station
  }

  "order {task.order + 1} needs {needed}, which is full"
}

fn idle_advice(state: Rush, cook: Cook) -> Text {
  reasons = cook.next_tasks().map(task => idle_reason(state, task))
  "You're idle: {reasons.join(", and ")}. Press . to pass a turn, or walk."
}

table verb(action: Action) -> Str {
  :work    => "work at"
  :load(_) => "load"
  :unload  => "unload"
}

fn advice(state: Rush, cook: Cook) -> Text {
  Task { stage, action, .. } = cook.task()
  match state.outcome(cook, :work) {
    :keep_working => "Keep at it with Space: {stage.turns - cook.worked} to go."
    :start_work(_) => "Press Space to {verb(action)} {stage.station}."
    // Waiting for a door or a cook wouldn't empty the station, so this comes before those.
    :wait(_) if state.is_at_full_station(cook) =>
      "This {stage.station} is full. Walk with the arrow keys to a ◆ by another."
    :wait(:in_use_or_full) => "{stage.station} is in use. Press . to wait."
    :wait(:open_door) => "An oven door is open over your square. Step off it, or press . to wait."
    :wait(:cook(number)) => "Cook {number} is working where the oven door opens. Press . to wait."
    else => "You're (1). Walk with the arrow keys to a ◆ by {stage.station}."
  }
}

// Why the cook has just waited, unless they're now idle, or it was about another order's station.
fn current_holdup(cook: Cook) -> Holdup? {
  is_about_station = cook.holdup is some(:in_use_or_full | :wrong_station)
  if cook.is_idle() or (cook.has_switched and is_about_station) { none } else { cook.holdup }
}

table activity(action: Action) -> Str {
  :work    => "at"
  :load(_) => "loading"
  :unload  => "unloading"
}

fn doing(cook: Cook) -> Text {
  if not cook.is_present() { return "finished" }
  if cook.is_idle() { return "idle" }

  Task { stage, action, .. } = cook.task()
  if cook.is_working() {
    return "{activity(action)} {stage.station}, {cook.worked} of {stage.turns}"
  }

  holdup = current_holdup(cook) else return "heading for {stage.station}"
  match holdup {
    :open_door => "waiting for an oven door"
    :cook(number) => "waiting for cook {number}"
    :in_use_or_full => "waiting for {stage.station}"
    :wrong_station => "not at {stage.station} yet"
    :counter | :by_choice => "waiting"
  }
}

fn crew_row(columns: [ui.TableColumn], cook: Cook) {
  name = widgets.cook_name(cook.number)
  order = if cook.has_task() { "{cook.task().order + 1} {cook.task().dish}" } else { "" }
  style = Style { color: if current_holdup(cook) is none { :usual } else { :red } }
  widgets.table_row(columns, style, [name, order, doing(cook)] + counts(cook.tally))
}

fn counts(tally: Tally) -> List<Text> {
  ["{tally.steps}", "{tally.waits}", "{tally.work}", "{tally.idle}"]
}

fn crew(state: Rush) {
  columns = crew_columns(state.total())
  ui.panel("After turn {state.turn}", () => {
    widgets.table_head(columns)
    widgets.table_body(state.cooks.size, at => crew_row(columns, state.cooks[at]))
    labels: List<Text> = ["All", "", ""]
    widgets.fixed_row(columns, Style { bold: true }, labels + counts(state.total()))
  })
}

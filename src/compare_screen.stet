// The screen that replays the orders in the baseline and in the current layout, side by side.
import extra/term_ui as ui
import extra/tui { Style }
import ./app { App }
import ./comparisons { Comparison }
import ./cooks { Tally }
import ./floor_map { FloorMap }
import ./scrolling { ScrollKeys }
import ./viewports { Scroll, Viewport }
import ./widgets

const scroll_keys = ScrollKeys.arrows

// Even skipping to the end goes a few turns at a time, so that keys work during a long rush.
table Pace | period: Duration | turns: Size {
  skipping | 1ms              | 50
  watching | 150ms            | 1
}

// `pace` is none while the replay is paused.
pub type CompareScreen { pace: Pace? = :skipping }

pub fn CompareScreen.new() -> CompareScreen { CompareScreen {} }

// Returns the scrolling keys for the line of keys to name, if any.
pub fn CompareScreen.show(edit self, edit state: App, edit scroll: Scroll) -> ScrollKeys? {
  state.look_at_comparison()

  var keys_to_name: ScrollKeys? = none
  match state.comparison {
    :ready(comparison) => {
      shown = draw_kitchens(comparison, scroll)
      scroll_keys.handle(shown, edit scroll)
      keys_to_name = scroll_keys.if_cut_off(shown)
      floor_map.legend()
      results(state, comparison)
    }
    :not_ready(reason) => {
      if state.walk is :ready(_) {
        ui.text("The baseline can't cook these orders. {reason.message()}", style: widgets.bad)
        ui.text("To keep it, press s, correct it in Layout, and press s here again.")
        ui.text("To discard it, and make the current layout the baseline, press b.")
      }

      ui.spacer()
    }
  }

  if state.plan.name_with_mixed_doors() is some(name) {
    ui.text("Not every {name} has a door.", style: widgets.bad)
  }

  @replay(edit state, edit scroll)

  // These work during a replay too, but then 80 columns have no room to name them.
  (baseline_help, swap_help) = if is_replaying(state) { ("", "") } else { ("baseline", "swap") }
  if ui.is_pressed(:char('b'), help: baseline_help) { state.replace_baseline() }
  if ui.is_pressed(:char('s'), help: swap_help) { state.swap_layouts() }

  keys_to_name
}

fn is_replaying(state: App) -> Bool {
  state.comparison is :ready(comparison) and not comparison.is_over()
}

fn CompareScreen.replay(edit self, edit state: App, edit scroll: Scroll) {
  if ui.is_pressed(:char('r'), help: "replay") {
    state.restart_comparison()
    @pace = :watching
    scroll = :following
  }

  if not is_replaying(state) {
    @pace = :skipping
    return
  }

  if ui.is_pressed(:char(' '), help: if @pace is none { "play" } else { "pause" }) {
    @pace = if @pace is none { :watching } else { none }
  }

  if ui.is_pressed(:char('.'), help: "step") {
    @pace = none
    state.advance_comparison(1)
  }

  if ui.is_pressed(:enter, help: "skip") { @pace = :skipping }
  if @pace is some(pace) and ui.every(pace.name, pace.period) {
    state.advance_comparison(pace.turns)
  }
}

fn draw_kitchens(comparison: Comparison, scroll: Scroll) -> Viewport {
  maps = [
    FloorMap { title: "Before (baseline)", cells: floor_map.of_rush(comparison.before) },
    FloorMap { title: "Now", cells: floor_map.of_rush(comparison.after) },
  ]
  floor_map.show(maps, comparison.after.lead().square, scroll)
}

table Count | heading: Str {
  steps     | "Steps"
  waits     | "Waits"
  idle      | "Idle"
}

fn Count.in_tally(self, tally: Tally) -> Int {
  match self {
    :steps => tally.steps
    :waits => tally.waits
    :idle => tally.idle
  }
}

type Figure = before | now | change
type Column { count: Count, figure: Figure }

// The table's columns, after the one for the cook.
const count_columns: List<Column> =
  Count.all.flat_map(count => Figure.all.map(figure => Column { count, figure }))

// The heading takes two lines, to fit 80 columns. This is the upper one.
fn Column.heading(self) -> Text {
  if @figure is :before { @count.heading } else { "" }
}

// This is none if it needs a layout that the owner hasn't walked.
fn Column.entry(self, before: Tally?, after: Tally?) -> Text? {
  match @figure {
    :before => "{@count.in_tally(try before)}"
    :now => "{@count.in_tally(try after)}"
    :change => {
      change = @count.in_tally(try after) - @count.in_tally(try before)
      if change > 0 { "+{change}" } else { "{change}" }
    }
  }
}

fn row(title: Text, entry: fn(Column) -> Text) -> List<Text> {
  [title] + count_columns.map(column => entry(column))
}

fn counts_row(title: Text, before: Tally?, after: Tally?) -> List<Text> {
  row(title, column => column.entry(before, after) else "")
}

// Each count's column is as wide as its longest entry in these rows.
fn columns_for(rows: [List<Text>]) -> List<ui.TableColumn> {
  var columns: List<ui.TableColumn> = [ui.TableColumn { title: "Cook" }]
  for at, column in count_columns {
    var width: Size = "before".size
    for cells in rows { width = max(width, cells[1 + at].size) }
    columns.push(ui.TableColumn { title: column.figure.name, width: :fixed(width), align: :right })
  }

  columns
}

fn results(state: App, comparison: Comparison) {
  before = comparison.before
  after = comparison.after
  orders = state.plan.work.orders.size.with_noun("order", "orders")
  crew = List.filled_by(before.cooks.size, at => {
    counts_row("{before.cooks[at].number}", before.cooks[at].tally, after.cooks[at].tally)
  })

  total = counts_row("All", before.total(), after.total())
  (earlier, later) = (state.walked_in(before.room), state.walked_in(after.room))
  by_hand = counts_row("1, by hand", earlier, later)
  columns = columns_for(crew + [total, by_hand])
  ui.panel("The same {orders}, with every cook on autopilot", () => {
    widgets.fixed_row(columns, ui.theme().muted, row("", column => column.heading()))
    widgets.table_head(columns)
    widgets.table_body(crew.size, at => widgets.table_row(columns, Style {}, crew[at]))
    widgets.fixed_row(columns, Style { bold: true }, total)
    if earlier is not none or later is not none {
      widgets.fixed_row(columns, ui.theme().muted, by_hand)
    }
  })

  ui.text(verdict(comparison), style: Style { bold: true })
}

fn difference(change: Int, noun: Str) -> Text {
  if change == 0 { return "the same {noun}s" }
  "{change.abs()} {if change < 0 { "fewer" } else { "more" }} {noun}{if change.abs() == 1 { "" } else { "s" }}"
}

fn verdict(comparison: Comparison) -> Text {
  before = comparison.before
  after = comparison.after
  if not comparison.is_over() { return "Replaying: turn {max(before.turn, after.turn)}" }
  if before.room == after.room {
    return "The layouts are the same. Move a station in Layout, and come back."
  }

  steps = difference(after.total().steps - before.total().steps, "step")
  waits = difference(after.total().waits - before.total().waits, "wait")
  "Now: {steps} and {waits}. Done on turn {after.turn}, against {before.turn} before."
}

// Small pieces that several screens share.
import extra/term_ui as ui
import extra/tui { Style }
import ./grid { Direction }

pub const good = Style { color: :green, bold: true }
pub const bad = Style { color: :red, bold: true }

pub fn cook_name(number: Int) -> Text {
  if number == 1 { "1 (you)" } else { "{number}" }
}

// The direction of the arrow key, or of h, j, k or l, that was just pressed.
pub fn pressed_direction() -> Direction? {
  if ui.is_pressed(:up) or ui.is_pressed(:char('k')) { return :north }
  if ui.is_pressed(:right) or ui.is_pressed(:char('l')) { return :east }
  if ui.is_pressed(:down) or ui.is_pressed(:char('j')) { return :south }
  if ui.is_pressed(:left) or ui.is_pressed(:char('h')) { return :west }
  none
}

// One row of a table that has no selection.
pub fn table_row(columns: [ui.TableColumn], style: Style, cells: [Text]) {
  ui.row(
    gap: 1,
    () => for at, column in columns {
      ui.label(cells[at], style: style, align: column.align, width: column.width)
    },
  )
}

// A row above or below a table's body. It leaves the same room for a scrollbar.
pub fn fixed_row(columns: [ui.TableColumn], style: Style, cells: [Text]) {
  ui.row(() => {
    ui.column(width: :fill, () => table_row(columns, style, cells))
    ui.label(" ")
  })
}

pub fn table_head(columns: [ui.TableColumn]) {
  fixed_row(columns, ui.theme().muted, columns.map(column => "{column.title}"))
}

// Shows up to four rows, to leave room for the map. Page Up and Page Down reach the rest.
pub fn table_body(count: Size, row: fn(Size)) {
  ui.scroll_list("rows", count, takes_focus: false, height: :fixed(min(count, 4)), at => row(at))
}

// A line that's being typed into a dialog, and why it was last refused.
pub data Draft { text: Text = "", problem: Text = "" }

pub type Answer = typing | submitted | canceled

pub fn ask(title: Str, hint: Str, edit draft: Draft) -> Answer {
  var answer = Answer.typing
  ui.dialog("ask", title, width: :fixed(70), () => {
    ui.text(hint, style: ui.theme().muted)
    if ui.text_input("line", edit draft.text) { answer = :submitted }
    if not draft.problem.is_empty() { ui.text(draft.problem, style: bad) }
    if ui.is_pressed(:escape) { answer = :canceled }
    ui.label("enter accept  esc cancel", style: ui.theme().muted)
  })

  answer
}

// What the screen shows, and what each key does.
import extra/term_ui as ui
import ./app { App }
import ./walk_screen

pub fn show(edit state: App) {
  walk_screen.show(edit state)
  if ui.is_pressed(:char('q'), help: "quit") { ui.quit() }
  ui.key_help()
}

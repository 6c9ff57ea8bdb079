// What the screen shows, and what each key does.
import extra/term_ui as ui
import ./floor_map
import ./grid { Square }
import ./layout { Layout }

pub fn show(room: Layout) {
  floor_map.show("Kitchen", floor_map.of_layout(room), Square { x: 0, y: 0 })
  if ui.is_pressed(:char('q'), help: "quit") { ui.quit() }
  ui.key_help()
}

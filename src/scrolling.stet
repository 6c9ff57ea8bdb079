// The keys that scroll a screen's maps.
import extra/term_ui as ui
import extra/tui { Run }
import ./grid { Direction }
import ./viewports { Scroll, Viewport }
import ./widgets

pub table ScrollKeys | label: Str {
  arrows             | "arrows"
  capitals           | "HJKL"
}

table capital(side: Direction) -> Char {
  :north => 'K'
  :east  => 'L'
  :south => 'J'
  :west  => 'H'
}

fn ScrollKeys.pressed(self) -> Direction? {
  match self {
    :arrows => widgets.pressed_direction()
    :capitals => Direction.all.first_where(side => ui.is_pressed(:char(capital(side))))
  }
}

// Scrolls on from what's shown, if one of these keys was just pressed.
pub fn ScrollKeys.handle(self, shown: Viewport, edit scroll: Scroll) {
  if @pressed() is some(side) { scroll = scroll.toward(side, shown) }
}

// The line of keys names these only while there's somewhere to scroll to.
pub fn ScrollKeys.if_cut_off(self, shown: Viewport) -> ScrollKeys? {
  if shown.is_cut_off() { self } else { none }
}

// `ui.key_help` would name the four keys one by one, which doesn't fit 80 columns.
pub fn ScrollKeys.show_help(self) {
  ui.styled_text(
    [Run { text: "{@label} " }, Run { text: "scroll", style: ui.theme().muted }],
    wraps: false,
  )
}

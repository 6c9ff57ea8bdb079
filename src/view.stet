// The tabs around the screens, and the keys that work on all of them.
import extra/term_ui as ui
import extra/tui { Style }
import ./app { App }
import ./compare_screen { CompareScreen }
import ./layout_screen { LayoutScreen }
import ./orders_screen { OrdersScreen }
import ./recipes_screen { RecipesScreen }
import ./scrolling { ScrollKeys }
import ./viewports { Scroll }
import ./walk_screen
import ./widgets

table Tab | key: Char | title: Str {
  walk    | '1'       | "Walk"
  layout  | '2'       | "Layout"
  recipes | '3'       | "Recipes"
  orders  | '4'       | "Orders"
  compare | '5'       | "Compare"
}

pub type View {
  tab: Tab,
  layout: LayoutScreen,
  recipes: RecipesScreen,
  orders: OrdersScreen,
  compare: CompareScreen,
  // For the maps of the screen that's showing.
  scroll: Scroll = :following,
}

// A plan that can't be walked yet opens at its layout.
pub fn View.new(state: App) -> View {
  View {
    tab: if state.walk is :ready(_) { :walk } else { :layout },
    layout: LayoutScreen.new(),
    recipes: RecipesScreen.new(),
    orders: OrdersScreen.new(),
    compare: CompareScreen.new(),
  }
}

pub fn View.show(edit self, edit state: App) {
  @tabs()
  var scroll_keys: ScrollKeys? = none
  ui.component(@tab.name, () => match @tab {
    :walk => scroll_keys = walk_screen.show(edit state, edit @scroll)
    :layout => @layout.show(edit state)
    :recipes => @recipes.show(edit state)
    :orders => @orders.show(edit state)
    :compare => scroll_keys = @compare.show(edit state, edit @scroll)
  })

  if @tab is not :walk {
    if state.walk is :not_ready(reason) { ui.text(reason.message(), style: widgets.bad) }
    if ui.is_pressed(:char('u'), help: "undo edit") { state.undo() }
  }

  if ui.is_pressed(:char('q'), help: "quit") { ui.quit() }
  key_line(scroll_keys)
}

fn key_line(scroll_keys: ScrollKeys?) {
  ui.row(gap: 2, () => {
    if scroll_keys is some(keys) { keys.show_help() }
    ui.column(width: :fill, () => ui.key_help())
  })
}

fn View.tabs(edit self) {
  ui.row(() => {
    for tab in Tab.all {
      ui.label(" {tab.key} {tab.title} ", style: Style { reverse: tab == @tab, bold: tab == @tab })
      if ui.is_pressed(:char(tab.key)) {
        if tab != @tab { @scroll = :following }
        (@tab, @compare) = (tab, CompareScreen.new())
      }
    }

    ui.label("Walk the Dinner Rush", style: ui.theme().muted, align: :right, width: :fill)
  })
}

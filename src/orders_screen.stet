// The screen on which the owner stacks up the orders.
import extra/term_ui as ui
import ./app { App, Plan }
import ./jobs { Order }
import ./widgets

const columns = [
  ui.TableColumn { title: "Order", width: :fixed(6) },
  ui.TableColumn { title: "Dish", width: :fixed(30) },
  ui.TableColumn { title: "Cook" },
]

pub type OrdersScreen { selected: Size = 0 }

pub fn OrdersScreen.new() -> OrdersScreen { OrdersScreen {} }

pub fn OrdersScreen.show(edit self, edit state: App) {
  @draw(state.plan.work.orders)
  if state.plan.work.recipes.is_empty() { return ui.text("Write a recipe first.") }

  if ui.is_pressed(:char('a'), help: "add") {
    state.change((edit plan) => add_order(edit plan, @selected))
    @selected = state.plan.work.orders.size - 1
  }

  if @selected >= state.plan.work.orders.size { return }

  if ui.is_pressed(:left) {
    state.change((edit plan) => cycle_dish(edit plan, @selected, -1))
  }

  if ui.is_pressed(:right, help: "dish") {
    state.change((edit plan) => cycle_dish(edit plan, @selected, 1))
  }

  if ui.is_pressed(:char('c'), help: "cook") {
    state.change((edit plan) => cycle_cook(edit plan, @selected))
  }

  if ui.is_pressed(:char('['), help: "sooner") { @move_to(edit state, @selected - 1) }
  if ui.is_pressed(:char(']'), help: "later") { @move_to(edit state, @selected + 1) }
  if ui.is_pressed(:char('x'), help: "remove") {
    state.change((edit plan) => { _ = plan.work.orders.remove(@selected) })
  }
}

fn OrdersScreen.draw(edit self, orders: [Order]) {
  ui.panel("Orders: each cook works through their own, from the top", () => {
    @selected = ui.table_list("orders", columns, orders.size, @selected, (row, column) => {
      order = orders[row]
      match column {
        0 => ui.label("{row + 1}")
        1 => ui.label(order.dish)
        else => ui.label(widgets.cook_name(order.cook))
      }
    })
  })
}

fn OrdersScreen.move_to(edit self, edit state: App, position: Int) {
  if not 0 <= position < state.plan.work.orders.size { return }
  state.change((edit plan) => plan.work.orders.swap(@selected, position))
  @selected = position
}

// Adds another of the selected dish to the bottom of the stack, and deals it to the next cook.
fn add_order(edit plan: Plan, selected: Size) {
  edit orders = plan.work.orders
  if orders.is_empty() {
    return orders.push(Order { dish: plan.work.recipes[0].name, cook: 1 })
  }

  orders.push(Order { dish: orders[selected].dish, cook: orders[orders.size - 1].cook })
  cycle_cook(edit plan, plan.work.orders.size - 1)
}

fn cycle_dish(edit plan: Plan, at: Size, by: Int) {
  recipes = plan.work.recipes
  edit order = plan.work.orders[at]
  current =
    recipes.find_where(recipe => recipe.name == order.dish) else panic("every order has a recipe")
  order.dish = recipes[(current + by).floor_mod(recipes.size)].name
}

fn cycle_cook(edit plan: Plan, at: Size) {
  cooks = plan.room.cooks()
  edit order = plan.work.orders[at]
  if (cooks.first_where(cook => cook > order.cook) else cooks.first()) is some(next) {
    order.cook = next
  }
}

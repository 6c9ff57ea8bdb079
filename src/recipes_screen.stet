// The screen on which the owner writes her recipes.
import extra/term_ui as ui
import ./app { App, Plan }
import ./jobs
import ./widgets { Draft }

const columns = [
  ui.TableColumn { title: "Dish", width: :fixed(16) },
  ui.TableColumn { title: "Stations, in order (*3 is three turns of work)" },
  ui.TableColumn { title: "Orders", width: :fixed(6), align: :right },
]

const cooking_help = "Oven*2+120 is 2 turns to load, 120 of cooking alone, 2 to unload."

// `replacing` is the position of the recipe that's being rewritten, or none for a new one.
type Writing { draft: Draft, replacing: Size? }

pub type RecipesScreen { selected: Size = 0, writing: Writing? = none }

pub fn RecipesScreen.new() -> RecipesScreen { RecipesScreen {} }

pub fn RecipesScreen.show(edit self, edit state: App) {
  @draw(state.plan)
  if ui.is_pressed(:char('a'), help: "add") {
    @writing = Writing { draft: Draft {}, replacing: none }
  }

  if @selected < state.plan.work.recipes.size {
    if ui.is_pressed(:enter, help: "edit") {
      draft = Draft { text: state.plan.work.recipes[@selected].line() }
      @writing = Writing { draft, replacing: @selected }
    }

    if ui.is_pressed(:char('x'), help: "remove, with its orders") {
      state.change((edit plan) => plan.work.remove_recipe(@selected))
    }
  }

  @ask_for_recipe(edit state)
}

fn RecipesScreen.draw(edit self, plan: Plan) {
  work = plan.work
  ui.panel("Recipes", () => {
    @selected = ui.table_list("recipes", columns, work.recipes.size, @selected, (row, column) => {
      recipe = work.recipes[row]
      match column {
        0 => ui.label(recipe.name)
        1 => ui.label(recipe.stages.map(stage => stage.line()).join(" > "))
        else => ui.label("{work.orders.count(order => order.dish == recipe.name)}", align: :right)
      }
    })
  })

  ui.text(cooking_help, style: ui.theme().muted)
  ui.text("In the kitchen: {plan.room.station_names().join(", ")}")
}

fn RecipesScreen.ask_for_recipe(edit self, edit state: App) {
  edit writing = @writing else return
  hint = "The dish, then its stations, as in  Toast: Fridge, Grill*3, Pass\n{cooking_help}"
  match widgets.ask("Recipe", hint, edit writing.draft) {
    :typing => return
    :canceled => {}
    :submitted => {
      state.change((edit plan) => store(edit plan, writing)) catch e {
        writing.draft.problem = e.message
        return
      }

      @selected = writing.replacing else (state.plan.work.recipes.size - 1)
    }
  }

  @writing = none
}

fn store(edit plan: Plan, writing: Writing) {
  var recipe = jobs.parse_recipe(writing.draft.text)
  typed = recipe.stations()
  for edit stage in recipe.stages { stage.station = plan.spelling(stage.station, typed) }
  if writing.replacing is some(at) {
    plan.work.replace_recipe(at, recipe)
  } else {
    plan.work.add_recipe(recipe)
  }
}

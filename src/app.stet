// The owner's plan, and what she's doing with it. This module knows nothing about the screen.
import unicode
import ./jobs { Jobs }
import ./layout { Layout }
import ./readiness { NotReady }
import ./rush { Move }
import ./walks { Walk }

pub data Plan { room: Layout, work: Jobs }

// How the plan already spells this station, so that typing "fridge" finds the Fridge.
pub fn Plan.spelling(self, typed: Str) -> Text {
  in_recipes = @work.recipes.flat_map(recipe => recipe.stages.map(stage => stage.station))
  known = @room.station_names() + in_recipes
  known.first_where(name => unicode.name_key(name) == unicode.name_key(typed)) else typed
}

pub type Prepared<T> = ready(T) | not_ready(NotReady)

pub type App {
  pub readonly plan: Plan,
  earlier_plans: List<Frozen<Plan>> = [],
  pub readonly walk: Prepared<Walk>,
}

fn prepare_walk(plan: Plan) -> Prepared<Walk> {
  :ready(Walk.new(plan.room, plan.work) catch e { return :not_ready(e) })
}

pub fn App.new(plan: Plan) -> App { App { plan, walk: prepare_walk(plan) } }

// A rush belongs to one plan, so it starts again with another.
fn App.switch_to(edit self, take plan: Plan) {
  @walk = prepare_walk(plan)
  @plan = plan
}

pub fn App.set_plan(edit self, take plan: Plan) {
  if plan == @plan { return }
  @earlier_plans.push(Frozen.of(@plan))
  @switch_to(plan)
}

// Every edit goes through here. One that fails changes nothing.
pub fn App.change<E>(edit self, apply: fn(edit Plan) fails E) {
  var plan = copy @plan
  apply(edit plan)
  @set_plan(plan)
}

pub fn App.undo(edit self) {
  if @earlier_plans.pop() is some(plan) { @switch_to(plan) }
}

pub fn App.play(edit self, move: Move) {
  if edit @walk is :ready(walk) { walk.play(move) }
}

pub fn App.rewind(edit self, turn: Size) {
  if edit @walk is :ready(walk) { walk.rewind(turn) }
}

// The owner's plan, and what she's doing with it. This module knows nothing about the screen.
import text_search
import unicode
import ./baselines { Baselines }
import ./comparisons { Comparison }
import ./cooks { Tally }
import ./grid { Square }
import ./jobs { Jobs }
import ./layout { Layout, Station }
import ./readiness { NotReady }
import ./rush { Move }
import ./walks { Walk }

// `baseline` is the layout that `room` is compared with. A kitchen that's still being drawn has
// none.
pub data Plan { room: Layout, work: Jobs, baseline: Layout? = none }

// How the plan already spells this station, so that typing "fridge" finds the Fridge. `typed_with`
// has the names that are being entered along with it, which aren't in the plan yet.
pub fn Plan.spelling(self, typed: Str, typed_with: [Text] = []) -> Text {
  // A hand-written plan can have two stations whose names differ only in case.
  if not @room.stations_named(typed).is_empty() { return typed }

  in_recipes = @work.recipes.flat_map(recipe => recipe.stations())
  in_baseline = @baseline?.station_names() else []
  known = @room.station_names() + in_recipes + in_baseline + typed_with
  known.first_where(name => unicode.name_key(name) == unicode.name_key(typed)) else typed
}

// The stations of both layouts.
fn Plan.stations(self) -> List<Station> { @room.stations() + (@baseline?.stations() else []) }

// Renames the station on this square, or adds one, which gets a door if any of that name has one.
pub fn Plan.name_station(edit self, square: Square, typed: Str) {
  name = @spelling(typed)
  if @room.tiles.at(square) is :station(station) {
    return @room.tiles.set(square, :station(Station { ..station, name }))
  }

  @room.tiles.set(square, :station(Station { name }))
  if @stations().any(other => other.name == name and other.door is not none) {
    @room.turn_door(square)
  }
}

// The first name, alphabetically, that some stations have with a door and others without.
pub fn Plan.name_with_mixed_doors(self) -> Text? {
  stations = @stations()
  with_door = Set.of(stations.filter(each => each.door is not none).map(each => each.name))
  mixed = stations.filter(each => each.door is none and with_door.has(each.name))
  mixed.min_by(each => text_search.fold(each.name))?.name
}

pub type Prepared<T> = ready(T) | not_ready(NotReady)

// Cook 1's counts from a rush that the owner walked to the end of her tickets.
type HandWalk { room: Layout, work: Jobs, tally: Tally }

// An edit that can be undone. Only replacing the baseline and swapping it count as choosing it.
type Edit { before: Frozen<Plan>, chooses_baseline: Bool }

pub type App {
  pub readonly plan: Plan,
  edits: List<Edit> = [],
  baselines: Baselines = Baselines.new(),
  pub readonly walk: Prepared<Walk>,
  pub readonly comparison: Prepared<Comparison>,
  hand_walks: List<Frozen<HandWalk>> = [],
}
  // What she's shown is always about the plan that she has now.
  claim is_walk_for(@walk, @plan.room, @plan.work)
  claim is_comparison_for(@comparison, @plan.baseline else @plan.room, @plan.room, @plan.work)

spec fn is_walk_for(prepared: Prepared<Walk>, room: Layout, work: Jobs) -> Bool {
  match prepared {
    :ready(walk) => rush.is_rush_of(walk.state, room, work)
    :not_ready(reason) => readiness.problem(room, work) == reason
  }
}

spec fn is_comparison_for(
  prepared: Prepared<Comparison>,
  baseline: Layout,
  room: Layout,
  work: Jobs,
) -> Bool {
  match prepared {
    :ready(comparison) => comparisons.is_comparison_of(comparison, baseline, room, work)
    :not_ready(reason) =>
      readiness.problem(baseline, work) == reason or readiness.problem(room, work) == reason
  }
}

spec fn has_restarted(state: App) -> Bool {
  if state.walk is :ready(walk) { rush.is_at_start(walk.state) }
}

fn prepare_walk(plan: Plan) -> Prepared<Walk> {
  :ready(Walk.new(plan.room, plan.work) catch e { return :not_ready(e) })
}

fn prepare_comparison(plan: Plan) -> Prepared<Comparison> {
  baseline = plan.baseline else plan.room
  :ready(Comparison.new(baseline, plan.room, plan.work) catch e { return :not_ready(e) })
}

pub fn App.new(plan: Plan) -> App {
  App { plan, walk: prepare_walk(plan), comparison: prepare_comparison(plan) }
}

// A rush belongs to one plan, so it starts again with another.
fn App.switch_to(edit self, take plan: Plan) {
  @walk = prepare_walk(plan)
  @comparison = prepare_comparison(plan)
  @plan = plan
}

fn App.set_plan(edit self, take plan: Plan, chooses_baseline: Bool = false) {
  claim @plan == plan
  claim if plan != old @plan {
    has_restarted(self) and @edits.last() is some(last) and last.before == old @plan
  }

  if plan == @plan { return }
  @edits.push(Edit { before: Frozen.of(@plan), chooses_baseline })
  @switch_to(plan)
}

// Edits the current layout or the jobs. An edit that fails changes nothing.
pub fn App.change<E>(edit self, apply: fn(edit Plan) fails E) {
  var plan = copy @plan
  apply(edit plan)
  @set_plan(plan)
}

pub fn App.undo(edit self) {
  claim if (old @edits).last() is some(last) {
    is_kept = old @plan.baseline is some(baseline)
      and (old @baselines).is_pinned(baseline)
      and not last.chooses_baseline
    @plan.room == last.before.room
      and @plan.work == last.before.work
      and @plan.baseline == (if is_kept { old @plan.baseline } else { last.before.baseline })
      and has_restarted(self)
  }

  last = @edits.pop() else return
  @switch_to(@baselines.after_undo(@plan, last.before, last.chooses_baseline))
}

// Whether both layouts can cook the orders.
fn App.can_cook(self) -> Bool { @comparison is :ready(_) }

// Compare calls this whenever it's on the screen. Looking isn't an edit, so it can't be undone.
pub fn App.look_at_comparison(edit self) {
  claim if @comparison is :ready(comparison) {
    @plan.baseline == comparison.before.room
      and @plan.baseline is some(baseline)
      and @baselines.is_pinned(baseline)
  }

  claim identical(@comparison, old @comparison) and identical(@edits, old @edits)

  @baselines.settle(edit @plan, :look, @can_cook())
}

pub fn App.replace_baseline(edit self) {
  @set_plan(Plan { ..@plan, baseline: @plan.room }, chooses_baseline: true)
}

pub fn App.swap_layouts(edit self) {
  room = @plan.baseline else return
  @set_plan(Plan { ..@plan, room, baseline: @plan.room }, chooses_baseline: true)
}

pub fn App.rearrange(edit self, from: Square, to: Square) {
  if from == to { return }

  var plan = copy @plan
  @baselines.settle(edit plan, :carry, @can_cook())
  plan.room.exchange(from, to)
  @set_plan(plan)
}

pub fn App.play(edit self, move: Move) {
  @baselines.settle(edit @plan, :walk, @can_cook())
  if @play_turn(move) is some(tally) { @record_hand_walk(tally) }
}

// Returns the owner's counts if this is the turn in which she serves her last order.
fn App.play_turn(edit self, move: Move) -> Tally? {
  if edit @walk is :ready(walk) {
    had_tickets = walk.owner() is not none
    walk.play(move)
    if had_tickets and walk.owner() is none { return walk.state.cooks[0].tally }
  }

  none
}

fn App.record_hand_walk(edit self, tally: Tally) {
  @hand_walks.push(Frozen.of(HandWalk { room: @plan.room, work: @plan.work, tally }))
}

// The owner's latest counts for the current jobs in this layout.
pub fn App.walked_in(self, room: Layout) -> Tally? {
  @hand_walks.last_where(walk => walk.room == room and walk.work == @plan.work)?.tally
}

pub fn App.advance_comparison(edit self, turns: Size) {
  if edit @comparison is :ready(comparison) { comparison.advance(turns) }
}

pub fn App.restart_comparison(edit self) { @comparison = prepare_comparison(@plan) }

pub fn App.rewind(edit self, turn: Size) {
  if edit @walk is :ready(walk) { walk.rewind(turn) }
}

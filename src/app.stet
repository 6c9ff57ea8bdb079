// The owner's plan, and what she's doing with it. This module knows nothing about the screen.
import ./jobs { Jobs }
import ./layout { Layout }
import ./readiness { NotReady }
import ./rush { Move }
import ./walks { Walk }

pub data Plan { room: Layout, work: Jobs }

pub type Prepared<T> = ready(T) | not_ready(NotReady)

pub type App { pub readonly plan: Plan, pub readonly walk: Prepared<Walk> }

fn prepare_walk(plan: Plan) -> Prepared<Walk> {
  :ready(Walk.new(plan.room, plan.work) catch e { return :not_ready(e) })
}

pub fn App.new(plan: Plan) -> App { App { plan, walk: prepare_walk(plan) } }

pub fn App.play(edit self, move: Move) {
  if edit @walk is :ready(walk) { walk.play(move) }
}

pub fn App.rewind(edit self, turn: Size) {
  if edit @walk is :ready(walk) { walk.rewind(turn) }
}

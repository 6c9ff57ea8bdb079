// The same jobs in two layouts. The autopilot walks every cook, so only the layouts differ.
import ./autopilot
import ./jobs { Jobs }
import ./layout { Layout }
import ./rush { Rush }

pub type Comparison { pub readonly before: Rush, pub readonly after: Rush }
  claim rush.have_same_jobs(@before, @after)

pub spec fn is_comparison_of(both: Comparison, baseline: Layout, room: Layout, work: Jobs) -> Bool {
  rush.is_rush_of(both.before, baseline, work) and rush.is_rush_of(both.after, room, work)
}

pub fn Comparison.new(baseline: Layout, room: Layout, work: Jobs) -> Comparison {
  claim if succeeds { is_comparison_of(result, baseline, room, work) }
  claim if succeeds {
    rush.is_at_start(result.before) and rush.is_at_start(result.after)
  }

  Comparison { before: Rush.new(baseline, work), after: Rush.new(room, work) }
}

pub fn Comparison.is_over(self) -> Bool { @before.is_over() and @after.is_over() }

// The rush has had all of these turns, or ended before it could.
spec fn has_played(state: Rush, first_turn: Int, turns: Int) -> Bool {
  state.turn == first_turn + turns or (state.is_over() and state.turn < first_turn + turns)
}

// Plays some turns in both kitchens. One that has finished stays as it is.
pub fn Comparison.advance(edit self, turns: Size) {
  claim @before.room == old @before.room and @after.room == old @after.room
  claim rush.have_same_jobs(@before, old @before)
  claim has_played(@before, old @before.turn, turns) and has_played(@after, old @after.turn, turns)

  // Every move on both sides is the autopilot's.
  claim before Rush.play(played, move) {
    played.mover() is some(at) and move == autopilot.choose(played, played.cooks[at])
  }

  for count in 0..turns {
    // The two sides keep in step until one of them has finished.
    invariant has_played(@before, old @before.turn, count)
    invariant has_played(@after, old @after.turn, count)

    autopilot.finish_turn(edit @before)
    autopilot.finish_turn(edit @after)
  }
}

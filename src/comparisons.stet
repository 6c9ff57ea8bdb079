// The same jobs in two layouts. The autopilot walks every cook, so only the layouts differ.
import ./autopilot
import ./jobs { Jobs }
import ./layout { Layout }
import ./rush { Rush }

pub type Comparison { pub readonly before: Rush, pub readonly after: Rush }
  claim rush.have_same_jobs(@before, @after)

pub fn Comparison.new(baseline: Layout, room: Layout, work: Jobs) -> Comparison {
  Comparison { before: Rush.new(baseline, work), after: Rush.new(room, work) }
}

pub fn Comparison.is_over(self) -> Bool { @before.is_over() and @after.is_over() }

// Plays some turns in both kitchens. One that has finished stays as it is.
pub fn Comparison.advance(edit self, turns: Size) {
  for _ in 0..turns {
    autopilot.finish_turn(edit @before)
    autopilot.finish_turn(edit @after)
  }
}

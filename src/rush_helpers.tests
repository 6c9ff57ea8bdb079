// Plays a whole rush with every cook on autopilot.
import ./autopilot
import ./jobs { Jobs }
import ./rush { Rush }
import ./sample { sketch }

// No test's rush is this long, so one that's stuck fails its test and doesn't hang it.
const max_turns = 300

// Plays until every dish is served. `watch` is shown the rush before and after each turn.
pub fn watch_rush(rows: [Str], work: Jobs, watch: fn(Rush, Rush)) -> Rush {
  var state = Rush.new(sketch(rows), work)
  while not state.is_over() {
    expect state.turn < max_turns
    before = copy state
    autopilot.finish_turn(edit state)
    watch(before, state)
  }

  state
}

pub fn finished_rush(rows: [Str], work: Jobs) -> Rush {
  watch_rush(rows, work, (_, _) => {})
}

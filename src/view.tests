import random
import ./screen_helpers { OpenPlan, down, galley, left, right, up }

test "no keys break a screen of any size, and undo gets the plan back" (seed: u32) {
  var rng = random.new(seed), opened = OpenPlan.new(galley())
  keys = "12345hjklHJKLsdcxaubr.[]-+ \r\r\x1b\x7f".char_list().map(key => "{key}")
    + [up, down, left, right, "Tea: Pass\r"].map(key => "{key}")
  for _ in 0..100 {
    opened.session.send_keys(keys[rng.below(keys.size)])
    opened.session.advance(100ms)
    opened.session.resize((rng.below(90), rng.below(30)))
    _ = opened.render()
  }

  for _ in 0..100 { opened.state.undo() }
  expect opened.state.plan.room == galley().room and opened.state.plan.work == galley().work
}

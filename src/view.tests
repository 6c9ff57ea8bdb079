import random
import ./app { Plan }
import ./helpers { orders_of }
import ./jobs { Jobs }
import ./layout { Layout }
import ./sample { sketch }
import ./screen_helpers { OpenPlan, compared, down, galley, left, page_down, page_up, right, up }

// The numbers that begin the rows of the crew's table.
fn listed_cooks(screen: Str) -> List<Int> {
  rows = screen.cut_text("│Cook ").1 else panic("the screen has no table")
  rows.lines().filter_map(row => row.trim_prefix("│").cut(' ').0.to_int())
}

test "README.md's first kitchen is entered, walked and compared with the keys that it gives" {
  var opened = OpenPlan.new(Plan { room: Layout.bare(12, 7), work: Jobs {} })
  _ = opened.press("sPass\rllllllsGrill\rhhhhhc3aToast: Grill*2, Pass\r4a")
  expect opened.press("1llll  hhhh ").contains("Every dish is served, in 11")
  expect opened.press("2lllll\rhhh\r5")
    .contains("Now: 6 fewer steps and the same waits. Done on turn 5, against 11 before.")
}

test "the sample's fridge is carried with the keys that README.md gives" {
  expect compared("2jlllllllllll\rjjhhhhhh\r")
    .contains("Now: 154 fewer steps and 5 more waits. Done on turn 142, against 172 before.")
}

test "Page Down and Page Up reach a crew of six, in Walk and in Compare" {
  work = orders_of(["Toast"; 6], ["Toast: Grill*2"])
  var opened = OpenPlan.new(Plan { room: sketch(["GGGGGG", "123456"]), work })
  for (keys, cooks) in [("  ", [1, 2, 3, 4]), (page_down, [3, 4, 5, 6]), (page_up, [1, 2, 3, 4])] {
    screen = opened.press(keys)
    expect listed_cooks(screen) == cooks and screen.contains("│All 0 0 12 0 │")
  }

  expect listed_cooks(opened.press("5")) == [1, 2, 3, 4]
  expect listed_cooks(opened.press(page_down)) == [3, 4, 5, 6]
}

test "no keys break a screen of any size, and undo gets the plan back" (seed: u32) {
  var rng = random.new(seed), opened = OpenPlan.new(galley())
  keys = "12345hjklHJKLsdcxaubr.[]-+ \r\r\x1b\x7f".char_list().map(key => "{key}")
    + [up, down, left, right, "Tea: Pass\r"].map(key => "{key}")
  for _ in 0..100 {
    opened.session.send_keys(keys[rng.below(keys.size)])
    opened.session.advance(100ms)
    opened.session.resize((rng.below(90), rng.below(30)))
    _ = opened.render()
  }

  for _ in 0..100 { opened.state.undo() }
  expect opened.state.plan.room == galley().room and opened.state.plan.work == galley().work
}

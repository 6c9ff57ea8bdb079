import ./grid { Square }
import ./sample

fn finished(baseline: Layout, room: Layout) -> Comparison {
  var comparison = Comparison.new(baseline, room, sample.dinner())
  comparison.advance(1000)
  expect comparison.is_over()
  comparison
}

test "a layout's rush is the same on either side, whatever it's compared with" {
  var moved = sample.cafe()
  moved.exchange(Square { x: 11, y: 1 }, Square { x: 5, y: 3 })
  (forward, backward) = (finished(sample.cafe(), moved), finished(moved, sample.cafe()))
  expect forward.before == backward.after and forward.after == backward.before
  expect forward.after.total().steps < forward.before.total().steps
  expect forward.after.total().work == forward.before.total().work
}

test "the sample cafe has the counts that README.md gives" {
  var moved = sample.cafe()
  moved.exchange(Square { x: 11, y: 1 }, Square { x: 5, y: 3 })
  both = finished(sample.cafe(), moved)
  (before, after) = (both.before.total(), both.after.total())
  expect before.steps == 504 and before.waits == 32 and both.before.turn == 172
  expect after.steps == 504 - 154 and after.waits == 32 + 5 and both.after.turn == 142
}

test "the sample cafe has no idle turns, until its pizzas cook alone" {
  expect finished(sample.cafe(), sample.cafe()).before.total().idle == 0

  var work = sample.dinner()
  work.replace_recipe(0, jobs.parse_recipe("Pizza: Fridge, Prep*2, Oven*2+120, Pass"))
  var both = Comparison.new(sample.cafe(), sample.cafe(), work)
  both.advance(1000)
  total = both.before.total()
  expect (total.steps, total.waits, total.idle) == (438, 32, 1470) and both.before.turn == 702
}

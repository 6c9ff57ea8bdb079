// When a plan gets its first baseline, and when an undo takes a baseline back.
import ./app { Plan }
import ./layout { Layout }

// What the owner does that gives a plan its first baseline. A look is one at Compare.
pub type Occasion = carry | walk | look

// A baseline that's pinned outlasts an undo. A carry is an edit, so its baseline is undone with it.
table pins_baseline(occasion: Occasion, has_just_set_it: Bool) -> Bool {
  :look  | _     => true
  :walk  | true  => true
  :walk  | false => false
  :carry | _     => false
}

// The layouts that have been pinned as the baseline in this run.
pub type Baselines { pinned: List<Frozen<Layout>> = [] }

pub fn Baselines.new() -> Baselines { Baselines {} }

pub fn Baselines.is_pinned(self, baseline: Layout) -> Bool {
  @pinned.any(each => each.tiles == baseline.tiles)
}

// Makes the plan's layout its baseline if it has none, and pins the baseline if the occasion does.
// Nothing happens unless its layouts can cook the orders.
pub fn Baselines.settle(edit self, edit plan: Plan, occasion: Occasion, can_cook: Bool) {
  claim identical(plan.room, old plan.room) and identical(plan.work, old plan.work)
  claim if can_cook and old plan.baseline is none {
    plan.baseline == plan.room
  } else {
    identical(plan.baseline, old plan.baseline)
  }

  claim if can_cook and (occasion is :look or (occasion is :walk and old plan.baseline is none)) {
    plan.baseline is some(settled) and @is_pinned(settled)
  } else {
    identical(self, old self)
  }

  if not can_cook { return }

  is_first = plan.baseline is none
  if is_first { plan.baseline = plan.room }
  if pins_baseline(occasion, is_first)
      and plan.baseline is some(baseline)
      and not @is_pinned(baseline) {
    @pinned.push(Frozen.of(baseline))
  }
}

// The plan that an undo brings back. A pinned baseline stays, unless the edit was b or s.
pub fn Baselines.after_undo(self, now: Plan, take before: Plan, chooses_baseline: Bool) -> Plan {
  if now.baseline is some(baseline) and @is_pinned(baseline) and not chooses_baseline {
    before.baseline = baseline
  }

  before
}

import random
import ./app { App }
import ./grid { Square }
import ./helpers { one_each }
import ./jobs { Jobs }
import ./sample { sketch }
import ./screen_helpers { OpenPlan, after, galley, move_fridge }

fn new_file() -> Plan { Plan { room: Layout.bare(12, 7), work: Jobs {} } }

// This leaves Layout's cursor on the grill.
const enter_toast = "cllllsGrill\r3aToast: Grill*2\r4a"

test "the first layout that's walked or rearranged is the baseline, if it can cook the orders" {
  expect after(each(".", move_fridge, "{move_fridge}\rl\r1.")).plan.baseline == galley().room
  expect after("2x{each("1.", move_fridge)}").plan.baseline is none
}

test "an edit that's undone after a walk is compared with the layout that was walked" {
  expect after("2lx1.2u5").screen.contains("All 6 8 +2")
}

test "the layout that Compare showed is still before, once a station has been added" {
  looked = after("{enter_toast}5", new_file())
  expect looked.screen.contains("All 3 3 0")

  screen = after("2llsGrill\r5", looked.plan).screen
  expect screen.contains("All 3 1 -2")
  expect screen.contains("Now: 2 fewer steps and the same waits. Done on turn 3, against 5 before.")
}

test "a station that's added before the first look is in both layouts" {
  expect after("{enter_toast}2hhsGrill\r5", new_file()).screen.contains("All 1 1 0")
}

test "undoing a carry doesn't take back a baseline that Compare has shown" {
  carried = "{enter_toast}2\rh\r5"
  expect after(carried, new_file()).screen.contains("All 3 2 -1")
  expect after("{carried}2uhsGrill\r5", new_file()).screen.contains("All 3 1 -2")
}

test "looking at Compare leaves nothing to undo" {
  expect after("2lx5u").plan == Plan { ..galley(), baseline: sketch(["X...F", "1...."]) }
}

test "a walk after a carry doesn't stop an undo from taking back the carry's baseline" {
  expect after("{move_fridge}1.2u").plan == galley()
}

test "undoing b can take back a shown baseline, but that layout stays if a carry sets it again" {
  without_baseline = "4x5b4a52uuu"  // With no orders, only b can set a baseline.
  expect after(without_baseline).plan == galley()
  expect after("{without_baseline}{move_fridge}u").plan
    == Plan { ..galley(), baseline: galley().room }
}

type Action = draw | rearrange | walk | undo

test "the first layout that's walked or rearranged stays the baseline, unless that move is undone" (
  actions: List<Action>,
) {
  var state = App.new(Plan { room: sketch(["1.F", "..."]), work: one_each(["Fridge"]) })
  var baseline: Layout? = none, edits = 0

  // How many edits there were just after the one that chose the baseline, if an edit did.
  var chosen_by: Int? = none
  for action in actions {
    room = copy state.plan.room
    match action {
      :draw => {
        corner = Square { x: 0, y: 1 }
        state.change((edit plan) => {
          plan.room.tiles.set(corner, if room.is_floor(corner) { :counter } else { :floor })
        })

        edits += 1
      }
      :rearrange => {
        state.rearrange(Square { x: 2, y: 0 }, Square { x: 2, y: 1 })
        edits += 1
        if baseline is none { (baseline, chosen_by) = (room, edits) }
      }
      :walk => {
        state.play(:wait)
        if baseline is none { baseline = room }
      }
      :undo => {
        state.undo()
        if chosen_by == edits { (baseline, chosen_by) = (none, none) }
        if edits > 0 { edits -= 1 }
      }
    }

    expect state.plan.baseline == baseline
  }
}

// Each of these starts and ends in Layout, with the cursor at the top left.
table Errand   | keys: Str {
  draw         | "j k"
  carry        | "ll\rj\rkhh"
  add_order    | "4a2"
  remove_order | "4x2"
  walk         | "1.2"
  look         | "52"
  replace      | "5b2"
  swap         | "5s2"
  undo         | "u"
}

// The layouts that a plan should have, from the words of README.md and NOTES.md. Every one of them
// can cook the orders, if there are any.
data Layouts { room: Layout, baseline: Layout? = none, orders: Int = 0 }

data PlainHistory {
  now: Layouts,
  edits: List<(Errand, Layouts)> = [],
  shown: List<Layout> = [],
  is_walked: Bool = false,
}

fn PlainHistory.look(edit self) {
  if @now.orders == 0 { return }

  before = copy @now.baseline else @now.room
  @now.baseline = before
  @shown.push(before)
}

fn PlainHistory.undo(edit self) {
  (errand, before) = @edits.pop() else return
  (@now.room, @now.orders) = (before.room, before.orders)
  is_kept = @is_walked or @shown.any(room => room == @now.baseline)
  if errand is :replace | :swap or (errand is :carry and not is_kept) {
    @now.baseline = before.baseline
  }
}

fn PlainHistory.run(edit self, errand: Errand) {
  if errand is :replace | :swap { @look() }

  before = copy @now
  needs_baseline = before.baseline is none and before.orders > 0
  match errand {
    :draw => {
      corner = Square { x: 0, y: 1 }
      @now.room.tiles.set(corner, if before.room.is_floor(corner) { :counter } else { :floor })
    }
    :carry => {
      if needs_baseline { @now.baseline = before.room }
      @now.room.exchange(Square { x: 2, y: 0 }, Square { x: 2, y: 1 })
    }
    :add_order => @now.orders += 1
    :remove_order => if before.orders > 0 { @now.orders -= 1 }
    :replace => @now.baseline = before.room
    :swap => if before.baseline is some(room) {
      @now = Layouts { ..before, room, baseline: before.room }
    }
    :walk => {
      if needs_baseline { (@now.baseline, @is_walked) = (before.room, true) }
      return
    }
    :look => return @look()
    :undo => return @undo()
  }

  if @now != before { @edits.push((errand, before)) }
  if errand is :replace | :swap { @look() }
}

test "a baseline that Compare has shown changes only by b, s or undoing one of those" (seed: u32) {
  room = sketch(["1.F", "..#"])
  var rng = random.new(seed), plain = PlainHistory { now: Layouts { room } }
  var opened = OpenPlan.new(Plan { room, work: Jobs { ..one_each(["Fridge"]), orders: [] } })
  for _ in 0..20 {
    errand = Errand.all.get(rng.below(14)) else Errand.undo
    plain.run(errand)
    _ = opened.press(errand.keys)
    plan = opened.state.plan
    expect plan.room == plain.now.room and plan.work.orders.size == plain.now.orders
    expect plan.baseline == plain.now.baseline
  }
}

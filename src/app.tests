import ./helpers { one_each }
import ./sample { sketch }

type Action = draw | rearrange | walk | undo

test "the first layout that's walked or rearranged stays the baseline, unless that move is undone" (
  actions: List<Action>,
) {
  var state = App.new(Plan { room: sketch(["1.F", "..."]), work: one_each(["Fridge"]) })
  var baseline: Layout? = none, edits = 0

  // How many edits there were just after the one that chose the baseline, if an edit did.
  var chosen_by: Int? = none
  for action in actions {
    room = copy state.plan.room
    match action {
      :draw => {
        corner = Square { x: 0, y: 1 }
        state.change((edit plan) => {
          plan.room.tiles.set(corner, if room.is_floor(corner) { :counter } else { :floor })
        })

        edits += 1
      }
      :rearrange => {
        state.rearrange(Square { x: 2, y: 0 }, Square { x: 2, y: 1 })
        edits += 1
        if baseline is none { (baseline, chosen_by) = (room, edits) }
      }
      :walk => {
        state.play(:wait)
        if baseline is none { baseline = room }
      }
      :undo => {
        state.undo()
        if chosen_by == edits { (baseline, chosen_by) = (none, none) }
        if edits > 0 { edits -= 1 }
      }
    }

    expect state.plan.baseline == baseline
  }
}

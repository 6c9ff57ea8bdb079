// A rush in which the owner walks cook 1, and the autopilot walks the rest.
import ./autopilot
import ./cooks { Cook }
import ./grid { Direction }
import ./jobs { Jobs }
import ./layout { Layout }
import ./rush { Move, Rush }

pub type Walk { opening: Frozen<Rush>, moves: List<Move> = [], pub readonly state: Rush }
  claim rush.is_at_start(@opening)
  claim is_same_rush(@state, @opening)
  claim rush.is_between_turns(@state) and @state.turn == @moves.size

// These are two moments of a rush in one layout, with the same jobs.
spec fn is_same_rush(first: Rush, second: Rush) -> Bool {
  first.room == second.room and rush.have_same_jobs(first, second)
}

pub fn Walk.new(room: Layout, work: Jobs) -> Walk {
  claim if succeeds {
    rush.is_rush_of(result.state, room, work) and rush.is_at_start(result.state)
  }

  state = Rush.new(room, work)
  Walk { opening: Frozen.of(state), state }
}

// The owner's cook, while she has orders left.
pub fn Walk.owner(self) -> read Cook? {
  @state.cooks.first_where(cook => cook.number == 1 and cook.is_present())
}

// Plays one whole turn. Unless she's idle, the owner moves first, so the kitchen is still as she
// saw it.
pub fn Walk.play(edit self, move: Move) {
  claim is_same_rush(@state, old @state)
  claim @state.turn == old @state.turn + if (old @state).is_over() { 0 } else { 1 }

  // Her move goes to cook 1, and every other cook's is the autopilot's.
  claim before Rush.play(played, made) {
    every cook in played.cooks {
      if rush.is_next(played, cook) {
        made == if cook.number == 1 { move } else { autopilot.choose(played, cook) }
      }
    }
  }

  if @state.is_over() { return }

  turn = @state.turn
  while @state.turn == turn and @state.mover() is some(mover) {
    // Whoever moves, the layout and the jobs stay the same.
    invariant is_same_rush(@state, old @state)
    invariant if @state.turn == turn {
      not @state.is_over()
    } else {
      @state.turn == turn + 1 and rush.is_between_turns(@state)
    }

    cook = @state.cooks[mover]
    made = if cook.number == 1 { move } else { autopilot.choose(@state, cook) }
    @state.play(made)
  }

  @moves.push(move)
}

// What a colleague would do in the owner's place.
pub fn Walk.suggestion(self) -> Move {
  cook = @owner() else return :wait
  autopilot.choose(@state, cook)
}

// Goes back to the start of an earlier turn.
pub fn Walk.rewind(edit self, turn: Size) {
  claim is_same_rush(@state, old @state)

  played = replace(edit @moves, [])
  @state = @opening
  for move in played[..turn] { @play(move) }
}

// What an arrow key means. Walking into her next station works there, and walking into anything
// else that's built in is a slip of the finger, which costs no turn.
pub fn Walk.move_toward(self, direction: Direction) -> Move? {
  cook = try @owner()
  target = cook.square.toward(direction)
  if @state.room.is_floor(target) { return :step(direction) }

  is_next = @state.is_task_station(target, cook)
  if is_next and @state.room.door_of(target) is none { :work_at(target) } else { none }
}

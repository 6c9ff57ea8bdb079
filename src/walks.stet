// A rush in which the owner walks cook 1, and the autopilot walks the rest.
import ./autopilot
import ./cooks { Cook }
import ./grid { Direction }
import ./jobs { Jobs }
import ./layout { Layout }
import ./rush { Move, Rush }

pub type Walk { opening: Frozen<Rush>, moves: List<Move> = [], pub readonly state: Rush }

pub fn Walk.new(room: Layout, work: Jobs) -> Walk {
  state = Rush.new(room, work)
  Walk { opening: Frozen.of(state), state }
}

// The owner's cook, while she has orders left.
pub fn Walk.owner(self) -> read Cook? {
  @state.cooks.first_where(cook => cook.number == 1 and cook.is_present())
}

// Plays one whole turn. The owner moves first, so the kitchen is still as she saw it.
pub fn Walk.play(edit self, move: Move) {
  if @state.is_over() { return }

  turn = @state.turn
  if @owner() is not none { @state.play(move) }
  if @state.turn == turn { autopilot.finish_turn(edit @state) }
  @moves.push(move)
}

// What a colleague would do in the owner's place.
pub fn Walk.suggestion(self) -> Move {
  cook = @owner() else return :wait
  autopilot.choose(@state, cook)
}

// Goes back to the start of an earlier turn.
pub fn Walk.rewind(edit self, turn: Size) {
  played = replace(edit @moves, [])
  @state = @opening
  for move in played[..turn] { @play(move) }
}

// What an arrow key means. Walking into her next station works there, and walking into anything
// else that's built in is a slip of the finger, which costs no turn.
pub fn Walk.move_toward(self, direction: Direction) -> Move? {
  cook = try @owner()
  target = cook.square.toward(direction)
  if @state.room.is_floor(target) { return :step(direction) }

  is_next = @state.room.is_station(target, cook.task().stage.station)
  if is_next and @state.room.door_of(target) is none { :work } else { none }
}

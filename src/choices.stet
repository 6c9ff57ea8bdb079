// Which order a cook takes as a turn starts.
import ./bookings { Bookings }
import ./cooks { Choice, Cook }
import ./grid { Square }
import ./layout { Layout }
import ./routes

// The stations that a cook could get to in an empty kitchen. No step changes which those are.
pub fn stations_in_reach(room: Layout, start: Square) -> List<Square> {
  steps = routes.distances(room.empty_floor(), [start])
  room.tiles.squares().filter(station => {
    room.tiles.at(station) is :station(_)
      and room.work_squares([station]).any(square => steps.at(square) is not none)
  })
}

// Some station that's in the cook's reach admits the task at this position.
fn has_station(room: Layout, booked: Bookings, turn: Size, cook: Cook, at: Size) -> Bool {
  task = cook.tasks.get(at) else return false
  cook.reach.any(station => {
    room.is_station(station, task.stage.station) and booked.admits(station, turn, cook.number, task)
  })
}

pub fn next_order(room: Layout, booked: Bookings, turn: Size, cook: Cook) -> Choice {
  if has_station(room, booked, turn, cook, cook.done) { :first } else { :neither }
}

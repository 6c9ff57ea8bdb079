// Which order a cook takes as a turn starts.
import ./bookings { Bookings }
import ./cooks { Choice, Cook }
import ./grid { Square }
import ./layout { Layout }
import ./routes

// The stations that a cook could get to in an empty kitchen. No step changes which those are.
pub fn stations_in_reach(room: Layout, start: Square) -> List<Square> {
  steps = routes.distances(room.empty_floor(), [start])
  room.tiles.squares().filter(station => {
    room.tiles.at(station) is :station(_)
      and room.work_squares([station]).any(square => steps.at(square) is not none)
  })
}

// An order is `held` while it's cooking, or while all of its next stations in reach are full.
type Prospect = ready_to_unload | can_go_on | held | no_order

// How things stand for the order whose next task is at this position.
fn prospect(room: Layout, booked: Bookings, turn: Size, cook: Cook, at: Size) -> Prospect {
  task = cook.tasks.get(at) else return :no_order
  has_station = cook.reach.any(station => {
    room.is_station(station, task.stage.station) and booked.admits(station, turn, cook.number, task)
  })

  if not has_station {
    :held
  } else if task.action is :unload {
    :ready_to_unload
  } else {
    :can_go_on
  }
}

table preferred(first: Prospect, second: Prospect) -> Choice {
  :ready_to_unload | _                => :first
  _                | :ready_to_unload => :second
  :can_go_on       | _                => :first
  _                | :can_go_on       => :second
  _                | _                => :neither
}

pub fn next_order(room: Layout, booked: Bookings, turn: Size, cook: Cook) -> Choice {
  preferred(
    prospect(room, booked, turn, cook, cook.done),
    prospect(room, booked, turn, cook, cook.second),
  )
}

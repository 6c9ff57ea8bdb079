// Which order a cook takes as a turn starts.
import ./bookings { Bookings }
import ./cooks { Choice, Cook }
import ./grid { Grid, Square }
import ./layout { Layout }
import ./routes

// This is a station, and some square that it's worked from has a distance.
spec fn has_route(room: Layout, steps: Grid<Size?>, station: Square) -> Bool {
  room.tiles.has(station) and room.tiles.at(station) is :station(_) and any square: Square {
    room.is_floor(square)
      and grid.are_neighbors(square, room.front_of(station))
      and routes.distance(steps, square) >= 0
  }
}

fn is_reached(room: Layout, steps: Grid<Size?>, station: Square) -> Bool {
  claim result == has_route(room, steps, station)

  room.tiles.at(station) is :station(_)
    and room.work_squares([station]).any(square => steps.at(square) is not none)
}

// The stations that a cook could get to in an empty kitchen. No step changes which those are.
pub fn stations_in_reach(room: Layout, start: Square) -> List<Square> {
  spec fewest = routes.distances(room.empty_floor(), [start])
  claim every station: Square { result.has(station) == has_route(room, fewest, station) }

  steps = routes.distances(room.empty_floor(), [start])
  room.tiles.squares().filter(station => is_reached(room, steps, station))
}

// An order is `held` while it's cooking or left in, or while all of its next stations in reach are
// full.
type Prospect = ready_to_unload | can_go_on | held | no_order

// How things stand for the order whose next task is at this position.
fn prospect(
  room: Layout,
  booked: Bookings,
  turn: Size,
  left_in_stations: [Square],
  cook: Cook,
  at: Size,
) -> Prospect {
  task = cook.tasks.get(at) else return :no_order
  has_station = cook.reach.any(station => {
    room.is_station(station, task.stage.station)
      and booked.admits(station, turn, cook.number, task)
      and not left_in_stations.has(station)
  })

  if not has_station {
    :held
  } else if task.action is :unload {
    :ready_to_unload
  } else {
    :can_go_on
  }
}

table preferred(first: Prospect, second: Prospect) -> Choice {
  :ready_to_unload | _                => :first
  _                | :ready_to_unload => :second
  :can_go_on       | _                => :first
  _                | :can_go_on       => :second
  _                | _                => :neither
}

spec fn has_station_for(
  room: Layout,
  booked: Bookings,
  turn: Int,
  left_in_stations: [Square],
  cook: Cook,
  at: Size,
) -> Bool {
  at < cook.tasks.size and any station in cook.reach[..] {
    room.is_station(station, cook.tasks[at].stage.station)
      and bookings.is_admitted(booked.all, station, turn, cook.number, cook.tasks[at])
      and not left_in_stations.has(station)
  }
}

// Of their first two unserved orders, a cook takes the first that's ready to unload, or else the
// first that has a station to go to. They pass over a dish that's left in.
pub spec fn is_right(
  room: Layout,
  booked: Bookings,
  turn: Int,
  left_in_stations: [Square],
  cook: Cook,
  choice: Choice,
) -> Bool {
  can_take_first = has_station_for(room, booked, turn, left_in_stations, cook, cook.done)
  can_take_second = has_station_for(room, booked, turn, left_in_stations, cook, cook.second)
  is_first_ready = can_take_first and cook.tasks[cook.done].action is :unload
  is_second_ready = can_take_second and cook.tasks[cook.second].action is :unload
  match choice {
    :first => is_first_ready or (can_take_first and not is_second_ready)
    :second => (is_second_ready and not is_first_ready) or (can_take_second and not can_take_first)
    :neither => not can_take_first and not can_take_second
  }
}

pub fn next_order(
  room: Layout,
  booked: Bookings,
  turn: Size,
  left_in_stations: [Square],
  cook: Cook,
) -> Choice {
  claim is_right(room, booked, turn, left_in_stations, cook, result)

  preferred(
    prospect(room, booked, turn, left_in_stations, cook, cook.done),
    prospect(room, booked, turn, left_in_stations, cook, cook.second),
  )
}

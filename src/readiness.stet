// Whether a layout can cook a stack of orders at all.
import ./jobs { Jobs }
import ./layout { CookNumber, Layout }
import ./routes

pub type NotReady =
  | no_orders
  | blocked_door(Text)
  | missing_cook(CookNumber)
  | missing_station(Text)
  | out_of_reach(CookNumber, Text)

pub fn NotReady.message(self) -> Text {
  match self {
    :no_orders => "There are no orders yet."
    :blocked_door(name) => "The door of {name} has no floor to open onto."
    :missing_cook(cook) => "Cook {cook} has orders, but no place to start."
    :missing_station(name) => "There's no station named {name}."
    :out_of_reach(cook, name) => "Cook {cook} can't get to {name}."
  }
}

// Fails with the first thing that would keep a dish from ever being served.
pub fn check(room: Layout, work: Jobs) {
  if work.orders.is_empty() { fail NotReady.no_orders }

  for square in room.tiles.squares() {
    :station(station) = room.tiles.at(square) else continue
    if room.door_of(square) is some(door) and not room.is_floor(door) {
      fail NotReady.blocked_door(station.name)
    }
  }

  for cook in work.cooks() {
    start = room.start_of(cook) else fail NotReady.missing_cook(cook)
    steps = routes.distances(room.empty_floor(), [start])
    for name in Set.of(work.tasks_for(cook).map(task => task.stage.station)) {
      stations = room.stations_named(name)
      if stations.is_empty() { fail NotReady.missing_station(name) }
      if room.work_squares(stations).all(square => steps.at(square) is none) {
        fail NotReady.out_of_reach(cook, name)
      }
    }
  }
}

// What `check` fails with, as a value that a claim can compare.
pub fn problem(room: Layout, work: Jobs) -> NotReady? {
  check(room, work) catch e { return e }
  none
}

// Which ready dishes are left in, because there's nowhere to put them.
import ./bookings { Bookings }
import ./cooks { Cook }
import ./grid { Square }
import ./jams { Blocked }
import ./layout { Layout }

// The dish for the task at this position, if it's ready, its unloading hasn't begun, and all the
// stations in reach for its next stage are full.
fn blocked_dish(room: Layout, booked: Bookings, turn: Size, cook: Cook, at: Size) -> Blocked? {
  (task, next) = (try cook.tasks.get(at), try cook.tasks.get(at + 1))
  if task.action is not :unload or next.order != task.order { return none }

  station = try cook.reach.first_where(each => booked.admits(each, turn, cook.number, task))
  if not booked.is_free(station, turn) { return none }

  next_stations = cook.reach.filter(each => room.is_station(each, next.stage.station))
  if next_stations.any(each => booked.dish_in(each, turn) is none) { return none }
  Blocked { station, next_stations }
}

// They're listed by cook and then by order, which decides the one that comes out of a jam.
fn blocked_dishes(room: Layout, booked: Bookings, turn: Size, crew: [Cook]) -> List<Blocked> {
  crew.flat_map(
    cook => [cook.done, cook.second].filter_map(at => blocked_dish(room, booked, turn, cook, at))
  )
}

// The stations whose dishes are left in, as this turn starts.
pub fn stations(room: Layout, booked: Bookings, turn: Size, crew: [Cook]) -> List<Square> {
  jams.without_jams(blocked_dishes(room, booked, turn, crew)).map(dish => dish.station)
}

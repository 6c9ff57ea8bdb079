// Ready dishes that wait only for each other's stations. If all of them were left in, the rush
// would never end, so one has to come out.
import ./grid { Square }

// A ready dish in `station`. Its next stage could be at any of `next_stations`, but all are full.
pub data Blocked { station: Square, next_stations: List<Square> }

fn has_way_out(dish: Blocked, staying: [Blocked]) -> Bool {
  dish.next_stations.any(next => staying.all(other => other.station != next))
}

// Takes away each dish that could follow those that have gone. Any that remain are stuck for good.
fn has_jam(dishes: [Blocked]) -> Bool {
  var staying = copy dishes
  while staying.find_where(dish => has_way_out(dish, staying)) is some(at) {
    _ = staying.swap_remove(at)
  }

  not staying.is_empty()
}

// All of these dishes but the first of each jam. One that only waits behind a jam is kept.
pub fn without_jams(dishes: [Blocked]) -> List<Blocked> {
  if not has_jam(dishes) { return dishes }

  var kept = List<Blocked>()
  for dish in reverse dishes {
    kept.insert(0, dish)
    if has_jam(kept) { _ = kept.remove(0) }
  }

  kept
}

// Ready dishes that wait only for each other's stations. If all of them were left in, the rush
// would never end, so one has to come out.
import ./grid { Square }

// A ready dish in `station`. Its next stage could be at any of `next_stations`, but all are full.
pub data Blocked { station: Square, next_stations: List<Square> }

// Every station that one of these dishes could go on to holds one of them. A dish that waited for
// its own station would be a jam by itself, but a rush never gives one, since left_in.stet doesn't
// count it as blocked.
spec fn is_jam(group: [Blocked]) -> Bool {
  group.size > 0 and every dish in group {
    every next in dish.next_stations {
      any other in group { other.station == next }
    }
  }
}

spec fn are_among(group: [Blocked], dishes: [Blocked]) -> Bool {
  every dish in group { dishes.has(dish) }
}

spec fn includes_jam(dishes: [Blocked]) -> Bool {
  any group: List<Blocked> { are_among(group, dishes) and is_jam(group) }
}

spec fn would_jam(dish: Blocked, staying: [Blocked]) -> Bool {
  any group: List<Blocked> {
    is_jam(group)
      and group.has(dish)
      and every other in group { other == dish or staying.has(other) }
  }
}

fn has_way_out(dish: Blocked, staying: [Blocked]) -> Bool {
  dish.next_stations.any(next => staying.all(other => other.station != next))
}

// Takes away each dish that could follow those that have gone. Any that remain are stuck for good.
fn has_jam(dishes: [Blocked]) -> Bool {
  claim result == includes_jam(dishes)

  var staying = copy dishes
  while staying.find_where(dish => has_way_out(dish, staying)) is some(at) {
    invariant are_among(staying, dishes)
    invariant every group: List<Blocked> {
      if are_among(group, dishes) and is_jam(group) { are_among(group, staying) }
    }

    _ = staying.swap_remove(at)
  }

  not staying.is_empty()
}

// All of these dishes but the first of each jam. One that only waits behind a jam is kept.
pub fn without_jams(dishes: [Blocked]) -> List<Blocked> {
  claim are_among(result, dishes)

  // The dishes that stay never wait only for each other.
  claim not includes_jam(result)

  // A dish comes out only if it would make a jam with those that stay.
  claim every dish in dishes { result.has(dish) or would_jam(dish, result) }

  if not has_jam(dishes) { return dishes }

  var kept = List<Blocked>()
  for at, dish in reverse dishes {
    invariant are_among(kept, dishes) and not includes_jam(kept)
    invariant every each in dishes[at..] { kept.has(each) or would_jam(each, kept) }

    kept.insert(0, dish)
    if has_jam(kept) { _ = kept.remove(0) }
  }

  kept
}

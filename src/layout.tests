import ./sample { sketch }

test "only the floor and the cooks' starts can be walked on" {
  room = sketch([".1#F"])
  expect [-1, 0, 1, 2, 3, 4].filter(x => room.is_floor(Square { x, y: 0 })) == [0, 1]
}

test "an oven is worked from beside its door, and any other station from beside itself" {
  room = sketch(["Fv", ".."])
  expect room.front_of(Square { x: 0, y: 0 }) == Square { x: 0, y: 0 }
  expect room.front_of(Square { x: 1, y: 0 }) == Square { x: 1, y: 1 }
}

fn moved(rows: [Str], from: (Int, Int), to: (Int, Int)) -> Layout {
  var room = sketch(rows)
  room.exchange(Square { x: from.0, y: from.1 }, Square { x: to.0, y: to.1 })
  room
}

test "a station trades places with whatever it's put on" {
  expect moved(["F#X1"], (0, 0), (0, 0)) == sketch(["F#X1"])
  expect moved(["F#X1"], (0, 0), (1, 0)) == sketch(["#FX1"])
  expect moved(["F#X1"], (0, 0), (2, 0)) == sketch(["X#F1"])
  expect moved(["F#X1"], (0, 0), (3, 0)) == sketch(["1#XF"])
}

test "an oven that's moved turns its door only if it has to" {
  expect moved([">..#"], (0, 0), (3, 0)) == sketch(["#..<"])
  expect moved(["...<"], (3, 0), (1, 0)) == sketch([".<.."])
}

test "a door goes round the sides that have floor, and then away" {
  var room = sketch([".F."])
  fridge = Square { x: 1, y: 0 }
  for x in [2, 0, 1, 2] {
    room.turn_door(fridge)
    expect room.front_of(fridge).x == x
  }
}

test "a new cook fills a gap in the numbers" {
  var room = sketch(["1.3"])
  for x in 0..3 { room.add_cook(Square { x, y: 0 }) }
  expect room == sketch(["123"])
}

test "a wall can't be moved over a station or a cook" {
  expect sketch(["F1#"]).resized(2, 2) == sketch(["F1", ".."])
  expect sketch([each(".1", ".F")]).resized(1, 1) is none
  expect sketch(["."]).resized(1, 0) is none
}

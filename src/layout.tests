import ./sample { sketch }

test "only the floor and the cooks' starts can be walked on" {
  room = sketch([".1#F"])
  expect [-1, 0, 1, 2, 3, 4].filter(x => room.is_floor(Square { x, y: 0 })) == [0, 1]
}

test "an oven is worked from beside its door, and any other station from beside itself" {
  room = sketch(["Fv", ".."])
  expect room.front_of(Square { x: 0, y: 0 }) == Square { x: 0, y: 0 }
  expect room.front_of(Square { x: 1, y: 0 }) == Square { x: 1, y: 1 }
}

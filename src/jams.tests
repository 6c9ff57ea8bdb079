fn station_for(letter: u8) -> Square { Square { x: Int(letter), y: 0 } }

// The stations whose dishes stay. "a:bc" is a dish in station a, which could go on to b or c.
fn staying(dishes: Str) -> Text {
  blocked = dishes.words().map(word => Blocked {
    station: station_for(word[0]),
    next_stations: word.bytes[2..].map(letter => station_for(letter)),
  })

  without_jams(blocked).map(dish => u8(dish.station.x)).utf8_lossy()
}

test "dishes stay if they wait, in the end, for a station that will empty" {
  expect staying("") == "" and staying("a:z") == "a" and staying("a:b b:c c:z") == "abc"
  expect staying("a:az") == "a" and staying("a:b b:az") == "ab"
}

test "just the first dish of a jam comes out" {
  expect staying("a:b b:a") == "b" and staying("b:a a:b") == "a"
  expect staying("a:b b:c c:a") == "bc" and staying("a:ab b:ab") == "b"
}

test "each jam loses a dish of its own" { expect staying("a:b c:d b:a d:c") == "bd" }

test "dishes that wait behind a jam stay, even if they also wait for each other" {
  expect staying("c:a a:b b:a") == "cb" and staying("a:b b:a c:a") == "bc"
  expect staying("a:bc b:a c:d d:c") == "abd"
}

test "a dish that waited only for its own station would come out, though no rush gives one" {
  expect staying("a:a") == ""
  expect staying("a:b c:d b:a d:c e:e") == "bd" and staying("a:bc b:a c:c") == "ab"
}

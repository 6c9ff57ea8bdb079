// The cafe that a new plan starts from.
import ./app { Plan }
import ./grid { Square }
import ./jobs { Jobs, Order }
import ./layout { Layout, Station, Tile }

table tile_for(symbol: u8) -> Tile {
  '.'       => :floor
  '#'       => :counter
  '1'..='9' => :start(Int(symbol - '0'))
  'C'       => :station(Station { name: "Coffee" })
  'F'       => :station(Station { name: "Fridge" })
  'G'       => :station(Station { name: "Grill" })
  'P'       => :station(Station { name: "Prep" })
  'R'       => :station(Station { name: "Rack" })
  'S'       => :station(Station { name: "Sink" })
  'X'       => :station(Station { name: "Pass" })
  '^'       => :station(Station { name: "Oven", door: :north })
  '>'       => :station(Station { name: "Oven", door: :east })
  'v'       => :station(Station { name: "Oven", door: :south })
  '<'       => :station(Station { name: "Oven", door: :west })
  else      => panic("a sketch has only the symbols above")
}

// Makes a layout from rows of equal length, with one symbol for each square.
pub fn sketch(rows: [Str]) -> Layout {
  var room = Layout.bare(rows[0].size, rows.size)
  for y, row in rows {
    for x, symbol in row.bytes { room.tiles.set(Square { x, y }, tile_for(symbol)) }
  }

  room
}

// The fridge is in a far corner and the oven opens across the narrow aisle, so there's room to
// improve.
pub fn cafe() -> Layout {
  sketch([
    "##S###v##G##",
    "#..........F",
    "#.########.#",
    "C.######P#.#",
    "#..........#",
    "#.1.2.3.4###",
    "###X########",
  ])
}

pub fn dinner() -> Jobs {
  recipes = [
    "Pizza: Fridge, Prep*2, Oven*5, Pass",
    "Burger: Fridge, Grill*4, Prep, Pass",
    "Salad: Fridge, Sink*2, Prep*3, Pass",
    "Latte: Fridge, Coffee*3, Pass",
  ].map(line => jobs.parse_recipe(line) catch _ { panic("the sample's recipes are well formed") })
  orders: List<Order> = [
    Order { dish: "Salad", cook: 1 },
    Order { dish: "Burger", cook: 2 },
    Order { dish: "Pizza", cook: 3 },
    Order { dish: "Pizza", cook: 4 },
    Order { dish: "Pizza", cook: 1 },
    Order { dish: "Salad", cook: 2 },
    Order { dish: "Latte", cook: 3 },
    Order { dish: "Burger", cook: 4 },
    Order { dish: "Latte", cook: 1 },
    Order { dish: "Pizza", cook: 2 },
    Order { dish: "Salad", cook: 3 },
    Order { dish: "Pizza", cook: 4 },
  ]
  Jobs { recipes, orders }
}

// What the program opens if no file is named.
pub fn plan() -> Plan { Plan { room: cafe(), work: dinner(), baseline: cafe() } }

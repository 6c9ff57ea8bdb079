// Scrolls rooms of drawn sizes on terminals of drawn sizes, and reads the view off the screen.
import random
import ./app { Plan }
import ./grid { Direction, Square }
import ./helpers { marks, one_each }
import ./layout { Layout, Station }
import ./screen_helpers { OpenPlan }

fn label(tag: Str, square: Square) -> Text {
  "{tag}{square.x.to_radix(36, 1)}{square.y.to_radix(36, 1)}"
}

// But for a cook and a Fridge, each square is a station whose name says where it is.
fn labeled_room(edit rng: random.Rng, tag: Str) -> Layout {
  var room = Layout.bare(3 + rng.below(22), 2 + rng.below(22))
  for square in room.tiles.squares() {
    room.tiles.set(square, :station(Station { name: label(tag, square) }))
  }

  start = Square { x: 1 + rng.below(room.tiles.width - 1), y: rng.below(room.tiles.height) }
  room.tiles.set(start, :start(1))
  room.tiles.set(start.toward(:west), :station(Station { name: "Fridge" }))
  room
}

// The first and last squares of a room that are on the screen, and the last that it has.
data Seen { first: Square, last: Square, end: Square }

fn seen(screen: Str, tag: Str, room: Layout) -> Seen? {
  squares = room.tiles.squares().filter(square => screen.contains(label(tag, square)))
  (xs, ys) = (squares.map(square => square.x), squares.map(square => square.y))
  Seen {
    first: Square { x: try xs.min(), y: try ys.min() },
    last: Square { x: try xs.max(), y: try ys.max() },
    end: Square { x: room.tiles.width - 1, y: room.tiles.height - 1 },
  }
}

fn Seen.hidden_sides(self) -> Text {
  var sides = ""
  if @first.x > 0 { sides.add("◀") }
  if @first.y > 0 { sides.add("▲") }
  if @last.x < @end.x { sides.add("▶") }
  if @last.y < @end.y { sides.add("▼") }
  sides
}

// Where this map would begin if it went as near to `corner` as its walls allow.
fn Seen.stopped_at(self, corner: Square) -> Square {
  Square {
    x: corner.x.clamp(0, @first.x + @end.x - @last.x),
    y: corner.y.clamp(0, @first.y + @end.y - @last.y),
  }
}

fn shared_corner(maps: [Seen]) -> Square {
  (one, other) = (maps[0].first, maps[maps.size - 1].first)
  Square { x: max(one.x, other.x), y: max(one.y, other.y) }
}

test "maps keep together, mark what they hide and scroll by one square, whatever came before" (
  seed: u32,
) {
  var rng = random.new(seed)
  rooms = ["=", "~"].map(tag => (tag, labeled_room(edit rng, tag)))
  var opened =
    OpenPlan.new(Plan { room: rooms[0].1, work: one_each(["Fridge*9"]), baseline: rooms[1].1 })
  var earlier = List<Seen>()
  for _ in 0..30 {
    before = copy opened.state
    side = if earlier.is_empty() { none } else { Direction.all.get(rng.below(7)) }
    if side is some(way) {
      scroll_keys = if earlier.size == 2 { "kljh" } else { "KLJH" }
      opened.session.send_keys("{Char(scroll_keys[Int(way)])}")
    } else if rng.below(3) == 0 {
      opened.session.resize((50 + rng.below(80), 20 + rng.below(15)))
    } else {
      opened.session.send_keys(["1", "5", "5", "s", "u", "r", "."][rng.below(7)])
    }

    screen = opened.render()
    maps = rooms.filter_map(((tag, room)) => seen(screen, tag, room))
    expect marks(screen) == marks(maps.map(map => map.hidden_sides()).join(""))
    expect screen.contains(" scroll") == (marks(screen) != "")

    var corner = shared_corner(maps)
    if side is some(way) {
      corner = shared_corner(earlier).toward(way)
      expect opened.state == before
    }

    for map in maps { expect map.first == map.stopped_at(corner) }
    earlier = maps
  }
}

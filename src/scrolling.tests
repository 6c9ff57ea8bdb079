// Maps that don't fit on the screen.
import random
import ./app { Plan }
import ./grid { Square }
import ./helpers { marks, one_each }
import ./layout { Layout, Station }
import ./sample
import ./screen_helpers { OpenPlan, after, down, galley, left, right, up }

// All floor, but for a Fridge at the top left, with cook 1 beside it, and a Pass at the bottom
// right.
fn hall(width: Size = 20, height: Size = 16) -> Layout {
  var room = Layout.bare(width, height)
  room.tiles.set(Square { x: 0, y: 0 }, :station(Station { name: "Fridge" }))
  room.tiles.set(Square { x: 1, y: 0 }, :start(1))
  room.tiles.set(Square { x: width - 1, y: height - 1 }, :station(Station { name: "Pass" }))
  room
}

fn in_hall(dish: Str = "Fridge") -> Plan { Plan { room: hall(), work: one_each([dish]) } }

const to_far_corner = "L".repeat(30) + "J".repeat(30)

fn last_line(keys: Str, plan: Plan) -> Text {
  after(keys, plan).screen.lines().last() else panic("a screen has lines")
}

test "each screen marks where its maps are cut off" {
  expect marks(after("1", in_hall()).screen) == "▶▼"
  expect marks(after("2", in_hall()).screen) == "▶"  // Layout has room for 20 rows.
  expect marks(after("5", in_hall()).screen) == "▶▶▼▼"
}

test "the layout's map follows its cursor" {
  screen = after("2{"lj".repeat(30)}", Plan { ..in_hall(), room: hall(20, 25) }).screen
  expect marks(screen) == "◀▲" and screen.contains("╭ 20 by 25 ─") and screen.contains("Pas│")
}

test "both of the comparison's maps follow the cook in the current layout" {
  var plan = Plan { ..in_hall("Pass"), baseline: hall() }
  plan.room.exchange(Square { x: 0, y: 0 }, Square { x: 19, y: 15 })
  expect marks(after("5", plan).screen) == "▶▶▼▼" and marks(after("5s", plan).screen) == "◀◀▲▲"
}

test "a smaller room's map stops at its own walls" {
  screen = after("5", Plan { ..in_hall("Pass"), baseline: hall(5, 4) }).screen
  expect marks(screen) == "◀▲" and screen.count("Fri") == 1 and screen.count("Pas") == 2
}

test "the comparison's maps scroll together, and presses at a wall aren't stored up" {
  (west, south, north, east) = each((left, down, up, right), ("h", "j", "k", "l"))
  expect after("5", in_hall()).screen.count("Fri") == 2

  far = "5{east.repeat(30)}{south.repeat(30)}"
  corner = after(far, in_hall()).screen
  expect corner.count("Pas") == 2 and marks(corner) == "◀◀▲▲"

  back = after("{far}{west}", in_hall()).screen
  expect not back.contains("Pas") and marks(back) == "◀◀▲▲▶▶"
  expect marks(after("{far}{north}", in_hall()).screen) == "◀◀▲▲▼▼"
}

test "the comparison follows again after r or another screen, and not before" {
  expect after("5l{each("r", "25", "15")}", in_hall()).screen.count("Fri") == 2
  expect not after("5l{each("5", "b", "bs", "bu")}", in_hall()).screen.contains("Fri")
}

test "during a replay, scrolling starts from what's shown and then stays put" {
  expect marks(after("5r{".".repeat(31)}h", in_hall("Pass")).screen) == "◀◀▲▲▶▶"

  ended = after("5rl\r", in_hall("Pass")).screen
  expect marks(ended) == "◀◀▶▶▼▼" and ended.contains("All 32 32 0")
}

test "H, J, K and L scroll the walk's map, which plays no turn and chooses no baseline" {
  typed = after(to_far_corner, in_hall())
  expect typed.screen.contains("Pas") and marks(typed.screen) == "◀▲"
  expect typed.screen.contains("After turn 0") and typed.plan == in_hall()
  expect marks(after("{to_far_corner}H", in_hall()).screen) == "◀▲▶"
  expect marks(after("{to_far_corner}K", in_hall()).screen) == "◀▲▼"

  waited = after("{to_far_corner}.", in_hall()).screen
  expect waited.contains("Fri(1)") and waited.contains("All 0 1 0")
}

test "the walk follows again after a turn, one taken back, a restart or another screen" {
  (first, then) =
    each(("", "l"), ("", " "), ("", "a"), (".", "\x7f"), ("", "r"), ("", "21"), ("", "5"))
  expect after("{first}{to_far_corner}{then}", in_hall()) == after("{first}{then}", in_hall())
}

test "a key that plays no turn leaves the walk's map where it is" {
  (first, then) = each(("", "k"), ("", "\x7f"), ("", "1"), (" ", "."))
  expect marks(after("{first}{to_far_corner}{then}", in_hall()).screen) == "◀▲"
}

test "while a map is cut off, the keys that scroll it are named, on one line of 80 columns" {
  expect last_line("1", in_hall())
    == "HJKL scroll space work . wait a auto-step backspace back r restart q quit"
  expect last_line("5", Plan { ..galley(), baseline: hall() })
    == "arrows scroll r replay b baseline s swap u undo edit q quit"
  expect last_line("5r", in_hall())
    == "arrows scroll r replay space pause . step enter skip u undo edit q quit"
  expect not last_line("2", in_hall()).contains("scroll")
}

test "the sample cafe fits, so it has no marks and scrolling changes nothing" {
  plan = Plan { ..sample.plan(), baseline: none }
  (setup, keys) = each(("1", "LJ"), ("5", "lj"), ("5r.", "lj"), ("2", ""))
  typed = after(setup, plan)
  expect marks(typed.screen) == "" and not typed.screen.contains("scroll")
  expect after("{setup}{keys}", plan) == typed
}

// The rest scrolls rooms of drawn sizes on terminals of drawn sizes, and reads the view off the
// screen.

fn label(tag: Str, square: Square) -> Text {
  "{tag}{square.x.to_radix(36, 1)}{square.y.to_radix(36, 1)}"
}

// But for a cook and a Fridge, each square is a station whose name says where it is.
fn labeled_room(edit rng: random.Rng, tag: Str) -> Layout {
  var room = Layout.bare(3 + rng.below(22), 2 + rng.below(22))
  for square in room.tiles.squares() {
    room.tiles.set(square, :station(Station { name: label(tag, square) }))
  }

  start = Square { x: 1 + rng.below(room.tiles.width - 1), y: rng.below(room.tiles.height) }
  room.tiles.set(start, :start(1))
  room.tiles.set(start.toward(:west), :station(Station { name: "Fridge" }))
  room
}

// The first and last squares of a room that are on the screen, and the last that it has.
data Seen { first: Square, last: Square, end: Square }

fn seen(screen: Str, tag: Str, room: Layout) -> Seen? {
  squares = room.tiles.squares().filter(square => screen.contains(label(tag, square)))
  (xs, ys) = (squares.map(square => square.x), squares.map(square => square.y))
  Seen {
    first: Square { x: try xs.min(), y: try ys.min() },
    last: Square { x: try xs.max(), y: try ys.max() },
    end: Square { x: room.tiles.width - 1, y: room.tiles.height - 1 },
  }
}

fn Seen.hidden_sides(self) -> Text {
  var sides = ""
  if @first.x > 0 { sides.add("◀") }
  if @first.y > 0 { sides.add("▲") }
  if @last.x < @end.x { sides.add("▶") }
  if @last.y < @end.y { sides.add("▼") }
  sides
}

// Where this map would begin if it went as near to `corner` as its walls allow.
fn Seen.stopped_at(self, corner: Square) -> Square {
  Square {
    x: corner.x.clamp(0, @first.x + @end.x - @last.x),
    y: corner.y.clamp(0, @first.y + @end.y - @last.y),
  }
}

fn shared_corner(maps: [Seen]) -> Square {
  (one, other) = (maps[0].first, maps[maps.size - 1].first)
  Square { x: max(one.x, other.x), y: max(one.y, other.y) }
}

test "maps keep together, mark what they hide and scroll by one square, whatever came before" (
  seed: u32,
) {
  var rng = random.new(seed)
  rooms = ["=", "~"].map(tag => (tag, labeled_room(edit rng, tag)))
  var opened =
    OpenPlan.new(Plan { room: rooms[0].1, work: one_each(["Fridge*9"]), baseline: rooms[1].1 })
  var earlier = List<Seen>()
  for _ in 0..30 {
    before = copy opened.state
    side = if earlier.is_empty() { none } else { Direction.all.get(rng.below(7)) }
    if side is some(way) {
      scroll_keys = if earlier.size == 2 { "kljh" } else { "KLJH" }
      opened.session.send_keys("{Char(scroll_keys[Int(way)])}")
    } else if rng.below(3) == 0 {
      opened.session.resize((50 + rng.below(80), 20 + rng.below(15)))
    } else {
      opened.session.send_keys(["1", "5", "5", "s", "u", "r", "."][rng.below(7)])
    }

    screen = opened.render()
    maps = rooms.filter_map(((tag, room)) => seen(screen, tag, room))
    expect marks(screen) == marks(maps.map(map => map.hidden_sides()).join(""))
    expect screen.contains(" scroll") == (marks(screen) != "")

    var corner = shared_corner(maps)
    if side is some(way) {
      corner = shared_corner(earlier).toward(way)
      expect opened.state == before
    }

    for map in maps { expect map.first == map.stopped_at(corner) }
    earlier = maps
  }
}

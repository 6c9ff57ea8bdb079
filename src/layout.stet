// A floor plan: where the counters and stations stand, and where each cook starts.
import ./grid { Direction, Grid, Square }

pub type CookNumber = Int where it >= 1

// A station with a door is an oven. Stations that share a name can stand in for each other.
pub data Station { name: Text, door: Direction? = none }

pub type Tile = floor | counter | start(CookNumber) | station(Station)

pub data Layout { tiles: Grid<Tile> }

pub fn Layout.bare(width: Size, height: Size) -> Layout {
  Layout { tiles: grid.filled(width, height, Tile.floor) }
}

pub fn Layout.is_floor(self, square: Square) -> Bool {
  @tiles.has(square) and @tiles.at(square) is :floor | :start(_)
}

pub fn Layout.is_station(self, square: Square, name: Str) -> Bool {
  @tiles.has(square) and @tiles.at(square) is :station(station) and station.name == name
}

// The square that this station's door covers when it's open, or none if it has no door.
pub fn Layout.door_of(self, square: Square) -> Square? {
  if not @tiles.has(square) { return none }
  :station(station) = @tiles.at(square) else return none
  square.toward(try station.door)
}

// A cook works from a square beside this one: the station itself, or an oven's open door.
pub fn Layout.front_of(self, station: Square) -> Square { @door_of(station) else station }

// Where the stations with this name stand, in reading order.
pub fn Layout.stations_named(self, name: Str) -> List<Square> {
  claim every square: Square { result.has(square) == @is_station(square, name) }

  @tiles.squares().filter(square => @is_station(square, name))
}

// The floor squares from which any of these stations can be worked.
pub fn Layout.work_squares(self, stations: [Square]) -> List<Square> {
  claim every square: Square {
    result.has(square)
      == (@is_floor(square)
        and any station in stations { grid.are_neighbors(square, @front_of(station)) })
  }

  stations
    .flat_map(station => Direction.all.map(direction => @front_of(station).toward(direction)))
    .filter(square => @is_floor(square))
}

pub fn Layout.start_of(self, cook: CookNumber) -> Square? {
  @tiles.squares().first_where(square => @tiles.at(square) == :start(cook))
}

// The cooks who have a place to start, lowest number first.
pub fn Layout.cooks(self) -> List<CookNumber> {
  @tiles.squares()
    .filter_map(square => if @tiles.at(square) is :start(cook) { some(cook) } else { none })
    .sorted()
}

// Which squares could be walked on if nobody else were here and every door were shut.
pub fn Layout.empty_floor(self) -> Grid<Bool> {
  claim result.width == @tiles.width and result.height == @tiles.height
  claim every square: Square {
    if result.has(square) { result.at(square) == @is_floor(square) }
  }

  var is_open = grid.filled(@tiles.width, @tiles.height, false)
  for square in is_open.squares() { is_open.set(square, @is_floor(square)) }
  is_open
}

// Moves whatever is on one square to another, and what was there goes the other way.
pub fn Layout.exchange(edit self, from: Square, to: Square) {
  (carried, displaced) = (copy @tiles.at(from), copy @tiles.at(to))
  @tiles.set(to, carried)
  @tiles.set(from, displaced)
  for square in [to, from] {
    if @room_for_door(square) is some(direction) { @set_door(square, direction) }
  }
}

// If the door of this station is blocked, a side on which it could open.
fn Layout.room_for_door(self, square: Square) -> Direction? {
  if @is_floor(try @door_of(square)) { return none }
  @open_sides(square).first()
}

fn Layout.open_sides(self, square: Square) -> List<Direction> {
  Direction.all.filter(direction => @is_floor(square.toward(direction)))
}

fn Layout.set_door(edit self, square: Square, door: Direction?) {
  if @tiles.at(square) is :station(station) {
    @tiles.set(square, :station(Station { ..station, door }))
  }
}

// Turns a station's door clockwise to the next side with floor. After the last, it has no door.
pub fn Layout.turn_door(edit self, square: Square) {
  :station(station) = @tiles.at(square) else return
  passed = station.door.map(side => Int(side)) else -1
  sides = @open_sides(square)
  @set_door(square, sides.first_where(side => Int(side) > passed))
}

// The new cook gets the lowest number that's free.
pub fn Layout.add_cook(edit self, square: Square) {
  if @tiles.at(square) is :start(_) { return }

  var number: CookNumber = 1
  while @start_of(number) is not none { number += 1 }
  @tiles.set(square, :start(number))
}

// Moves the right and bottom walls. It's none if that would cut off a station, a cook or all the
// room.
pub fn Layout.resized(self, width: Int, height: Int) -> Layout? {
  if width < 1 or height < 1 { return none }

  var room = Layout.bare(width, height)
  for square in @tiles.squares() {
    if room.tiles.has(square) {
      room.tiles.set(square, @tiles.at(square))
    } else if @tiles.at(square) is :station(_) | :start(_) {
      return none
    }
  }

  room
}

// Compare calls this for every frame, so it makes no list of the squares.
pub fn Layout.stations(self) -> List<Station> {
  var stations = List<Station>()
  for y in 0..@tiles.height {
    for x in 0..@tiles.width {
      if @tiles.at(Square { x, y }) is :station(station) { stations.push(station) }
    }
  }

  stations
}

// The name of each kind of station, once.
pub fn Layout.station_names(self) -> List<Text> {
  Set.of(@stations().map(station => station.name)).keys()
}

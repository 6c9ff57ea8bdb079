// A floor plan: where the counters and stations stand, and where each cook starts.
import ./grid { Direction, Grid, Square }

pub type CookNumber = Int where it >= 1

// A station with a door is an oven. Stations that share a name can stand in for each other.
pub data Station { name: Text, door: Direction? = none }

pub type Tile = floor | counter | start(CookNumber) | station(Station)

pub data Layout { tiles: Grid<Tile> }

pub fn Layout.bare(width: Size, height: Size) -> Layout {
  Layout { tiles: grid.filled(width, height, Tile.floor) }
}

pub fn Layout.is_floor(self, square: Square) -> Bool {
  @tiles.has(square) and @tiles.at(square) is :floor | :start(_)
}

pub fn Layout.is_station(self, square: Square, name: Str) -> Bool {
  @tiles.has(square) and @tiles.at(square) is :station(station) and station.name == name
}

// The square that this station's door covers when it's open, or none if it has no door.
pub fn Layout.door_of(self, square: Square) -> Square? {
  if not @tiles.has(square) { return none }
  :station(station) = @tiles.at(square) else return none
  square.toward(try station.door)
}

// A cook works from a square beside this one: the station itself, or an oven's open door.
pub fn Layout.front_of(self, station: Square) -> Square { @door_of(station) else station }

// Where the stations with this name stand, in reading order.
pub fn Layout.stations_named(self, name: Str) -> List<Square> {
  @tiles.squares().filter(square => @is_station(square, name))
}

// The floor squares from which any of these stations can be worked.
pub fn Layout.work_squares(self, stations: [Square]) -> List<Square> {
  stations
    .flat_map(station => Direction.all.map(direction => @front_of(station).toward(direction)))
    .filter(square => @is_floor(square))
}

pub fn Layout.start_of(self, cook: CookNumber) -> Square? {
  @tiles.squares().first_where(square => @tiles.at(square) == :start(cook))
}

// Which squares could be walked on if nobody else were here and every door were shut.
pub fn Layout.empty_floor(self) -> Grid<Bool> {
  var is_open = grid.filled(@tiles.width, @tiles.height, false)
  for square in is_open.squares() { is_open.set(square, @is_floor(square)) }
  is_open
}

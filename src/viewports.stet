// Which part of a room a map shows. This module knows nothing about the screen.
import ./grid { Direction, Square }

// The size of a rectangle, in squares.
pub data Extent { width: Size, height: Size }

spec fn is_inside(room: Extent, square: Square) -> Bool {
  0 <= square.x < room.width and 0 <= square.y < room.height
}

// The squares that are in view. `corner` is the one at their top left.
pub type Viewport { pub readonly corner: Square, pub readonly size: Extent, room: Extent }
  // The view is always within the room.
  claim 0 <= @corner.x and @corner.x + @size.width <= @room.width
  claim 0 <= @corner.y and @corner.y + @size.height <= @room.height

// How far past this side of the view the square lies, or 0 if it doesn't.
spec fn distance_past(view: Viewport, side: Direction, square: Square) -> Int {
  match side {
    :north => max(view.corner.y - square.y, 0)
    :east => max(square.x + 1 - view.corner.x - view.size.width, 0)
    :south => max(square.y + 1 - view.corner.y - view.size.height, 0)
    :west => max(view.corner.x - square.x, 0)
  }
}

// This is 0 just if the square is in view.
spec fn distance_from(view: Viewport, square: Square) -> Int {
  distance_past(view, :north, square)
    + distance_past(view, :east, square)
    + distance_past(view, :south, square)
    + distance_past(view, :west, square)
}

// As much of the room as fits in `space`, from as near to `corner` as its walls allow.
pub fn Viewport.new(corner: Square, space: Extent, room: Extent) -> Viewport {
  size = Extent { width: min(space.width, room.width), height: min(space.height, room.height) }
  x = corner.x.clamp(0, room.width - size.width)
  y = corner.y.clamp(0, room.height - size.height)
  Viewport { corner: Square { x, y }, size, room }
}

// Keeps `focus` near the middle.
fn Viewport.around(focus: Square, space: Extent, room: Extent) -> Viewport {
  claim if is_inside(room, focus) and space.width > 0 and space.height > 0 {
    distance_from(result, focus) == 0
  }

  Viewport.new(Square { x: focus.x - space.width / 2, y: focus.y - space.height / 2 }, space, room)
}

// Whether the room goes on past this side of the view.
pub fn Viewport.hides(self, side: Direction) -> Bool {
  claim if @room.width > 0 and @room.height > 0 {
    result == any square: Square {
      is_inside(@room, square) and distance_past(self, side, square) > 0
    }
  }

  // If any square is hidden on a side, so is the room's first or last.
  spec last = Square { x: @room.width - 1, y: @room.height - 1 }
  prove is_inside(@room, last) == is_inside(@room, Square { x: 0, y: 0 })

  match side {
    :north => @corner.y > 0
    :east => @corner.x + @size.width < @room.width
    :south => @corner.y + @size.height < @room.height
    :west => @corner.x > 0
  }
}

pub fn Viewport.is_cut_off(self) -> Bool { @size != @room }

// Where the owner has put a map's corner, unless it's still following its focus.
pub type Scroll = following | held_at(Square)

pub fn Scroll.view(self, focus: Square, space: Extent, room: Extent) -> Viewport {
  match self {
    :following => Viewport.around(focus, space, room)
    :held_at(corner) => Viewport.new(corner, space, room)
  }
}

// One square on from what's shown. At a wall, nothing changes.
pub fn Scroll.toward(self, side: Direction, shown: Viewport) -> Scroll {
  if shown.hides(side) { :held_at(shown.corner.toward(side)) } else { self }
}

// Each scroll toward a hidden square brings it one nearer, so every square can be brought into
// view.
pub proof fn scrolling_reaches(
  square: Square,
  side: Direction,
  scroll: Scroll,
  focus: Square,
  space: Extent,
  room: Extent,
) {
  require is_inside(room, square), space.width > 0, space.height > 0

  spec before = scroll.view(focus, space, room)
  spec after = scroll.toward(side, before).view(focus, space, room)
  claim if distance_past(before, side, square) > 0 {
    distance_from(after, square) == distance_from(before, square) - 1
  }
}

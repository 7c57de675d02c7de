// The fairground is measured in units, which are pixels when the picture is at its full size.
// x runs from the left edge, and heights run up from the ground.

pub const column_width = 40
pub const last_column = 30
pub const width = column_width * last_column
pub const lowest = 20
pub const highest = 580

// An end that's this close to the platform, or to another line, is meant to join it.
pub const margin = 12

// A joint's height is in whole units, but a pointer can be anywhere. So its distance counts to the
// nearest unit, and it's within the margin up to here.
pub const pointer_margin = F64(margin) + 0.5

pub type Column = Int where 0 <= it <= last_column
pub type Across = Int where 0 <= it <= width
pub type Height = Int where lowest <= it <= highest

pub type Heading = left | right

pub table Heading.sign(self) -> Int {
  :left  => -1
  :right => 1
}

pub table Heading.opposite(self) -> Heading {
  :left  => :right
  :right => :left
}

// A place where rails can meet. Rails that cross anywhere else pass each other by.
pub data Joint { column: Column, height: Height }

pub data Point { x: F64, height: F64 }

pub fn Joint.point(self) -> Point {
  Point { x: F64(@column * column_width), height: F64(@height) }
}

pub fn Point.distance_to(self, other: Point) -> F64 { (@x - other.x).hypot(@height - other.height) }

// A share of 0 gives this point, and 1 gives the other.
pub fn Point.toward(self, other: Point, share: F64) -> Point {
  Point { x: @x + (other.x - @x) * share, height: @height + (other.height - @height) * share }
}

// How far this point is from the straight line between two others, which have to differ.
pub fn Point.distance_to_segment(self, from: Point, to: Point) -> F64 {
  (run, rise) = (to.x - from.x, to.height - from.height)
  share = ((@x - from.x) * run + (@height - from.height) * rise) / (run * run + rise * rise)
  @distance_to(from.toward(to, share.clamp(0.0, 1.0)))
}

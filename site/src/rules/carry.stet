// A piece that's being carried in Arrange. Its tale isn't touched, so a carry that's interrupted
// can simply be dropped.
import ./field { Point }

// The piece was at `origin` when the pointer was at `from`. It stays there until the pointer has
// left `tap_radius`.
pub data Carry { origin: Point, from: Point, to: Point, tap_radius: F64 = 0.0 }

pub fn Carry.move_to(edit self, point: Point) {
  if point.distance_to(@from) < @tap_radius { return }
  @tap_radius = 0.0
  @to = point
}

pub fn Carry.place(self) -> Point {
  Point { x: @origin.x + @to.x - @from.x, height: @origin.height + @to.height - @from.height }
}

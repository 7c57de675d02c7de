// The smooth shape of a rail. The car and the picture both take their heights from here.
import ./field { Joint, Point, column_width, highest, lowest }
import ./track { Rail, Track }

// The physics counts in thousandths of a unit. Whole numbers make every ride repeat exactly, and
// leave no rounding error for the car to gain energy from.
pub const fine = 1000
pub const ceiling = 1000 * fine

pub type FineHeight = Int where 0 <= it <= ceiling

// How far a rail would rise in one column, if it went on as it does at one end.
pub type Slope = Int where lowest - highest <= it <= highest - lowest

pub data Curve { rail: Rail, left_slope: Slope, right_slope: Slope }

pub fn Curve.new(track: Track, rail: Rail) -> Curve {
  Curve {
    rail,
    left_slope: slope_at(track, rail.end(:left)),
    right_slope: slope_at(track, rail.end(:right)),
  }
}

// Only the oldest rail on each side counts, so a new branch peels away without bending the line.
// Their harmonic mean keeps a level rail level, and puts the top of a hill at its joint.
fn slope_at(track: Track, joint: Joint) -> Slope {
  before = track.rails.first_where(rail => rail.leaves(joint, :left))?.rise()
  after = track.rails.first_where(rail => rail.leaves(joint, :right))?.rise()
  match (before, after) {
    (some(a), some(b)) => if a * b > 0 { 2 * a * b / (a + b) } else { 0 }
    else => before else after else 0
  }
}

// This is a cubic Hermite curve, with t running from 0 to `span` in place of 0 to 1.
pub fn Curve.height_at(self, x: Int) -> FineHeight {
  require @rail.spans(x)

  // A curve meets both of its joints, and a level one stays level between them.
  claim if x == @rail.column * column_width { result == @rail.left * fine }
  claim if x == (@rail.column + 1) * column_width { result == @rail.right * fine }
  claim if @rail.rise() == 0 and @left_slope == 0 and @right_slope == 0 {
    result == @rail.left * fine
  }

  span = column_width
  t = x - @rail.column * span
  climb = @rail.rise() * t * t * (3 * span - 2 * t)
  bulge = t * (span - t) * (@left_slope * (span - t) - @right_slope * t)
  (@rail.left * fine + (climb + bulge) * fine / (span * span * span)).clamp(0, ceiling)
}

// The rail's angle at x, in radians, which is positive where it climbs to the right.
pub fn Curve.tilt_at(self, x: Int) -> F64 {
  require @rail.spans(x)

  if not @rail.spans(x - 1) { return F64(@left_slope).atan2(F64(column_width)) }
  if not @rail.spans(x + 1) { return F64(@right_slope).atan2(F64(column_width)) }
  F64(@height_at(x + 1) - @height_at(x - 1)).atan2(F64(2 * fine))
}

// Enough points along the rail to draw it, or to tell what the pointer is near.
pub fn Curve.points(self) -> List<Point> {
  List.filled_by(column_width / 4 + 1, i => {
    x = @rail.column * column_width + 4 * i
    Point { x: F64(x), height: F64(@height_at(x)) / F64(fine) }
  })
}

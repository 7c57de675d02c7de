// The parabola that a car follows after it runs off a loose end.
import ./curve { FineHeight, ceiling, fine }

// The height gained in one step.
pub type Rise = Int where -ceiling <= it <= ceiling

// `climb` is the height gained in the next step, and `droop` is how much less each step gains than
// the last. They're in millionths of a unit, since a fast car's path bends very slightly.
pub type Flight { climb: Int, droop: Int }
  claim -ceiling * fine <= @climb <= ceiling * fine and 0 <= @droop <= ceiling * ceiling * fine

pub fn Flight.new(rise: Rise, motion: FineHeight) -> Flight {
  require motion > 0

  Flight { climb: rise * fine, droop: (fine * fine + rise * rise) * fine / (2 * motion) }
}

pub fn Flight.rise(self) -> Rise { @climb / fine }

// A car that topples off an end falls almost straight down, and this is as steep as that gets.
const steepest_dive = -50 * fine * fine

pub fn Flight.next(self) -> Flight {
  Flight { ..self, climb: max(@climb - @droop, steepest_dive) }
}

// Motion goes as the square of speed, so a landing keeps the squared cosine of the angle between
// the flight and the rail. It keeps none if they meet head on.
spec fn kept_in_landing(motion: Int, flight_rise: Int, rail_rise: Int) -> Int {
  overlap = max(0, 1_000_000 + flight_rise * rail_rise)
  motion * overlap * overlap
    / ((1_000_000 + flight_rise * flight_rise) * (1_000_000 + rail_rise * rail_rise))
}

// The share of a landing car's motion that's along the rail. The rest is lost in the bump.
pub fn Flight.motion_along(self, rail_rise: Rise, motion: FineHeight) -> Int {
  claim 0 <= result <= motion
  tested claim (result - kept_in_landing(motion, @rise(), rail_rise)).abs() <= 1

  (a, b) = (F64(@rise()) / F64(fine), F64(rail_rise) / F64(fine))
  overlap = max(0.0, 1.0 + a * b)
  (F64(motion) * overlap * overlap / ((1.0 + a * a) * (1.0 + b * b))).to_int_clamped(0, motion)
}

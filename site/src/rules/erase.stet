// The Erase tool, which takes out the rails that it's moved over.
import ./field { Point }
import ./pick
import ./track { Track, keeps_fixed }

// The eraser is smaller than the pointer's reach, so that it can take out one rail among others.
pub fn eraser_radius(reach: F64) -> F64 { 0.7 * reach }

pub fn erased(take track: Track, fixed: Track, from: Point, to: Point, reach: F64) -> Track {
  proved require track.is_built_on(fixed)

  claim keeps_fixed(old track, result, fixed)

  // A quick swipe has long gaps between its events, so the eraser is tried all along it.
  steps = (from.distance_to(to) / 10.0).to_int_clamped(1, 150)
  for step in 1..=steps {
    invariant keeps_fixed(old track, track, fixed)

    point = from.toward(to, F64(step) / F64(steps))
    rail = pick.rail_near(track, point, eraser_radius(reach)) else continue
    if not fixed.rails.has(rail) { track.remove(rail) }
  }

  track
}

// When the car reaches each step of a ride. None of this affects how the ride turns out.
import ./car { Car }
import ./curve { fine }
import ./field { Point }

// This is in units per second per second.
const gravity = 330.0

// A car that's all but stopped is still shown moving this fast.
const crawl = 14.0

// No tale needs more turns than this. A car that goes on rocking is shown faster and faster.
pub const unhurried_turns = 3

pub fn timetable(trail: [Car]) -> List<F64> {
  claim never panics
  claim result.size == max(1, trail.size)

  var times: List<F64> = [0.0]
  for i in 1..trail.size {
    distance = trail[i - 1].point().distance_to(trail[i].point())
    speed = max(crawl, (speed_of(trail[i - 1]) + speed_of(trail[i])) / 2.0)
    hurry = 1.0 + 0.7 * F64(max(0, trail[i].turns - unhurried_turns))
    times.push(times[i - 1] + distance / speed / hurry)
  }

  times
}

fn speed_of(car: Car) -> F64 { (2.0 * gravity * F64(car.motion()) / F64(fine)).sqrt() }

// The last step that the car has reached.
pub fn step_at(times: [F64], seconds: F64) -> Int {
  max(0, times.partition_point(time => time <= seconds) - 1)
}

// `tilt` is in radians, and is positive when the car's right end is higher.
pub data Pose { point: Point, tilt: F64 = 0.0, velocity: F64 = 0.0 }

pub fn pose_at(trail: [Car], times: [F64], seconds: F64) -> Pose {
  require 0 < trail.size and times.size == trail.size

  claim never panics

  step = step_at(times, seconds)
  next = min(step + 1, trail.size - 1)
  share = if next == step { 0.0 } else { (seconds - times[step]) / (times[next] - times[step]) }
  (behind, ahead) = (trail[max(0, next - 1)].point(), trail[next].point())
  Pose {
    point: trail[step].point().toward(ahead, share),
    tilt: if next == step and trail[step].footing is :rail(curve) {
      curve.tilt_at(trail[step].x)
    } else if next == 0 {
      0.0
    } else {
      ((ahead.height - behind.height) / (ahead.x - behind.x)).atan()
    },
    velocity: if next == step {
      0.0
    } else {
      speed_of(trail[step]) * F64(trail[step].heading.sign())
    },
  }
}

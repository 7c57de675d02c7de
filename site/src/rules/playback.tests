import ./ride { Ride }
import ./tales { tales }
import ./track { Rail, Track, line }

test "playback runs from the ramp to where the car stopped" {
  ride = Ride(tales[0], tales[0].hinted_track())
  times = timetable(ride.trail)
  start = pose_at(ride.trail, times, 0.0)
  expect start.point == Point { x: 80.0, height: 500.0 } and start.tilt < 0.0
  expect pose_at(ride.trail, times, 99.0) == Pose { point: ride.last_car().point() }
}

test "a car that's left rocking in a dip doesn't keep anyone waiting long" {
  var track = tales[0].hinted_track()
  track.switch(track.forks()[0])
  ride = Ride(tales[0], track)
  expect ride.last_car().turns > 6
  expect step_at(timetable(ride.trail), 25.0) == ride.trail.size - 1
}

fn ride_on(rails: List<Rail>) -> Ride { Ride(tales[3], Track { rails: [tales[3].ramp()] + rails }) }

fn final_tilt(ride: Ride) -> F64 { pose_at(ride.trail, timetable(ride.trail), 999.0).tilt }

test "however far a car drops onto a gentle slope, it comes to rest along it" {
  // The car creeps off the end of the first line, and falls almost straight down.
  (height, rise) = (each(40, 250, 400, 480), each(-1..=2))
  ride = ride_on(
    line(3, [526, 480, 496, 481, 472, 488, 465, 479, 458, 475, 520])
      + line(13, List.filled_by(4, i => height + i * rise))
  )
  expect ride.ending == :stranded
  expect (final_tilt(ride) - (F64(rise) / 40.0).atan()).abs() < 0.002
}

test "a car that rocks to rest in a dip sits level, however steep its sides are" {
  ride = ride_on(line(3, [526, each(20, 300, 480), 580]))
  expect ride.last_car().x == 160 and final_tilt(ride) == 0.0
}

import ./ride { Ride }
import ./tales { tales }

test "playback runs from the ramp to where the car stopped" {
  ride = Ride(tales[0], tales[0].hinted_track())
  times = timetable(ride.trail)
  start = pose_at(ride.trail, times, 0.0)
  expect start.point == Point { x: 80.0, height: 500.0 } and start.tilt < 0.0
  expect pose_at(ride.trail, times, 99.0) == Pose { point: ride.last_car().point() }
}

test "a car that's left rocking in a dip doesn't keep anyone waiting long" {
  var track = tales[0].hinted_track()
  track.switch(track.forks()[0])
  ride = Ride(tales[0], track)
  expect ride.last_car().turns > 6
  expect step_at(timetable(ride.trail), 25.0) == ride.trail.size - 1
}

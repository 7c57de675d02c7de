import ./helpers { wedding }
import ./track { Track, line }

fn with_fork_switched() -> Ride {
  var track = wedding.hinted_track()
  track.switch(track.forks()[0])
  Ride(wedding, track)
}

test "a winning ride prints the tale itself" {
  ride = Ride(wedding, wedding.hinted_track())
  story = lines(wedding, ride)
  expect story.map(told => told.words) == wedding.beats.map(beat => beat.words)
  expect story.map(told => told.is_backward) == [false, false, false, true, true]
  expect story.all(told => not told.is_muddled) and last_line(ride) == "The End."
}

test "a muddled ride prints what was seen, and says where it went wrong" {
  ride = with_fork_switched()
  story = lines(wedding, ride)
  expect not story[2].is_muddled and story[3].is_muddled
  expect story[3..6].map(told => told.words) == [
    "A happy couple gave back their rings.",
    "A dragon breathed all its fire back in.",
    "Dragon again. It was starting to look familiar.",
  ]
  expect story[6].words == "Wedding again. It was starting to look familiar."
  expect last_line(ride) == "And there they sit to this day."
  expect advice(wedding, ride)
    == "Scene 4 should be Dragon, not Wedding. The car stopped outside the station."
}

test "advice tells a loose end from brakes that were overrun" {
  bare = Ride(wedding, Track { rails: [wedding.ramp()] + line(3, [476, 300]) })
  expect advice(wedding, bare) == "Scene 1, Castle, never came. The car ran off a loose end."

  var worn = copy wedding
  worn.station.brakes = 10
  expect advice(worn, Ride(worn, worn.hinted_track()))
    == "Every scene was right. The car was too fast for the brakes."
}

test "advice doesn't blame the brakes for a car that ran through the station above them" {
  ride = Ride(wedding, Track { rails: wedding.bare_track().rails + line(3, [476, 85, 85, 85, 85]) })
  expect ride.trail.any(car => wedding.station.holds(car))
  expect advice(wedding, ride) == "Scene 1, Castle, never came. The car ran off a loose end."
}

test "advice names a scene that came after the end" {
  short = Tale { ..wedding, beats: wedding.beats[..4] }
  expect advice(short, Ride(short, short.hinted_track()))
    == "The tale was over, and then came Home."
}

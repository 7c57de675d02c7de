// The ride that's being shown, and how far it has got.
import ./rules/car { Car }
import ./rules/playback
import ./rules/ride { Ride }
import ./rules/story { Line }
import ./rules/tale { Tale }
import ./rules/track { Track }

pub var ride: Ride? = none
pub var times: List<F64> = [0.0]
var all_lines: List<Line> = []

// These outlast their ride, so that the player can see them while mending the track.
pub var stalls: List<Car> = []

// The clock runs on for a while after the car stops, so that the lights can fade.
const afterglow = 4.0
pub var seconds = 0.0

pub live duration = @times[@times.size - 1]
pub live step = playback.step_at(@times, @seconds)
pub live is_running = @ride is not none and @seconds < @duration
pub live is_over = @ride is not none and not @is_running

live scenes_passed = if @ride is some(ride) {
  ride.seen.count(seen => seen.step <= @step)
} else {
  0
}

pub live lines: List<Line> = @all_lines[..@scenes_passed]

pub fn start(tale: Tale, track: Track) {
  started = Ride(tale, track)
  @times = playback.timetable(started.trail)
  @all_lines = story.lines(tale, started)
  @stalls = started.stalls().filter(car => car.turns < playback.unhurried_turns)
  @ride = started
  @seconds = 0.0
}

pub fn skip_to_end() { @seconds = max(@seconds, @duration) }

pub fn clear() {
  @ride = none
  @times = [0.0]
  @all_lines = []
  @seconds = 0.0
}

pub fn forget() {
  clear()
  @stalls = []
}

task keep_time {
  run while @ride is not none and @seconds < @duration + afterglow

  var last_frame = await Window.next_frame()
  loop {
    now = await Window.next_frame()

    // A hidden tab gets no frames, and the ride waits for it.
    @seconds += min(now - last_frame, 250.0) / 1000.0
    last_frame = now
  }
}

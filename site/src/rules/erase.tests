import ./helpers { bare, dragged }
import ./track { line }

const level = Track { rails: bare.rails + line(10, [300; 9]) }

test "a quick swipe erases the rail that it crosses" {
  expect dragged(level, [(460.0, 400.0), (460.0, 200.0)], tool: :erase).rails
    == bare.rails + line(10, [300; 2]) + line(12, [300; 7])
}

test "a swipe erases a steep rail wherever it crosses" {
  cliff = Track { rails: bare.rails + line(11, [440, 440, 60, 60]) }
  height = 100.0 + 10.0 * F64(each(0..=30))
  expect dragged(cliff, [(460.0, height), (540.0, height)], tool: :erase).rails
    == bare.rails + line(11, [440; 2]) + line(13, [60; 2])
}

import test_tabs { BrowserTab, TestColor, wait }
import ./helpers {
  color_at, drag, draw_dip, pixel_of, draw_wedding, open_fair, open_with_built,
  open_with_hint_built, ride_to_end, saved_track, stage,
}
import ./rules/field { Point }
import ./rules/ride { Ride }
import ./rules/tales { tales }
import ./rules/track { Track, line }

with test_tabs

const mint = TestColor { r: 94, g: 234, b: 212, a: 255 }
const gold = TestColor { r: 255, g: 201, b: 77, a: 255 }
const hay = TestColor { r: 226, g: 176, b: 74, a: 255 }
const cream = TestColor { r: 255, g: 243, b: 214, a: 255 }

test "a fork's arrow is drawn on the branch that the car will take" {
  tab = open_with_hint_built(0)
  on_upper = (993.0, 346.0)
  on_lower = (1010.0, 290.0)
  expect color_at(tab, on_upper) == mint and color_at(tab, on_lower) != mint
  drag(tab, [(1000.0, 338.0)])
  expect color_at(tab, on_upper) != mint and color_at(tab, on_lower) == mint
}

test "two arrows that point at each other are both seen, and each switches its own fork" {
  set_time_limit(120s)
  tab = open_fair(address: "/#wedding.08nisg0b298g0dgmy00dgn6w0g4osw0fzf680ii7k0")
  tab.press("escape")

  // Each has mint beside its tail, and ink the same way off its head.
  expect color_at(tab, (214.0, 402.0)) == mint and color_at(tab, (220.0, 401.0)).g < 100
  expect color_at(tab, (266.0, 412.0)) == mint and color_at(tab, (260.0, 413.0)).g < 100

  (arrow, heights) = each(((220.0, 398.0), [330, 410]), ((260.0, 416.0), [410, 470]))
  drag(tab, [arrow])
  ways = saved_track(tab, tales[0]).forks().sorted_by(fork => fork.start().column)
  expect ways.map(way => Int(way.end().height)) == heights
}

test "a scene is drawn where its hoop hangs" {
  // This is hsl(322 62% 70%), just inside the left of the wedding's hoop.
  expect color_at(open_fair(), (809.0, 190.0)) == TestColor { r: 226, g: 131, b: 191, a: 255 }
}

test "the hint shows where its fork goes, until it's turned off" {
  tab = open_fair()
  expect color_at(tab, (1040.0, 365.0)) == cream
  tab.click("Hint")
  expect color_at(tab, (1040.0, 365.0)) != cream
}

test "a stall's mark stays while the track is mended" {
  tab = open_with_hint_built(0)
  ride_to_end(tab)
  tab.click("Erase")
  drag(tab, [(1055.0, 393.0)])
  expect color_at(tab, (1064.0, 410.0)) == cream
  tab.click("Clear")
  expect color_at(tab, (1064.0, 410.0)) != cream
}

// How many pixels wide the word beside a stall's mark is, as far as it's in the picture.
fn width_of_word(tab: BrowserTab, stall: Point) -> Int {
  wait(250ms)
  (left, y) = pixel_of(tab, (max(stall.x - 70.0, 0.0), stall.height - 7.0))
  (right, _) = pixel_of(tab, (stall.x + 70.0, 0.0))
  var first = left.to_int_clamped(), last = right.to_int_clamped()
  while first < last and tab.color_at(stage, F64(first), y).g < 170 { first += 1 }
  while first < last and tab.color_at(stage, F64(last), y).g < 170 { last -= 1 }

  expect first < last
  last - first
}

test "a stall near the left edge has the whole of its word" {
  set_time_limit(120s)
  tab = open_fair()
  draw_dip(tab, 81.0)
  ride_to_end(tab)
  stalls = Ride(tales[0], saved_track(tab, tales[0])).stalls().map(car => car.point())
  expect stalls[1].x == 53.0

  // The marks stay as the track goes, and its lights with it.
  for button in ["Undo", "Undo", "Undo"] { tab.click(button) }

  expect (width_of_word(tab, stalls[1]) - width_of_word(tab, stalls[0])).abs() <= 2
}

test "the dotted line runs at the height that the car could still reach" {
  // The dots are six units apart, so one of these places has one.
  cars = Ride(tales[0], tales[0].hinted_track()).trail[600..607]
  places = cars.map(car => (F64(car.x), F64(car.energy) / 1000.0))
  tab = open_with_hint_built(0)
  expect places.all(place => color_at(tab, place).g < 80)
  ride_to_end(tab)
  expect places.any(place => color_at(tab, place).g >= 80)
}

test "a sign at the left edge points after a car that overshot, until the ride is cleared" {
  set_time_limit(120s)
  tab = open_fair()
  at_edge = (16.0, 57.0)
  draw_wedding(tab, rest: [(280.0, 125.0), (200.0, 125.0), (160.0, 78.0)])
  tab.click("Ride!")
  expect color_at(tab, at_edge) != gold
  tab.click("Skip")
  expect color_at(tab, at_edge) == gold
  wait(5s)
  expect color_at(tab, at_edge) == gold
  tab.press("escape")
  expect color_at(tab, at_edge) != gold
}

test "a jump either way ends with the car or its haystack in sight, or a sign where it left" {
  set_time_limit(120s)
  lip = each(40, 150, 190, 330)
  jumps = [
    line(3, [526] + [150; 18] + [lip]),
    line(3, [526, 480, 440, 400, 400, 400, 560]) + line(2, [lip, 150, 150, 200, 300, 360, 400]),
  ]

  track = Track { rails: tales[3].bare_track().rails + jumps[each(0, 1)] }
  trail = Ride(tales[3], track).trail
  end = trail[trail.size - 1].point()
  tab = open_with_built(tales[3], track)
  ride_to_end(tab)
  if trail.first_where(car => car.x < 0 or car.x > 1200) is some(gone) {
    expect color_at(tab, (if gone.x < 0 { 16.0 } else { 1184.0 }, gone.point().height)) == gold
  } else if end.height == 0.0 {
    expect color_at(tab, (end.x, -12.0)) == hay
  } else {
    expect color_at(tab, (end.x, end.height + 20.0)) == gold
  }
}

test "a car that drops onto the platform and stops at once is drawn level, on its wheels" {
  tab = open_fair(address: "/#wedding.08nit40b2shc0do7io")
  tab.click("Skip")
  expect tab.is_visible("The end, apparently.")

  // It stops at (219, 80). These are its back and its nose.
  expect color_at(tab, (198.0, 100.0)) == gold and color_at(tab, (236.0, 100.0)) == gold
}

test "the keyboard's pen can be seen after a ride" {
  tab = open_fair()
  for key in ["r", "r", "right", "right", "right", "right", "right"] { tab.press_in(stage, key) }

  expect color_at(tab, (325.0, 476.0)) == cream
}

test "each tool's ring is where the keys have moved it, before, during and after a ride" {
  set_time_limit(120s)
  tab = open_fair()
  tab.click("2")
  for _ in 0..each(0, 1, 2) { tab.press("r") }

  // The pen starts at the foot of the ramp, which is at (120, 456).
  var x = 120.0
  for (tool, radius) in [("d", 5.0), ("b", 5.0), ("e", 16.8)] {
    for key in [tool, "right", "right"] { tab.press_in(stage, key) }

    x += 80.0
    expect color_at(tab, (x + radius, 456.0)).g > 200
  }
}

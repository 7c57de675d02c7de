import ./car { Station }
import ./ride { Ending, Ride }
import ./tales { tales }
import ./track { line }

test "a track reads back as it was, with its forks as they were switched" {
  tale = tales[each(0..tales.size)]
  var track = tale.hinted_track()
  track.switch(track.forks()[each(0..track.forks().size)])
  expect decode(tale, encode(tale, track)) == track
}

expect decode(tales[0], "") == tales[0].bare_track()
expect decode(tales[0], each("abc", "zzzzzz", "000000", "-8noyo", "🐉🐉🐉")) is none

test "a code that repeats a rail is refused" {
  code = encode(tales[0], tales[0].hinted_track())
  expect decode(tales[0], code + code[..6]) is none
}

test "a code can hold 250 rails with the ramp and the platform, and no more" {
  (laid, opens) = each((245, true), (246, false))
  shelves = List.filled_by(laid, i => Rail { column: 20, left: 100 + i, right: 100 + i })
  track = Track { rails: tales[0].bare_track().rails + shelves }
  expect decode(tales[0], encode(tales[0], track)) == if opens { some(track) } else { none }
  expect fit(tales[0], encode(tales[0], track)) == if opens { some(track) } else { none }
}

test "a platform that's moved onto some rails hides just those" {
  level = line(8, [200; 8])
  code = encode(tales[0], Track { rails: tales[0].bare_track().rails + level })
  moved = Tale { ..tales[0], station: Station { column: 9, height: 200 } }
  expect fit(moved, code)?.rails == moved.bare_track().rails + [level[0], level[5], level[6]]
  expect decode(moved, code) is none
}

// The start of three codes that the first version saved: tale 1, as far as Home.
const as_far_as_home =
  "08niuc0b3r2w0djzbc0g04e40igcmo0kwkw40ndifw0puj5c0sbgp40ushek0x9ey80zqci0127d7g14oaq0"
    + "174cms19kejk1c0ggc1egid41gwkf01jgnuo1m0rc01om6801r7l401tt04g1whxk01rae8w1orslc1m96xs"
    + "1jqla81h7zmo1epngg1c7bak19oz4o176mys14odyo123xy80zjl0s0wz83g0uev640rui8s"

// How the ride ends, its number of steps, its last x, and the sum of its heights.
fn path_of_link(tale: Int, code: Str) -> (Ending, Int, Int, Int) {
  ride = Ride(tales[tale], decode(tales[tale], code) else panic("it didn't open"))
  (ride.ending, ride.trail.size, ride.last_car().x, ride.trail.sum(car => Int(car.height)))
}

fn path_of(rest: Str) -> (Ending, Int, Int, Int) { path_of_link(0, as_far_as_home + rest) }

// An old track keeps its ride, even the two here that end on the platform without joining it.
test path_of {
  "0paxrg0mrggw0k7w0o0hobkc"                         => (:in_station, 1881, 174, 537273729)
  "0pbzos0mte1c0kavjk0hs9w40f68z8"                   => (:fell, 1874, 181, 538958981)
  "0pbzos0mte1c0kavjk0hs9w40f6igk0colz80a6pms07otac" => (:fell, 2219, -164, 561516893)
}

// The first drops through a rail, the second falls through Whale's rim, and the third misses it.
test path_of_link {
  0, "08nit40b2shc0do7io"                                     => (:in_station, 140, 219, 63463377)
  3, "08rwxs0b5ry80dp2tg0g5nq80imrog0l62is0nly7w0q52qw0sl4rw0v4izk" => (:fell, 454, 533, 218158615)
  3, "08rwxs0b5ry80dp2tg0g5nq80imrog0l62is0nly7w0q52qw0sl4uo" => (:fell, 571, 650, 256658478)
}

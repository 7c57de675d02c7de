import ./blueprint
import ./field { Joint }
import ./helpers { bare, dragged, place_of }
import ./ride { Ride }
import ./tales { tales }
import ./track { Rail, line }

const level = Track { rails: bare.rails + line(10, [300; 9]) }

// Its fork's arrow is at (1000, 338), and moves to (1000, 295) when it's switched.
const forked = tales[0].hinted_track()

expect dragged(level, [(800.0, 100.0), (803.0, 101.0)], tool: each(Tool.all)) == level

test "a tap on an arrow switches its fork, and bending keeps it that way" {
  switched = dragged(forked, [(1000.0, 338.0), (1002.0, 338.0)])
  expect arrows(switched)[0].point == Point { x: 1000.0, height: 295.0 }
  bent = dragged(switched, [(1000.0, 295.0), (1000.0, 275.0)], tool: :bend)
  expect arrows(bent)[0].point == Point { x: 1000.0, height: 275.0 }
}

test "a tap switches a fork whose branch has been erased and drawn again" {
  var track = dragged(forked, [(1000.0, 338.0), (1000.0, 338.0)])
  track = dragged(track, [(1005.0, 300.0), (1005.0, 300.0)], tool: :erase)
  track = dragged(track, [(1040.0, 365.0), (1000.0, 295.0)])
  expect arrows(track).map(arrow => arrow.point) == [Point { x: 1000.0, height: 295.0 }]
  track = dragged(track, [(1000.0, 295.0), (1000.0, 295.0)])
  expect arrows(track).map(arrow => arrow.point) == [Point { x: 1000.0, height: 338.0 }]
}

type Nearby = Int where -4 <= it <= 4

// A fork on either side of column 11, with the heights of its joint and of where it points.
data Pointer { is_on_left: Bool, from: Nearby, to: Nearby }

fn track_of(pointers: [Pointer]) -> Track {
  var track = copy bare
  for i, pointer in pointers {
    from = Joint {
      column: if pointer.is_on_left { 10 } else { 12 },
      height: 300 + 15 * pointer.from,
    }

    for height in [100 + i, 300 + 5 * pointer.to] {
      rail = Rail.between(from, Joint { column: 11, height }) else panic("they're neighbors")
      if not track.rails.has(rail) { track.rails.push(rail) }
    }
  }

  track
}

test "wherever two forks point, their arrows are clear of each other" (pointers: [Pointer; 2]) {
  points = arrows(track_of(pointers)).map(arrow => arrow.point)

  // Branches that meet make a third fork. There may only be room then to show each arrow's middle.
  gap = if points.size <= 2 { 32.0 } else { 20.0 }
  for i, point in points {
    expect points[..i].all(other => other.distance_to(point) >= gap)
  }
}

test "in a crowd of forks, a tap on each arrow switches its own and no other" (
  pointers: [Pointer; 6],
) {
  track = track_of(pointers)
  for arrow in arrows(track) {
    place = place_of(arrow.point)
    tapped = dragged(track, [place, place])
    expect track.forks().filter(other => not tapped.forks().has(other)) == [arrow.fork]
  }
}

test "no tool moves the ramp or the platform" {
  from = each((100.0, 488.0), (160.0, 440.0), (200.0, 80.0), (320.0, 90.0))
  expect dragged(forked, [from, (110.0, 300.0)], tool: each(Tool.all)).rails[..5] == bare.rails
}

type TaleNumber = Int where 0 <= it < 8
type Offset = Int where -90 <= it <= 90

// A gesture that's aimed at the track's own joints and arrows is likelier to change something.
type Aim = near_joint(u8, Offset, Offset) | joint(u8) | arrow(u8)
type Aims = List<Aim> where 1 <= it.size <= 3
type Moves = List<(Tool, Aims)> where it.size <= 16

fn Aim.point(self, track: Track) -> Point {
  match self {
    :near_joint(at, across, up) => {
      joint = Aim.joint(at).point(track)
      Point { x: joint.x + F64(across), height: joint.height + F64(up) }
    }
    :joint(at) => pick.joints(track)[Int(at) % (2 * track.rails.size)].point()
    :arrow(at) => {
      placed = arrows(track)
      if placed.is_empty() {
        Aim.joint(at).point(track)
      } else {
        placed[Int(at) % placed.size].point
      }
    }
  }
}

test "after any gestures the car starts, and a save opens as the same track" (
  number: TaleNumber,
  moves: Moves,
) {
  set_time_limit(120s)
  tale = tales[number]
  var track = tale.bare_track()
  for (tool, aims) in moves {
    track = dragged(track, aims.map(aim => place_of(aim.point(track))), tool: tool, tale: tale)
    reopened = blueprint.decode(tale, blueprint.encode(tale, track)) else panic("it didn't open")
    expect reopened.rails == track.rails and Set.of(reopened.shut) == Set.of(track.shut)
    expect track.way_on(tale.ramp().end(:left), :left) is none
  }

  expect Ride(tale, track).trail.size > 40
}

import random
import ./curve { Curve }
import ./field { Height }
import ./helpers {
  bare, dragged, place_of, sketches_of, wedding, wedding_way_back, wedding_way_out,
}
import ./ride { Ride }
import ./tale { Tale }
import ./tales { tales }
import ./track { line }

fn laid(track: Track) -> List<Rail> { track.rails[bare.rails.size..] }

test "a quick line from near the ramp gets a joint in every column" {
  expect laid(dragged(bare, [(120.0, 460.0), (280.0, 300.0)])) == line(3, [476, 420, 380, 340, 300])
}

test "a line can start at the car, and nothing is built behind it" {
  expect laid(dragged(bare, [(70.0, 510.0), (120.0, 440.0), (160.0, 400.0)])) == line(3, [476, 400])
  expect dragged(bare, [(80.0, 500.0), (0.0, 400.0)]) == bare
}

test "a line from behind the car goes on down the ramp, and doesn't level its top" {
  track = dragged(bare, [(40.0, 500.0), (80.0, 500.0), (120.0, 476.0), (160.0, 400.0)])
  expect laid(track) == line(3, [476, 400])
  expect Ride(tales[0], dragged(tales[0].hinted_track(), [(0.0, 500.0), (80.0, 500.0)])).is_won
}

test "a line that stops short of the platform, or wobbles along it, joins it once" {
  expected = [Rail { column: 8, left: 100, right: 100 }, Rail { column: 7, left: 80, right: 100 }]
  expect laid(dragged(bare, [(360.0, 100.0), (each(305.0, 270.0, 130.0), 100.0)])) == expected
}

test "doubling back follows the hill down, and forks where it leaves" {
  track = dragged(bare, [(400.0, 200.0), (520.0, 320.0), (480.0, 285.0), (440.0, 290.0)])
  expect laid(track) == line(10, [200, 240, 280, 320]) + line(11, [290, 280])
  expect track.forks().map(fork => (fork.start(), fork.heading))
    == [(Joint { column: 12, height: 280 }, Heading.left)]
}

test "a line that crosses another passes by, and one that ends on it joins" {
  level = dragged(bare, [(400.0, 300.0), (640.0, 300.0)])
  expect dragged(level, [(440.0, 380.0), (600.0, 220.0)]).forks().is_empty()
  expect dragged(level, [(440.0, 380.0), (520.0, 308.0)]).forks().size == 1
}

test "a line straight up makes the steepest rail that there can be" {
  expect laid(dragged(bare, [(400.0, 200.0), (440.0, 200.0), (442.0, 500.0)]))
    == line(10, [200, 200, 500])
}

test "a line that doubles back after the last rail is spent can still be finished" {
  path: List<(F64, F64)> = [
    (600.0, 300.0), (0.0, 0.0), (974.0, 0.0), (0.0, 0.0), (1174.0, 0.0), (0.0, 0.0), (1174.0, 0.0),
    (0.0, 0.0), (694.0, 0.0), (0.0, 11204.0), (924.0, 0.0), (0.0, 0.0),
  ]
  expect dragged(bare, path).rails.size == most_rails
}

test "a scribble, even far outside the picture, keeps what was there" (path: List<(i16, i16)>) {
  set_time_limit(120s)
  track = dragged(bare, [(600.0, 300.0)] + path.map(place => (F64(place.0), F64(place.1))))
  expect track.rails[..bare.rails.size] == bare.rails and track.rails.size <= most_rails
  expect Set.of(track.rails).size == track.rails.size
}

test "an unsteady hand that traces a hint wins" {
  tale = tales[each(0..tales.size)]
  var hand = random.new(each(1, 2, 3, 4, 5))
  var track = tale.bare_track()
  for sketch in sketches_of(tale) {
    var path = List<(F64, F64)>()
    for joint in sketch.joints() {
      point = joint.point()
      path.push((point.x + 8.0 * hand.float() - 4.0, point.height + 8.0 * hand.float() - 4.0))
    }

    track = dragged(track, path, tale: tale)
  }

  expect Ride(tale, track).is_won
}

test "a slow, shaky hand can draw the whole journey without lifting the pen" {
  var hand = random.new(each(1, 2, 3))
  out = sketches_of(tales[0])[0].joints()
  journey = out + [out[out.size - 2]] + sketches_of(tales[0])[1].joints()
  var path = List<(F64, F64)>()
  for step in 0..(journey.size - 1) * 10 {
    point = journey[step / 10].point().toward(journey[step / 10 + 1].point(), F64(step % 10) / 10.0)
    path.push((point.x + 6.0 * hand.float() - 3.0, point.height + 6.0 * hand.float() - 3.0))
  }

  track = dragged(bare, path)
  expect track.forks().size == 1 and Ride(tales[0], track).is_won
}

const outward = dragged(bare, wedding_way_out)

fn draw_from_station(end: (F64, F64)) -> Track {
  dragged(outward, wedding_way_back[1..].reversed() + [end])
}

test "a way back that's drawn up to the hill forks there, and wins" {
  track = draw_from_station(
    each(
      (1020.0, 340.0),
      (1016.0, 336.0),
      (1052.0, 384.0),
      (1056.0, 392.0),
      (1012.0, 332.0),
      (1024.0, 344.0),
    )
  )
  expect track.forks().size == 1
  expect pick.loose_ends(track, :right) == [Joint { column: 28, height: 520 }]
  expect Ride(tales[0], track).scenes() == [:castle, :dragon, :wedding, :dragon, :home]
  expect Ride(tales[0], track).is_won
}

test "a line forks wherever it ends on the hill, and not if it goes on through" {
  x = 1000.0 + 4.0 * F64(each(0..20))
  height = if x < 1040.0 { x - 680.0 } else { 360.0 + 2.0 * (x - 1040.0) }
  expect draw_from_station((x, height)).forks().size == 1
  expect draw_from_station((1100.0, 345.0)).forks().is_empty()
}

// A slow measure of how far a point is from a rail, as the picture draws it.
fn gap(track: Track, rail: Rail, point: Point) -> F64 {
  drawn = Curve(track, rail).points()
  var least = F64.infinity()
  for i in 1..drawn.size {
    for step in 0..=100 {
      least = min(least, drawn[i - 1].toward(drawn[i], F64(step) / 100.0).distance_to(point))
    }
  }

  least
}

fn rails_within(track: Track, point: Point, reach: F64) -> List<Rail> {
  beside = track.rails.filter(rail => (rail.end(:left).point().x - point.x).abs() < 100.0)
  beside.filter(rail => gap(track, rail, point) <= reach)
}

type Percent = Int where 0 <= it < 100
type Degrees = Int where 0 <= it < 360
type Miss = Int where 0 <= it <= 12
type Length = Int where 30 <= it <= 250

// A straight line that ends `miss` units from a place along some rail.
data Approach { along: Percent, miss: Miss, side: Degrees, length: Length, from: Degrees }

fn away(point: Point, distance: Int, degrees: Int) -> Point {
  angle = F64(degrees) * (-1.0).acos() / 180.0
  Point {
    x: point.x + F64(distance) * angle.cos(),
    height: point.height + F64(distance) * angle.sin(),
  }
}

fn Approach.ends(self, track: Track, rail: Rail) -> (Point, Point) {
  drawn = Curve(track, rail).points()
  on_rail = drawn[@along / 10].toward(drawn[@along / 10 + 1], F64(@along % 10) / 10.0)
  end = away(on_rail, @miss, @side)
  (away(end, @length, @from), end)
}

// Whether the line is laid in one piece, and meets the track just once, where it stops. That has to
// be an end of the nearest rail.
fn joins_at_end(track: Track, start: Point, end: Point, tale: Tale = wedding) -> Bool {
  after = dragged(track, [place_of(start), place_of(end)], tale: tale)
  new = Track { rails: after.rails.filter(rail => not track.rails.has(rail)) }
  tips = pick.loose_ends(new, :left) + pick.loose_ends(new, :right)
  least = rails_within(track, end, 13.0).map(rail => gap(track, rail, end)).min() else 0.0
  nearest = pick.joints(Track { rails: rails_within(track, end, least + 0.5) })
  met = pick.joints(new).filter(joint => pick.joints(track).has(joint))
  after.rails[..track.rails.size] == track.rails
    and tips.size == 2
    and met is [joint]
    and tips.has(joint)
    and nearest.has(joint)
}

test "a line that ends within 12 units of another joins it, on any slope and from any side" (
  heights: [Height; 4],
  approaches: [Approach; 8],
) {
  set_time_limit(120s)
  hills = line(8, List.filled(8, 300) + heights.map(it => Int(it)) + List.filled(9, 300))
  track = Track { rails: bare.rails + hills }
  for i, approach in approaches {
    (start, end) = approach.ends(track, hills[8 + i % 3])
    if rails_within(track, start, 25.0).is_empty() { expect joins_at_end(track, start, end) }
  }
}

test "so does one that ends on any rail of a hint, or on the ramp" (approach: Approach, at: u8) {
  set_time_limit(120s)
  tale = tales[each(0..tales.size)]
  (track, fixed) = (tale.hinted_track(), tale.bare_track())
  for rail in [tale.ramp(), track.rails[5], track.rails[Int(at) % track.rails.size]] {
    (start, end) = approach.ends(track, rail)

    // A line joins whatever it starts on, and the loose ends and the platform on its way.
    loose = Heading.all.flat_map(heading => pick.loose_ends(track, heading))
    is_caught = List.filled_by(21, i => start.toward(end, F64(i) / 20.0)).any(point => {
      Platform(fixed).touches(point) or pick.nearest(loose, point, 35.0) is not none
    })

    if is_caught or not rails_within(track, start, 25.0).is_empty() { continue }
    expect joins_at_end(track, start, end, tale: tale)
  }
}

test "a line starts from any place on a rail, however steep" (
  heights: [Height; 4],
  approach: Approach,
) {
  hills = line(15, heights.map(it => Int(it)))
  track = Track { rails: bare.rails + hills }
  (_, point) = approach.ends(track, hills[1])
  expect pick.joints(track).has(Stroke(track, bare, point, 24.0).tip)
}

test "a line joins a slope from 12 units away, and not from 13" {
  slope = Track { rails: bare.rails + line(10, [200, 230, 260, 290, 320]) }
  (miss, forks) = each((12.0, 1), (13.0, 0))
  end = (500.0 - 0.6 * miss, 275.0 + 0.8 * miss)
  expect dragged(slope, [(360.0, 400.0), end]).forks().size == forks
}

test "a line that ends just halfway from 12 units to 13 joins a rail" {
  level = Track { rails: bare.rails + line(10, [300; 5]) }
  (height, forks) = each((312.5, 1), (312.51, 0))
  expect dragged(level, [(360.0, 400.0), (490.0, height)]).forks().size == forks
}

test "a line that ends at the ramp's foot leaves the car's way as it was" {
  track = tales[0].hinted_track()
  joined = dragged(track, [each((240.0, 560.0), (40.0, 380.0), (120.0, 380.0)), (120.0, 476.0)])
  expect joined.forks().size == 2 and joined.forks().all(fork => track.rails.has(fork.rail))
  expect Ride(tales[0], joined).is_won
}

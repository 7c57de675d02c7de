import ./arrows { arrows }
import ./blueprint
import ./curve { Curve }
import ./gesture { Tool }
import ./helpers { dragged, place_of, wedding }
import ./ride { Ride }
import ./tale { Tale }
import ./tales { tales }
import ./track { line }

type TaleNumber = Int where 0 <= it < 8

// These are measured from the platform's left end.
type Along = Int where 0 <= it <= 160
type Wobble = Int where -12 <= it <= 12
type Across = Int where -100 <= it <= 260
type Up = Int where -60 <= it <= 120
type Path = List<(Across, Up)> where it.size <= 4

data Move { tool: Tool, from: (Across, Up), through: Path }
type Moves = List<Move> where it.size <= 12

fn place(tale: Tale, across: Int, up: Int) -> (F64, F64) {
  (F64(tale.station.column * 40 + across), F64(tale.station.height + up))
}

fn is_over_platform(tale: Tale, joint: Joint, within: Int) -> Bool {
  0 <= joint.column - tale.station.column <= 4
    and (joint.height - tale.station.height).abs() <= within
}

// The columns in which the player's rails meet the platform, counted from its left end.
fn meetings(tale: Tale, track: Track) -> List<Int> {
  joints = pick.joints(Track { rails: track.rails[5..] })
  joints
    .filter(it => is_over_platform(tale, it, 0))
    .map(it => it.column - tale.station.column)
    .sorted()
}

expect tales.all(tale => is_bare(tale.bare_track()))

test "a joint is hidden just where a pointer would touch the platform" {
  platform = Platform(wedding.bare_track())
  joint = Joint { column: each(2, 3, 7, 8), height: each(67, 68, 79, 81, 92, 93) }
  expect platform.hides(joint) == platform.touches(joint.point())
}

test "a pointer that's just halfway to the next unit is that far from the platform" {
  platform = Platform(wedding.bare_track())
  (up, touches, is_clear) =
    each((12.49, true, false), (12.5, false, false), (24.49, false, false), (24.5, false, true))
  point = Point { x: 200.0, height: 80.0 + up }
  expect platform.touches(point) == touches and platform.is_well_clear_of(point) == is_clear
}

test "a line from the ramp that ends on the platform brings the car to it" (
  along: Along,
  up: Wobble,
) {
  tale = tales[each(0, 3, 5, 6, 7)]  // In the others, some of the platform is behind the ramp.
  track = dragged(
    tale.bare_track(),
    [place_of(tale.ramp().end(:right).point()), place(tale, along, up)],
    tale: tale,
  )
  trail = Ride(tale, track).trail
  arrival = trail.find_where(car => tale.station.slows(car)) else panic("it never got there")
  expect trail[..arrival].all(car => car.footing is :rail(_))
}

test "a line from any direction that ends on the platform joins it once" (
  number: TaleNumber,
  from: Across,
  along: Along,
  up: Wobble,
) {
  tale = tales[number]
  start = place(tale, from, each(-45, 45, 100, 300))
  expect meetings(
    tale,
    dragged(tale.bare_track(), [start, place(tale, along, up)], tale: tale),
  ).size == 1
}

test "a line that runs along the platform joins where it arrives, and lays no more" (
  number: TaleNumber,
  wobbles: [Wobble; 4],
) {
  tale = tales[number]
  (first, sign) = each((0, 1), (4, -1))
  var path: List<(F64, F64)> = [place(tale, 40 * first, 60)]
  for i in 0..each(1..=4) {
    path.push(place(tale, 40 * (first + sign * (i + 1)), wobbles[i]))
  }

  track = dragged(tale.bare_track(), path, tale: tale)
  expect tale.rails_laid(track) == 1 and meetings(tale, track) == [first + sign]
}

test "a line that crosses the platform and ends well clear passes by" (along: Along) {
  tale = tales[6]  // Its platform has room below it.
  (run, drop) = (each(-40, -15, 15, 40), each(-100, -45, 45, 100))

  // This keeps away from the platform's loose ends, which join any line that meets them.
  across = 60 + along / 4
  path = [place(tale, across - run, drop), place(tale, across + run, -drop)]
  expect meetings(tale, dragged(tale.bare_track(), path, tale: tale)) == []
}

test "no gesture leaves a loose end on the platform, tilts it, or turns a car off it" (
  number: TaleNumber,
  moves: Moves,
) {
  tale = tales[number]
  var track = tale.bare_track()
  for move in moves {
    path = ([move.from] + move.through).map(it => place(tale, it.0, it.1))

    // A tap on an arrow is meant to turn the car.
    is_tap = path.all(it => (it.0 - path[0].0).hypot(it.1 - path[0].1) < 8.0)
    if move.tool != :erase and is_tap { continue }
    track = dragged(track, path, tool: move.tool, tale: tale)
    reopened = blueprint.decode(tale, blueprint.encode(tale, track)) else panic("it didn't open")
    expect reopened.rails == track.rails and reopened.forks() == track.forks()
    for heading in Heading.all {
      ends = pick.loose_ends(track, heading).filter(end => is_over_platform(tale, end, 12))
      expect ends.all(end => is_over_platform(tale, end, 0))
      for rail in tale.platform() {
        expect track.way_on(rail.end(heading.opposite()), heading) == rail
        expect Curve(track, rail) == Curve { rail, left_slope: 0, right_slope: 0 }
      }
    }
  }
}

fn wedding_with(rails: List<Rail>) -> Track { Track { rails: wedding.bare_track().rails + rails } }

// The player's rails in tale 1, after a drag over these.
fn rails_after(rails: List<Rail>, path: [(Int, Int)], tool: Tool = :draw) -> List<Rail> {
  places = path.map(it => (F64(it.0), F64(it.1)))
  dragged(wedding_with(rails), places, tool: tool).rails[5..].sorted_by(rail => rail.column)
}

test "a line joins from 12 units away, and not from 13" {
  (height, expected) = each((92, 80), (93, 93), (68, 80), (67, 67))
  expect rails_after([], [(280, 125), (240, height)]) == line(6, [expected, 125])
}

test "a straight line from Home that ends 3 units low joins the platform's middle" {
  tale = tales[each(2, 4)]
  track =
    dragged(tale.bare_track(), [place_of(tale.hoops[3].center()), place(tale, 80, -3)], tale: tale)
  expect meetings(tale, track) == [2]
}

test "a line that runs along the platform joins it, wherever it goes next" {
  expect rails_after([], [(280, 125), (240, 80), (120, 78), (80, 40)])
    == line(2, [40, 80]) + line(6, [80, 125])
  expect rails_after([], [(280, 125), (240, 80), (200, 80), (160, 140)])
    == line(4, [140, 80]) + line(6, [80, 125])
  expect rails_after([], [(280, 240), (235, 80), (270, 80)]) == line(6, [80, 240])
}

test "a crossing passes by if it's steep, if it lingers, or if it leaves by the platform's end" {
  expect rails_after([], [(280, 240), (228, 35)]) == line(5, [35, 82, 240])
  expect rails_after([], [(280, 125), (240, 83), (200, 79), (160, 30)])
    == line(4, [30, 79, 83, 125])
  expect rails_after([], [(280, 121), (40, 61)]) == line(1, [61, 71, 81, 91, 101, 111, 121])
}

test "a line that ends where another crosses joins the platform, and the other still passes by" {
  crossing = line(5, [30, 82, 140])
  expect rails_after(crossing, [(280, 240), (240, 82)]) == crossing + line(6, [80, 240])
}

test "a loose end can be drawn, bent or erased back onto the platform" {
  joined = line(6, [80, 140])
  expect rails_after(line(6, [110, 140]), [(240, 110), (240, 82)]) == joined
  expect rails_after(line(6, [98, 157]), [(240, 98), (240, 78)], tool: :bend) == joined
  expect rails_after(line(5, [20, 78, 140]), [(205, 25)], tool: :erase) == joined
}

test "an end that was saved loose on the platform stays so until it's drawn over" {
  saved = line(6, [78, 125])
  expect rails_after(saved, [(400, 300), (440, 300)]) == saved + line(10, [300, 300])
  expect rails_after(saved, [(280, 125), (240, 78)]) == line(6, [80, 125])
}

test "a fork points along the platform again once the branch that it was tapped to is erased" {
  joint = place(wedding, 80, 0)
  var track = dragged(wedding.bare_track(), [place(wedding, 40, 80), joint])
  track = dragged(track, [place(wedding, 40, 0)])
  track = dragged(track, [place(wedding, 40, 220), joint])
  expect arrows(track).map(arrow => place_of(arrow.point)) == [place(wedding, 40, 80)]

  track = dragged(track, [place(wedding, 40, 80)], tool: :erase)
  expect arrows(track).map(arrow => place_of(arrow.point)) == [place(wedding, 40, 0)]
  expect blueprint.decode(wedding, blueprint.encode(wedding, track)) == track
}

test "a line that joins the platform's end leaves its way on, and one drawn from there takes it" {
  (end, away) = (place(wedding, 0, 0), place(wedding, -40, 120))
  track = wedding_with(line(2, [40, 80]))
  expect dragged(track, [away, end]).forks().map(fork => fork.rail) == line(2, [40, 80])
  expect dragged(track, [end, away]).forks().map(fork => fork.rail) == line(2, [200, 80])
}

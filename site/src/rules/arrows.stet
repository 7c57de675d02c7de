// Where each fork's arrow is drawn, and can be pressed.
import ./curve { Curve }
import ./field { Point }
import ./track { Branch, Track }

pub const arrow_radius = 16.0

pub data Arrow { fork: Branch, point: Point }

// An arrow sits at the far end of its branch. If it would cover another there, it goes back to the
// middle of the branch, or failing that, to wherever along it there's most room.
pub fn arrows(track: Track) -> List<Arrow> {
  claim result.map(arrow => arrow.fork) == track.forks()

  forks = track.forks()
  var points = forks.map(fork => fork.end().point())
  crowded = List.filled_by(forks.size, i => i).filter(i => room(points, i, points[i]) < full_room)
  for i in crowded { points[i] = places(track, forks[i])[0] }
  for i in crowded {
    roomiest = places(track, forks[i]).max_by(place => room(points, i, place))
    points[i] = roomiest else panic("a branch has places along it")
  }

  List.filled_by(forks.size, i => Arrow { fork: forks[i], point: points[i] })
}

const full_room = 2.0 * arrow_radius

// How near one arrow would be to any other, if it were at this place.
fn room(points: [Point], at: Int, place: Point) -> F64 {
  var least = full_room
  for i, other in points {
    if i != at and (other.x - place.x).abs() < least {
      least = min(least, other.distance_to(place))
    }
  }

  least
}

// The places along a branch, from its middle outward.
fn places(track: Track, fork: Branch) -> List<Point> {
  middle = (fork.start().point().x + fork.end().point().x) / 2.0
  Curve(track, fork.rail).points().sorted_by(point => (point.x - middle).abs())
}

// Finds the part of a track that a pointer means. `reach` is how far off the pointer may be.
import ./curve { Curve }
import ./field { Column, Heading, Joint, Point, highest, lowest }
import ./track { Branch, Rail, Track }

pub fn joints(track: Track) -> List<Joint> {
  track.rails.map(rail => rail.end(:left)) + track.rails.map(rail => rail.end(:right))
}

// The joints from which no rail goes on in this direction.
pub fn loose_ends(track: Track, heading: Heading) -> List<Joint> {
  track.rails.map(rail => rail.end(heading)).filter(end => track.way_on(end, heading) is none)
}

pub fn nearest(among: [Joint], point: Point, reach: F64) -> Joint? {
  found = try among.min_by(joint => joint.point().distance_to(point))
  if found.point().distance_to(point) <= reach { found } else { none }
}

pub fn rail_near(track: Track, point: Point, reach: F64) -> Rail? {
  found = try track.rails.min_by(rail => distance(track, rail, point))
  if distance(track, found, point) <= reach { found } else { none }
}

fn distance(track: Track, rail: Rail, point: Point) -> F64 {
  Curve(track, rail).points().map(on_rail => on_rail.distance_to(point)).min() else F64.infinity()
}

// A loose end comes first, since that's usually where someone wants to go on from.
pub fn joint_near(track: Track, point: Point, reach: F64) -> Joint? {
  ends = loose_ends(track, :left) + loose_ends(track, :right)
  if nearest(ends, point, 1.3 * reach) is some(end) { return end }
  rail = try rail_near(track, point, reach)
  nearest([rail.end(:left), rail.end(:right)], point, F64.infinity())
}

pub fn fork_near(track: Track, point: Point, reach: F64) -> Branch? {
  forks = track.forks()
  found = try forks.min_by(fork => fork.arrow().distance_to(point))
  if found.arrow().distance_to(point) <= reach { found } else { none }
}

// The joint nearest to this height that no rail uses yet, so that lines don't join by accident.
pub fn free_joint(track: Track, column: Column, height: F64) -> Joint {
  taken = joints(track)
  var joint = Joint { column, height: height.round().to_int_clamped(lowest, highest) }
  toward_middle = if joint.height > (lowest + highest) / 2 { -1 } else { 1 }
  while taken.has(joint) and lowest < joint.height + toward_middle < highest {
    joint.height += toward_middle
  }

  joint
}

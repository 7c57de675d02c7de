// Finds the part of a track that a pointer means. `reach` is how far off the pointer may be.
import ./arrows { Arrow }
import ./curve { Curve }
import ./field { Column, Heading, Height, Joint, Point, highest, lowest }
import ./track { Rail, Track, most_rails }

pub fn joints(track: Track) -> List<Joint> {
  claim every joint: Joint { result.has(joint) == track.uses(joint) }

  track.rails.map(rail => rail.end(:left)) + track.rails.map(rail => rail.end(:right))
}

// The joints from which no rail goes on in this direction.
pub fn loose_ends(track: Track, heading: Heading) -> List<Joint> {
  claim every end in result { track.way_on(end, heading) is none }

  track.rails.map(rail => rail.end(heading)).filter(end => track.way_on(end, heading) is none)
}

pub fn nearest(among: [Joint], point: Point, reach: F64) -> Joint? {
  claim if result is some(joint) { among.has(joint) }

  found = try among.min_by(joint => joint.point().distance_to(point))
  if found.point().distance_to(point) <= reach { found } else { none }
}

pub fn rail_near(track: Track, point: Point, reach: F64) -> Rail? {
  beside = track.rails.filter(rail => {
    rail.end(:left).point().x - reach <= point.x <= rail.end(:right).point().x + reach
  })

  found = try beside.min_by(rail => distance(track, rail, point))
  if distance(track, found, point) <= reach { found } else { none }
}

// A steep rail's points are far apart, so this measures to the lines that are drawn between them.
fn distance(track: Track, rail: Rail, point: Point) -> F64 {
  points = Curve(track, rail).points()
  gaps = List.filled_by(points.size - 1, i => point.distance_to_segment(points[i], points[i + 1]))
  gaps.min() else F64.infinity()
}

// A loose end is usually where someone wants to go on from. So it comes before any rail, and from
// this many times the pointer's reach.
const loose_end_reaches = 1.3

pub fn joint_near(track: Track, point: Point, reach: F64) -> Joint? {
  ends = loose_ends(track, :left) + loose_ends(track, :right)
  if nearest(ends, point, loose_end_reaches * reach) is some(end) { return end }
  rail = try rail_near(track, point, reach)
  nearest([rail.end(:left), rail.end(:right)], point, F64.infinity())
}

pub fn arrow_near(among: [Arrow], point: Point, reach: F64) -> Arrow? {
  claim if result is some(arrow) {
    any other in among { identical(other, arrow) }
  }

  found = try among.min_by(arrow => arrow.point.distance_to(point))
  if found.point.distance_to(point) <= reach { found } else { none }
}

// The joint nearest to this height that no rail uses yet, so that lines don't join by accident.
pub fn free_joint(track: Track, column: Column, height: F64) -> Joint {
  claim result.column == column
  claim if track.rails.size <= most_rails { not track.uses(result) }

  taken = joints(track)
  var joint = Joint { column, height: height.round().to_int_clamped(lowest, highest) }
  toward_middle = if joint.height > (lowest + highest) / 2 { -1 } else { 1 }
  spec first = joint.height
  while taken.has(joint) and lowest < joint.height + toward_middle < highest {
    invariant every passed: Height {
      if first <= passed < joint.height or joint.height < passed <= first {
        track.uses(Joint { column, height: passed })
      }
    }

    joint.height += toward_middle
  }

  // There are too few rails to fill half of a column.
  proof each_joint_needs_a_rail(track, column, min(first, joint.height), max(first, joint.height))
  joint
}

proof fn each_joint_needs_a_rail(track: Track, column: Column, low: Height, high: Height) {
  spec is_full = every height in low..=high { track.uses(Joint { column, height }) }
  claim if is_full { high - low < track.rails.size }

  if is_full and low <= high {
    heights =
      track.rails.map(rail => Int(if rail.column == column { rail.left } else { rail.right }))
    prove every height in low..=high { heights.has(height) }
    pigeonhole(range_list(low, high + 1), height => height, heights)
  }
}

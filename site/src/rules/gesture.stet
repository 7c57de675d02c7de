// One press, drag and release with a tool. The track that it began with isn't touched, so a gesture
// that's interrupted can simply be dropped.
import ./arrows { arrows }
import ./field { Heading, Joint, Point, highest, lowest, margin }
import ./pick
import ./platform { Platform, is_bare }
import ./stroke { Stroke }
import ./track { Branch, Track }

pub type Tool = draw | bend | erase

type Work = drawing(Stroke) | bending | erasing(Track)

// A pointer that moves less than this has only tapped.
const tap_distance = 8.0

pub type Gesture {
  before: Track,
  fixed: Track,
  reach: F64,
  start: Point,
  pointer: Point,
  work: Work,
  slack: F64,
  is_tap: Bool = true,
}
  claim is_bare(@fixed) and @before.is_built_on(@fixed)
  claim if @work is :drawing(stroke) { stroke.fixed == @fixed and stroke.before == @before }
  claim if @work is :erasing(track) { keeps_fixed(@before, track, @fixed) }

spec fn keeps_fixed(before: Track, after: Track, fixed: Track) -> Bool {
  after.is_built_on(fixed) and every way: Branch {
    if fixed.rails.has(way.rail) and before.takes(way) { after.takes(way) }
  }
}

// A finger that's pressed on an arrow can move as far as `roll`, and still only tap it.
pub fn Gesture.new(
  tool: Tool,
  track: Track,
  fixed: Track,
  point: Point,
  reach: F64,
  roll: F64 = 0.0,
) -> Gesture {
  require is_bare(fixed), track.is_built_on(fixed)

  claim result.before == track and result.fixed == fixed

  work: Work = match tool {
    :draw => :drawing(Stroke(track, fixed, point, reach))
    :bend => :bending
    :erase => :erasing(erased(track, fixed, point, point, reach))
  }

  may_roll = roll > tap_distance and pick.arrow_near(arrows(track), point, reach) is not none
  slack = if may_roll { roll } else { tap_distance }
  Gesture { before: track, fixed, reach, start: point, pointer: point, work, slack }
}

pub fn Gesture.move_to(edit self, point: Point) {
  claim @before == old @before and @fixed == old @fixed

  from = replace(edit @pointer, point)
  if point.distance_to(@start) >= @slack { @is_tap = false }
  match edit @work {
    :drawing(stroke) => stroke.move_to(point)
    :bending => {}
    :erasing(track) => track = erased(track, @fixed, from, point, @reach)
  }
}

// The track as it would be if the gesture ended now.
pub fn Gesture.outcome(self) -> Track {
  // The ramp and the platform are still first, and the track can be saved.
  claim result.is_built_on(@fixed)

  // Only a tap can turn a car off the ramp or the platform, where it used to roll along them.
  claim if @work is :erasing(_) or not @is_tap {
    every way: Branch {
      if @fixed.rails.has(way.rail) and @before.takes(way) { result.takes(way) }
    }
  }

  // Nor does a join turn a fork that points elsewhere, unless that branch is itself being joined.
  claim match @work {
    :erasing(track) => Platform(@fixed).keeps_ways(track, result)
    _ if @is_tap => result.rails == @before.rails
    :drawing(stroke) => every way: Branch {
      if @before.takes(way) and stroke.spares(way) { result.takes(way) }
    }
    :bending => Platform(@fixed).keeps_ways(@bent(), result)
  }

  match @work {
    :erasing(track) => @with_ends_joined(track)
    _ if @is_tap => @tapped()
    :drawing(stroke) => stroke.finished()
    :bending => @with_ends_joined(@bent())
  }
}

fn Gesture.with_ends_joined(self, take track: Track) -> Track {
  Platform(@fixed).join_new_ends(edit track, @before)
  track
}

fn Gesture.tapped(self) -> Track {
  var track = copy @before
  if pick.arrow_near(arrows(track), @start, @reach) is some(arrow) { track.switch(arrow.fork) }
  track
}

fn erased(take track: Track, fixed: Track, from: Point, to: Point, reach: F64) -> Track {
  proved require track.is_built_on(fixed)

  claim keeps_fixed(old track, result, fixed)

  // A quick swipe has long gaps between its events, so the eraser is tried all along it.
  steps = (from.distance_to(to) / 10.0).to_int_clamped(1, 150)
  for step in 1..=steps {
    invariant keeps_fixed(old track, track, fixed)

    rail = pick.rail_near(track, from.toward(to, F64(step) / F64(steps)), 0.7 * reach) else continue
    if not fixed.rails.has(rail) { track.remove(rail) }
  }

  track
}

// The share of a pull that's felt at the joint that's held, at its neighbors, and so on.
const falloff = [1.0, 0.85, 0.5, 0.15]

fn Gesture.bent(self) -> Track {
  claim keeps_fixed(@before, result, @fixed)

  var track = copy @before
  held = pick.joint_near(track, @start, @reach) else return track
  var settled = pick.joints(@fixed)
  var ring: List<Joint> = [held], moved = List<Joint>()
  for share in falloff {
    invariant every joint in moved { not @fixed.uses(joint) }

    var next_ring = List<Joint>()
    for joint in ring {
      if settled.has(joint) { continue }
      settled.push(joint)
      next_ring.append(@before.neighbors(joint))
      lifted = lift(edit track, joint, (@pointer.height - @start.height) * share)
      if lifted != joint { moved.push(lifted) }
    }

    ring = next_ring
  }

  for joint in moved { close_gap(edit track, @fixed, joint) }

  track
}

// Returns where the joint is now.
fn lift(edit track: Track, joint: Joint, distance: F64) -> Joint {
  claim every fixed: Track {
    if (old track).is_built_on(fixed) and not fixed.uses(joint) {
      keeps_fixed(old track, track, fixed) and not fixed.uses(result)
    }
  }

  height = (F64(joint.height) + distance).round().to_int_clamped(lowest, highest)
  if height == joint.height { return joint }
  lifted = pick.free_joint(track, joint.column, F64(height))
  track.move_joint(joint, lifted.height)
  lifted
}

// Moves a loose end onto one that faces it, unless the platform is there to be joined.
fn close_gap(edit track: Track, fixed: Track, end: Joint) {
  proved require is_bare(fixed) and track.is_built_on(fixed) and not fixed.uses(end)

  claim keeps_fixed(old track, track, fixed)

  // The join turns no fork, unless it's the end's own branch that has moved.
  claim every way: Branch {
    if (old track).takes(way) and not way.rail.touches(end) { track.takes(way) }
  }

  if Platform(fixed).hides(end) { return }
  heading = Heading.all.first_where(it => track.way_on(end, it) is none) else return
  near = pick.joints(track)
    .filter(it => it.column == end.column and (it.height - end.height).abs() <= margin)
  facing =
    near.filter(it => track.way_on(it, heading.opposite()) is none and not fixed.is_ramp_top(it))
  other = facing.min_by(it => (it.height - end.height).abs()) else return
  track.merge(end, other.height)
}

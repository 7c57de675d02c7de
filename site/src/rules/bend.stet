// The Bend tool, which pulls a joint and its neighbors up or down, and joins loose ends that meet.
import ./field { Heading, Joint, Point, highest, lowest, margin }
import ./pick
import ./platform { Platform, is_bare }
import ./track { Branch, Track, keeps_fixed }

// The share of a pull that's felt at the joint that's held, at its neighbors, and so on.
const falloff = [1.0, 0.85, 0.5, 0.15]

// Takes hold of the joint at `grip`, and pulls it up by this much.
pub fn bent(before: Track, fixed: Track, grip: Point, pull: F64, reach: F64) -> Track {
  proved require is_bare(fixed) and before.is_built_on(fixed)

  claim keeps_fixed(before, result, fixed)

  var track = copy before
  held = pick.joint_near(track, grip, reach) else return track
  var settled = pick.joints(fixed)
  var ring: List<Joint> = [held], moved = List<Joint>()
  for share in falloff {
    invariant every joint in moved { not fixed.uses(joint) }

    var next_ring = List<Joint>()
    for joint in ring {
      if settled.has(joint) { continue }
      settled.push(joint)
      next_ring.append(before.neighbors(joint))
      lifted = lift(edit track, joint, pull * share)
      if lifted != joint { moved.push(lifted) }
    }

    ring = next_ring
  }

  for joint in moved { close_gap(edit track, fixed, joint) }

  track
}

// Returns where the joint is now.
fn lift(edit track: Track, joint: Joint, distance: F64) -> Joint {
  claim every fixed: Track {
    if (old track).is_built_on(fixed) and not fixed.uses(joint) {
      keeps_fixed(old track, track, fixed) and not fixed.uses(result)
    }
  }

  height = (F64(joint.height) + distance).round().to_int_clamped(lowest, highest)
  if height == joint.height { return joint }
  lifted = pick.free_joint(track, joint.column, F64(height))
  track.move_joint(joint, lifted.height)
  lifted
}

// Moves a loose end onto one that faces it, unless the platform is there to be joined.
fn close_gap(edit track: Track, fixed: Track, end: Joint) {
  proved require is_bare(fixed) and track.is_built_on(fixed) and not fixed.uses(end)

  claim keeps_fixed(old track, track, fixed)

  // The join turns no fork, unless it's the end's own branch that has moved.
  claim every way: Branch {
    if (old track).takes(way) and not way.rail.touches(end) { track.takes(way) }
  }

  if Platform(fixed).hides(end) { return }
  heading = Heading.all.first_where(it => track.way_on(end, it) is none) else return
  near = pick.joints(track)
    .filter(it => it.column == end.column and (it.height - end.height).abs() <= margin)
  facing =
    near.filter(it => track.way_on(it, heading.opposite()) is none and not fixed.is_ramp_top(it))
  other = facing.min_by(it => (it.height - end.height).abs()) else return
  track.merge(end, other.height)
}

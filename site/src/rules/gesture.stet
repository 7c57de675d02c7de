// One press, drag and release with a tool. The track that it began with isn't touched, so a gesture
// that's interrupted can simply be dropped. The tools' own work is in stroke, bend and erase.
import ./arrows { arrows }
import ./bend
import ./erase { erased }
import ./field { Point }
import ./pick
import ./platform { Platform, is_bare }
import ./stroke { Stroke }
import ./track { Branch, Track, keeps_fixed }

pub type Tool = draw | bend | erase

type Work = drawing(Stroke) | bending | erasing(Track)

// A pointer that moves less than this has only tapped.
const least_tap_radius = 8.0

pub type Gesture {
  before: Track,
  fixed: Track,
  reach: F64,
  start: Point,
  pointer: Point,
  work: Work,
  tap_radius: F64,
  is_tap: Bool = true,
}
  claim is_bare(@fixed) and @before.is_built_on(@fixed)
  claim if @work is :drawing(stroke) { stroke.fixed == @fixed and stroke.before == @before }
  claim if @work is :erasing(track) { keeps_fixed(@before, track, @fixed) }

// A finger that's pressed on an arrow can move as far as `roll`, and still only tap it.
pub fn Gesture.new(
  tool: Tool,
  track: Track,
  fixed: Track,
  point: Point,
  reach: F64,
  roll: F64 = 0.0,
) -> Gesture {
  require is_bare(fixed), track.is_built_on(fixed)

  claim result.before == track and result.fixed == fixed

  work: Work = match tool {
    :draw => :drawing(Stroke(track, fixed, point, reach))
    :bend => :bending
    :erase => :erasing(erased(track, fixed, point, point, reach))
  }

  may_roll = roll > least_tap_radius and pick.arrow_near(arrows(track), point, reach) is not none
  tap_radius = if may_roll { roll } else { least_tap_radius }
  Gesture { before: track, fixed, reach, start: point, pointer: point, work, tap_radius }
}

pub fn Gesture.move_to(edit self, point: Point) {
  claim @before == old @before and @fixed == old @fixed

  from = replace(edit @pointer, point)
  if point.distance_to(@start) >= @tap_radius { @is_tap = false }
  match edit @work {
    :drawing(stroke) => stroke.move_to(point)
    :bending => {}
    :erasing(track) => track = erased(track, @fixed, from, point, @reach)
  }
}

// The track as it would be if the gesture ended now.
pub fn Gesture.outcome(self) -> Track {
  // The ramp and the platform are still first, and the track can be saved.
  claim result.is_built_on(@fixed)

  // Only a tap can turn a car off the ramp or the platform, where it used to roll along them.
  claim if @work is :erasing(_) or not @is_tap {
    every way: Branch {
      if @fixed.rails.has(way.rail) and @before.takes(way) { result.takes(way) }
    }
  }

  // Nor does a join turn a fork that points elsewhere, unless that branch is itself being joined.
  claim match @work {
    :erasing(track) => Platform(@fixed).keeps_ways(track, result)
    _ if @is_tap => result.rails == @before.rails
    :drawing(stroke) => every way: Branch {
      if @before.takes(way) and stroke.spares(way) { result.takes(way) }
    }
    :bending => Platform(@fixed).keeps_ways(@bent(), result)
  }

  match @work {
    :erasing(track) => @with_ends_joined(track)
    _ if @is_tap => @tapped()
    :drawing(stroke) => stroke.finished()
    :bending => @with_ends_joined(@bent())
  }
}

fn Gesture.with_ends_joined(self, take track: Track) -> Track {
  Platform(@fixed).join_new_ends(edit track, @before)
  track
}

fn Gesture.tapped(self) -> Track {
  var track = copy @before
  if pick.arrow_near(arrows(track), @start, @reach) is some(arrow) { track.switch(arrow.fork) }
  track
}

fn Gesture.bent(self) -> Track {
  bend.bent(@before, @fixed, @start, @pointer.height - @start.height, @reach)
}

// Joins lines to the platform. This is done as a track is edited, and not as it's ridden, so a
// saved track keeps its ride.
import ./car { platform_rails }
import ./curve { Curve, fine }
import ./field { Heading, Joint, Point, column_width, margin, pointer_margin }
import ./pick
import ./track { Branch, Rail, Track }

pub type Platform { pub readonly left_end: Joint }

// A tale's bare track has the ramp, and then the level platform, which is clear below it.
pub fn is_bare(fixed: Track) -> Bool {
  if fixed.rails.size != 1 + platform_rails { return false }
  (ramp, first) = (fixed.rails[0], fixed.rails[1])
  min(ramp.left, ramp.right) > first.left + margin
    and (every i in 1..fixed.rails.size {
      fixed.rails[i].column == first.column + i - 1
        and fixed.rails[i].left == first.left
        and fixed.rails[i].right == first.left
    })
}

pub fn Platform.new(fixed: Track) -> Platform {
  proved require is_bare(fixed)

  claim result.is_part_of(fixed)

  Platform { left_end: fixed.rails[1].end(:left) }
}

pub spec fn Platform.is_part_of(self, fixed: Track) -> Bool {
  is_bare(fixed)
    and @left_end == fixed.rails[1].end(:left)
    and fixed.has_no_fork()
    and (every joint: Joint {
      if @hides(joint) { not fixed.uses(joint) }
    })
}

// Whatever is joined to the platform, it's drawn and ridden level.
pub proof fn stays_level(track: Track, fixed: Track, rail: Rail, x: Int) {
  require is_bare(fixed), track.is_built_on(fixed), fixed.rails[1..].has(rail), rail.spans(x)

  claim Curve(track, rail).height_at(x) == rail.left * fine
}

fn Platform.distance_to(self, point: Point) -> F64 {
  left = @left_end.point()
  x = point.x.clamp(left.x, left.x + F64(platform_rails * column_width))
  point.distance_to(Point { ..left, x })
}

// A pointer that's right on the margin doesn't touch the platform, though it would touch a rail.
pub fn Platform.touches(self, point: Point) -> Bool { @distance_to(point) < pointer_margin }

pub fn Platform.is_well_clear_of(self, point: Point) -> Bool {
  @distance_to(point) >= pointer_margin + F64(margin)
}

// Whether a joint is in one of the platform's columns.
pub fn Platform.spans(self, joint: Joint) -> Bool {
  0 <= joint.column - @left_end.column <= platform_rails
}

// Whether a joint looks like one of the platform's own, but isn't.
pub fn Platform.hides(self, joint: Joint) -> Bool {
  @spans(joint) and 0 < (joint.height - @left_end.height).abs() <= margin
}

// Whether a join could move this rail.
pub spec fn Platform.hides_an_end_of(self, rail: Rail) -> Bool {
  @hides(rail.end(:left)) or @hides(rail.end(:right))
}

// A car still takes each rail that it took, apart from those that a join could move.
pub spec fn Platform.keeps_ways(self, before: Track, after: Track) -> Bool {
  every way: Branch {
    if before.takes(way) and not @hides_an_end_of(way.rail) { after.takes(way) }
  }
}

// Brings a joint onto the platform, and with it any of its line that runs along there.
pub fn Platform.join(self, edit track: Track, joint: Joint) {
  require @spans(joint)

  claim every fixed: Track {
    if @is_part_of(fixed) and not fixed.uses(joint) and (old track).is_built_on(fixed) {
      track.is_built_on(fixed)
    }
  }

  claim if (old track).fits_in_a_save() {
    track.fits_in_a_save() and every way: Branch {
      if (old track).takes(way) and not way.rail.touches(joint) and not @hides_an_end_of(way.rail) {
        track.takes(way)
      }
    }
  }

  for part in @stretch(track, joint) { track.merge(part, @left_end.height) }
}

// Joins each loose end that an edit has left on the platform.
pub fn Platform.join_new_ends(self, edit track: Track, before: Track) {
  claim if (old track).fits_in_a_save() { track.fits_in_a_save() and @keeps_ways(old track, track) }
  claim every fixed: Track {
    if @is_part_of(fixed) and (old track).is_built_on(fixed) { track.is_built_on(fixed) }
  }

  for heading in Heading.all {
    for end in pick.loose_ends(track, heading) {
      if @hides(end) and not pick.loose_ends(before, heading).has(end) { @join(edit track, end) }
    }
  }
}

// Joins each line that these rails have run along the platform.
pub fn Platform.join_runs(self, edit track: Track, laid: [Rail]) {
  claim if (old track).fits_in_a_save() { track.fits_in_a_save() and @keeps_ways(old track, track) }
  claim every fixed: Track {
    if @is_part_of(fixed) and (old track).is_built_on(fixed) { track.is_built_on(fixed) }
  }

  for rail in laid {
    ends = Heading.all.map(side => rail.end(side))
    if ends.all(end => @hides(end)) and not @is_crossed_at(track, ends[0]) {
      @join(edit track, ends[0])
    }
  }
}

// A line crosses if it comes out on the other side, or would if the platform were longer, since it
// slopes too steadily to stay on it from end to end.
fn Platform.is_crossed_at(self, track: Track, joint: Joint) -> Bool {
  stretch = @stretch(track, joint)
  rails = track.rails.filter(rail => stretch.has(rail.end(:left)) or stretch.has(rail.end(:right)))
  offsets =
    pick.joints(Track { rails }).filter(it => @spans(it)).map(it => it.height - @left_end.height)
  comes_out = offsets.any(up => up > margin) and offsets.any(up => up < -margin)
  comes_out
    or [-1, 1].any(sign => rails.all(rail => sign * rail.rise() * platform_rails > 2 * margin))
}

// A joint, and the hidden ones that its line goes on through.
fn Platform.stretch(self, track: Track, joint: Joint) -> List<Joint> {
  claim every part in result { part == joint or @hides(part) }

  var found: List<Joint> = [joint], done = 0
  while done < found.size {
    for next in track.neighbors(found[done]) {
      if @hides(next) and not found.has(next) { found.push(next) }
    }

    done += 1
  }

  found
}

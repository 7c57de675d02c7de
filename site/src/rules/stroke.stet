// Turns a freehand line into rails, with a joint at each column that the pointer crosses.
//
// A stroke that runs along a rail follows it and lays nothing, and where it leaves, it makes a
// fork. So the car's whole journey, up a hill and back off it, can be drawn without lifting the
// pen.
import ./field { Column, Heading, Joint, Point, column_width, last_column, pointer_margin }
import ./pick
import ./platform { Platform, is_bare }
import ./track { Branch, Rail, Track, most_rails }

part line_end

// The pointer has to move this far sideways to count as going that way.
const least_sideways = 14.0

// A pointer this close to a rail is following it.
const groove = 13.0

// These are multiples of the pointer's reach, which is longer on a small screen. A loose end
// catches a line that comes toward it from farther off than a joint draws in the line's last one.
const catching_reaches = 1.4
const merging_reaches = 0.7

// A pointer that's this far above or below the tip wants a rail, though it hasn't gone sideways.
const steep_reaches = 2.0

pub type Stroke {
  pub readonly track: Track,
  pub readonly tip: Joint,
  pub readonly before: Track,
  pub readonly fixed: Track,
  platform: Platform,
  reach: F64,
  pointer: Point,
  farthest: Point,
  heading: Heading? = none,
  // The rail that has just been laid, if it made a new joint for the tip.
  fresh: Branch? = none,
  // The joints that the pen has laid a rail from, or brought onto the platform.
  worked: ProofOnly<List<Joint>> = proof_only([]),
}
  claim every way: Branch {
    if @before.takes(way) and is_spared(way, @fixed, @platform, @worked) { @track.takes(way) }
  }
  claim if @fresh is some(way) {
    @worked.has(way.start()) and @fixed.way_on(way.start(), way.heading) is none
  }
  claim @platform.is_part_of(@fixed) and @track.is_built_on(@fixed)
  claim if @fresh is some(way) {
    @track.rails.has(way.rail) and way.rail.end(way.heading) == @tip and not @fixed.uses(@tip)
  }

// These are the ways along the ramp and the platform, and those off them that the pen hasn't
// touched.
spec fn is_spared(way: Branch, fixed: Track, platform: Platform, worked: [Joint]) -> Bool {
  fixed.rails.has(way.rail)
    or (fixed.uses(way.start())
      and not platform.hides_an_end_of(way.rail)
      and not worked.has(way.rail.end(:left))
      and not worked.has(way.rail.end(:right)))
}

pub spec fn Stroke.spares(self, way: Branch) -> Bool {
  is_spared(way, @fixed, @platform, @lifted().worked)
}

pub fn Stroke.new(track: Track, fixed: Track, point: Point, reach: F64) -> Stroke {
  proved require is_bare(fixed) and track.is_built_on(fixed)

  claim result.before == track and result.fixed == fixed

  column = (point.x / F64(column_width)).round().to_int_clamped(0, last_column)
  tip = pick.joint_near(track, point, reach) else pick.free_joint(track, column, point.height)
  platform = Platform(fixed)
  Stroke { track, tip, before: track, fixed, platform, reach, pointer: point, farthest: point }
}

pub fn Stroke.move_to(edit self, point: Point) {
  @steer(point)
  from = replace(edit @pointer, point)
  heading = @heading else return
  while @lead(point, heading) >= F64(column_width) {
    x = F64((@tip.column + heading.sign()) * column_width)
    share = if point.x == from.x {
      1.0
    } else {
      ((x - from.x) / (point.x - from.x)).clamp(0.0, 1.0)
    }

    if not @advance(heading, from.toward(point, share).height) { return }
  }
}

// The track as it would be if the pen were lifted now.
pub fn Stroke.finished(self) -> Track {
  claim result.is_built_on(@fixed)
  claim every way: Branch {
    if @before.takes(way) and @spares(way) { result.takes(way) }
  }

  var track = copy @lifted().track
  prove track.fits_in_a_save()

  laid = track.rails.filter(rail => not @before.rails.has(rail))
  @platform.join_runs(edit track, laid)
  @platform.join_new_ends(edit track, @before)
  track
}

// How far a point is beyond the tip.
fn Stroke.lead(self, point: Point, heading: Heading) -> F64 {
  (point.x - @tip.point().x) * F64(heading.sign())
}

// Notices when the pointer sets off or doubles back, and finishes the hill that it turned on.
fn Stroke.steer(edit self, point: Point) {
  moved = point.x - @farthest.x
  way: Heading = if moved < 0.0 { :left } else { :right }
  if @heading is not none and (moved == 0.0 or @heading == way) {
    @farthest = point
  } else if moved.abs() >= least_sideways {
    if @heading is some(before) { @finish_hill(copy @farthest, copy before) }
    @heading = way
    @farthest = point
  }
}

fn Stroke.finish_hill(edit self, top: Point, heading: Heading) {
  if @platform.touches(top) { @reach_platform(top, heading) } else { @reach_ahead(top, heading) }
}

// Adds one more rail if the pointer got well past the tip, nearly to a loose end, or right through
// the platform.
fn Stroke.reach_ahead(edit self, point: Point, heading: Heading) {
  lead = @lead(point, heading)
  is_steep =
    lead > -least_sideways and (point.height - F64(@tip.height)).abs() > steep_reaches * @reach
  is_through =
    lead > -least_sideways and @platform.hides(@tip) and @platform.is_well_clear_of(point)
  if @loose_end_ahead(point, heading) is some(end) {
    _ = @advance(heading, F64(end.height))
  } else if lead >= least_sideways or is_steep or is_through {
    _ = @advance(heading, point.height)
  }
}

fn Stroke.loose_end_ahead(self, point: Point, heading: Heading) -> Joint? {
  claim if result is some(end) {
    end.column == @tip.column + heading.sign() and @track.way_on(end, heading.opposite()) is none
  }

  ends = pick.loose_ends(@track, heading.opposite())
  ahead = ends.filter(end => end.column == @tip.column + heading.sign())
  pick.nearest(ahead, point, catching_reaches * @reach)
}

// Moves the tip on by one column. Returns false if there's nowhere to go.
fn Stroke.advance(edit self, heading: Heading, height: F64) -> Bool {
  column = Column.of(@tip.column + heading.sign()) else return false
  if @rail_to_follow(heading, height) is some(rail) {
    @tip = rail.end(heading)
    @fresh = none
    return true
  }

  if not @can_lay() { return false }
  loose_end = @loose_end_ahead(Point { x: F64(column * column_width), height }, heading)
  rail = @lay_to(loose_end else pick.free_joint(@track, column, height))
  if loose_end is none { @fresh = Branch { rail, heading } }
  true
}

fn Stroke.can_lay(self) -> Bool {
  @track.rails.size < most_rails and not @fixed.is_ramp_top(@tip)
}

// The ramp and the platform are always followed, so that a wobble can't fork off them.
fn Stroke.rail_to_follow(self, heading: Heading, height: F64) -> Rail? {
  if @fixed.way_on(@tip, heading) is some(rail) { return rail }
  exits = @track.exits(@tip, heading)
  nearest = try exits.min_by(rail => (F64(rail.end(heading).height) - height).abs())

  // On a slope, the same distance from the rail is a greater difference in height.
  allowed = groove * (F64(nearest.rise()) / F64(column_width)).hypot(1.0)
  if (F64(nearest.end(heading).height) - height).abs() <= allowed { nearest } else { none }
}

fn Stroke.lay_to(edit self, joint: Joint) -> Rail {
  proved require @track.rails.size < most_rails

  // The rail mustn't make a fork beside a fixed rail, or where it arrives at one.
  proved require every heading: Heading {
    if joint.column == @tip.column + heading.sign() {
      @fixed.way_on(@tip, heading) is none
        and (not @fixed.uses(joint) or @track.way_on(joint, heading.opposite()) is none)
    }
  }

  rail = @rail_to(joint)
  @move_tip(joint)
  if not @track.rails.has(rail) and not @fixed.is_ramp_top(joint) { @track.rails.push(rail) }
  rail
}

fn Stroke.rail_to(self, joint: Joint) -> Rail {
  Rail.between(@tip, joint) else panic("a stroke moves one column at a time")
}

// This comes just before the track is changed at the joint that the tip leaves.
fn Stroke.move_tip(edit self, joint: Joint) {
  @worked = proof_only(@worked + [@tip])
  @tip = joint
  @fresh = none
}

// The tip is brought onto the platform if it's the end of the line. Otherwise it takes one more
// rail, which turns back if the platform goes no farther.
fn Stroke.reach_platform(edit self, point: Point, heading: Heading) {
  is_at_tip = @platform.spans(@tip) and @lead(point, heading).abs() < least_sideways
  if @platform.hides(@tip) or (is_at_tip and @is_tip_loose()) { return @join_platform() }

  for way in [heading, heading.opposite()] {
    column = Column.of(@tip.column + way.sign()) else continue
    joint = pick.free_joint(@track, column, point.height)
    if @platform.spans(joint) and @fixed.way_on(@tip, way) is none and @can_lay() {
      _ = @lay_to(joint)
      return @join_platform()
    }
  }
}

fn Stroke.join_platform(edit self) {
  proved require not @fixed.uses(@tip)

  end = @tip
  @move_tip(Joint { ..end, height: @platform.left_end.height })
  @platform.join(edit @track, end)
}

fn Stroke.is_tip_loose(self) -> Bool {
  Heading.all.any(heading => pick.loose_ends(@track, heading).has(@tip))
    and not pick.joints(@fixed).has(@tip)
}

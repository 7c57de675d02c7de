// How a line ends when the pen is lifted, and what it joins there.
part of stroke

type UnderPen = platform | followed_rail | other_rail(Rail) | nothing

// The platform comes before any rail, even a nearer one. Of the rails, only the nearest counts.
fn Stroke.under_pen(self) -> UnderPen {
  if @platform.touches(@pointer) { return :platform }
  rail = pick.rail_near(@before, @pointer, pointer_margin) else return :nothing
  if rail.touches(@tip) { :followed_rail } else { :other_rail(rail) }
}

// What's under the pen alone decides which rule ends the line.
fn Stroke.lifted(self) -> Stroke {
  claim result.before == @before and result.fixed == @fixed and result.platform == @platform

  match @under_pen() {
    :platform => @ended_on_platform()
    :followed_rail => @ended_along_rail()
    :other_rail(rail) => @ended_on_rail(rail)
    :nothing => @ended_in_the_open()
  }
}

fn Stroke.ended_on_platform(self) -> Stroke {
  var ended = copy self
  ended.reach_platform(@pointer, @last_heading())

  // This does something only for a line that couldn't get there, as when the rails have run out.
  ended.merge_tip()
  ended
}

// The line goes on toward the pen, and ends at any joint that it then comes beside.
fn Stroke.ended_in_the_open(self) -> Stroke {
  var ended = copy self
  ended.reach_ahead(@pointer, @last_heading())
  ended.merge_tip()
  ended
}

// The line has met this rail already. It may go on to another joint, but it leaves no stub.
fn Stroke.ended_along_rail(self) -> Stroke {
  gone_on = @ended_in_the_open()
  if pick.joints(@before).has(gone_on.tip) { gone_on } else { self }
}

// The line joins an end of this rail. That's the one that it comes to anyway, or else the best that
// it can be led to. It's left in the open only if it can get to neither.
fn Stroke.ended_on_rail(self, rail: Rail) -> Stroke {
  unled = @ended_in_the_open()
  if rail.touches(unled.tip) and not @fixed.is_ramp_top(unled.tip) { return unled }
  [best, other] = @ends_by_preference(rail) else panic("a rail has two ends")
  @led_to(best) else @led_to(other) else unled
}

// An end that the line needn't turn back for comes first, and then the one that's nearer the pen.
fn Stroke.ends_by_preference(self, rail: Rail) -> List<Joint> {
  Heading.all.map(side => rail.end(side)).sorted_by(end => {
    (@lead(end.point(), @last_heading()) < 0.0, end.point().distance_to(@pointer))
  })
}

fn Stroke.led_to(self, end: Joint) -> Stroke? {
  claim if result is some(joined) {
    joined.before == @before and joined.fixed == @fixed and joined.platform == @platform
  }

  var joined = copy self
  if end.column == @tip.column { joined.step_back(@last_heading()) }
  if not joined.can_join(end) { return none }
  joined.join(end)
  joined
}

// A pen that has hardly moved sideways is heading to whichever side of the tip it's on.
fn Stroke.last_heading(self) -> Heading {
  @heading else (if @pointer.x < @tip.point().x { :left } else { :right })
}

fn Stroke.can_join(self, joint: Joint) -> Bool {
  @can_lay() and not @fixed.is_ramp_top(joint) and Heading.all.any(heading => {
    joint.column == @tip.column + heading.sign() and @fixed.way_on(@tip, heading) is none
  })
}

// A join with the ramp or the platform leaves the ways on from there as they were.
fn Stroke.join(edit self, joint: Joint) {
  proved require @can_join(joint)

  if not pick.joints(@fixed).has(joint) {
    _ = @lay_to(joint)
    return
  }

  rail = @rail_to(joint)
  @move_tip(joint)
  @track.lay_giving_way(rail, joint)
}

// Makes room for a rail into the tip's own column. A line that has no rail yet starts a column
// back.
fn Stroke.step_back(edit self, heading: Heading) {
  if pick.joints(@track).has(@tip) { return @take_up_fresh() }
  column = Column.of(@tip.column - heading.sign()) else return
  @tip = pick.free_joint(@track, column, F64(@tip.height))
}

// A last joint that's beside another is moved onto it, unless the platform is there to be joined.
fn Stroke.merge_tip(edit self) {
  if @fresh is none or @platform.hides(@tip) { return }
  off_limits = pick.joints(@fixed) + [@tip]
  others =
    pick.joints(@track).filter(joint => joint.column == @tip.column and not off_limits.has(joint))
  joint = pick.nearest(others, @tip.point(), merging_reaches * @reach) else return
  @take_up_fresh()
  _ = @lay_to(joint)
}

fn Stroke.take_up_fresh(edit self) {
  last = copy @fresh else return
  @track.remove(last.rail)
  @tip = last.start()
  @fresh = none
}

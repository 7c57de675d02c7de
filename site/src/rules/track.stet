// A track is a set of rails, and a fork is wherever several leave a joint on the same side.
import ./field { Heading, Height, Joint, Point, column_width, last_column }

part proofs/track

pub type RailColumn = Int where 0 <= it < last_column

// One length of track, from its column to the next. `left` and `right` are its ends' heights.
pub data Rail { column: RailColumn, left: Height, right: Height }

// Returns none unless the joints are in neighboring columns.
pub fn Rail.between(a: Joint, b: Joint) -> Rail? {
  if a.column + 1 == b.column {
    return Rail { column: a.column, left: a.height, right: b.height }
  }

  if b.column + 1 == a.column {
    return Rail { column: b.column, left: b.height, right: a.height }
  }

  none
}

pub fn Rail.end(self, side: Heading) -> Joint {
  match side {
    :left => Joint { column: @column, height: @left }
    :right => Joint { column: @column + 1, height: @right }
  }
}

pub fn Rail.rise(self) -> Int { @right - @left }

pub fn Rail.spans(self, x: Int) -> Bool {
  @column * column_width <= x <= (@column + 1) * column_width
}

pub fn Rail.leaves(self, joint: Joint, heading: Heading) -> Bool {
  @end(heading.opposite()) == joint
}

pub fn Rail.touches(self, joint: Joint) -> Bool { @end(:left) == joint or @end(:right) == joint }

fn Rail.with_joint_moved(self, joint: Joint, height: Height) -> Rail {
  if @end(:left) == joint { return Rail { ..self, left: height } }
  if @end(:right) == joint { Rail { ..self, right: height } } else { self }
}

// A rail, taken in one direction.
pub data Branch { rail: Rail, heading: Heading }

pub fn Branch.start(self) -> Joint { @rail.end(@heading.opposite()) }

pub fn Branch.end(self) -> Joint { @rail.end(@heading) }

// The rails are in the order that they were laid. A fork points along its newest branch, apart from
// those that it has been switched away from, which are `shut`.
pub data Track { rails: List<Rail> = [], shut: List<Branch> = [] }

pub const most_rails = 250

// What a blueprint relies on. It leaves out the first rails, which are the `fixed` ramp and
// platform, so it can't say that one is shut. It won't open if it has too many rails, or one of
// them twice.
pub fn Track.is_built_on(self, fixed: Track) -> Bool {
  fixed.rails.size <= @rails.size <= most_rails
    and (every i, rail in fixed.rails { @rails[i] == rail })
    and (every i, rail in @rails {
      every earlier in 0..i { @rails[earlier] != rail }
    })
    and @shut.all(branch => @rails.has(branch.rail) and not fixed.rails.has(branch.rail))
}

// Whether an edit has left the ramp and the platform, and the car's ways along them.
pub spec fn keeps_fixed(before: Track, after: Track, fixed: Track) -> Bool {
  after.is_built_on(fixed) and every way: Branch {
    if fixed.rails.has(way.rail) and before.takes(way) { after.takes(way) }
  }
}

// The order in which its forks were switched doesn't count, and a blueprint doesn't keep it.
pub fn Track.is_same_as(self, other: Track) -> Bool {
  @rails == other.rails
    and @shut.all(branch => other.shut.has(branch))
    and other.shut.all(branch => @shut.has(branch))
}

// A rail on the top of the ramp could level it, and the car would never start.
pub fn Track.is_ramp_top(self, joint: Joint) -> Bool { @rails.first()?.end(:left) == joint }

// It has at most 250 rails, none of them twice, and no shut branch but along one of those.
pub spec fn Track.fits_in_a_save(self) -> Bool { @is_built_on(Track {}) }

pub spec fn Track.uses(self, joint: Joint) -> Bool {
  any rail in @rails { rail.touches(joint) }
}

pub spec fn Track.has_no_fork(self) -> Bool {
  every a in @rails {
    every b in @rails {
      a == b or (a.end(:left) != b.end(:left) and a.end(:right) != b.end(:right))
    }
  }
}

pub fn Track.exits(self, joint: Joint, heading: Heading) -> List<Rail> {
  @rails.filter(rail => rail.leaves(joint, heading))
}

pub fn Track.neighbors(self, joint: Joint) -> List<Joint> {
  Heading.all.flat_map(heading => @exits(joint, heading).map(rail => rail.end(heading)))
}

// The rail that a car takes from this joint, or none at a loose end.
pub fn Track.way_on(self, joint: Joint, heading: Heading) -> Rail? {
  claim (result is none) == (every rail in @rails { not rail.leaves(joint, heading) })
  claim if result is some(rail) { @rails.has(rail) and rail.leaves(joint, heading) }
  claim every i, rail in @rails {
    if @is_chosen(i, joint, heading) { result == rail }
  }

  open = @rails.last_where(rail => rail.leaves(joint, heading) and @is_open(rail, heading))
  if open is some(rail) { return rail }
  try @rails.last_where(rail => rail.leaves(joint, heading))
}

pub spec fn Track.takes(self, way: Branch) -> Bool { @way_on(way.start(), way.heading) == way.rail }

// Whether this is the newest branch that isn't shut, or if they all are, the newest.
spec fn Track.is_chosen(self, at: Int, joint: Joint, heading: Heading) -> Bool {
  require 0 <= at < @rails.size

  is_shut = @shut.has(Branch { rail: @rails[at], heading })
  @rails[at].leaves(joint, heading)
    and (every i, rail in @rails {
      if rail.leaves(joint, heading) {
        if @shut.has(Branch { rail, heading }) == is_shut { i <= at } else { not is_shut }
      }
    })
}

fn Track.is_open(self, rail: Rail, heading: Heading) -> Bool {
  not @shut.has(Branch { rail, heading })
}

// An arrow shows the way that a car goes, and there's one wherever there's a choice.
spec fn Track.has_arrow(self, way: Branch) -> Bool {
  @exits(way.start(), way.heading).size > 1 and @takes(way)
}

// The branch that each fork points along.
pub fn Track.forks(self) -> List<Branch> {
  claim every fork in result { @has_arrow(fork) }
  claim every way: Branch {
    if @has_arrow(way) { result.has(way) }
  }

  var forks = List<Branch>()
  for done, rail in @rails {
    for sides, heading in Heading.all {
      invariant every way: Branch {
        is_done = @rails[..done].has(way.rail) or (way.rail == rail and Int(way.heading) < sides)
        if @has_arrow(way) and is_done { forks.has(way) }
      }

      joint = rail.end(heading.opposite())
      if @exits(joint, heading).size > 1 and @way_on(joint, heading) == rail {
        forks.push(Branch { rail, heading })
      }
    }
  }

  forks
}

// Points a fork along its next older branch, or after the oldest, along the newest again.
pub fn Track.switch(edit self, fork: Branch) {
  claim @rails == old @rails
  claim every fixed: Track {
    if old @is_built_on(fixed) and fixed.has_no_fork() and old @takes(fork) { @is_built_on(fixed) }
  }

  spec branches = old @exits(fork.start(), fork.heading)
  claim every i, rail in branches {
    if old @fits_in_a_save() and rail == fork.rail {
      @way_on(fork.start(), fork.heading)
        == branches[if i == 0 { branches.size - 1 } else { i - 1 }]
    }
  }

  // No tap is wasted, and none turns the car anywhere else.
  claim if old @fits_in_a_save() and old @has_arrow(fork) { not @takes(fork) }
  claim every other: Branch {
    if old @takes(other) and (other.start() != fork.start() or other.heading != fork.heading) {
      @takes(other)
    }
  }

  proof no_exit_is_twice(@rails, fork.start(), fork.heading)
  exits = @exits(fork.start(), fork.heading)
  at = exits.find(fork.rail) else panic("a fork's branch is one of the track's rails")
  @point_along(Branch { ..fork, rail: exits[if at == 0 { exits.size - 1 } else { at - 1 }] })
}

pub fn Track.remove(edit self, rail: Rail) {
  claim if old @rails.has(rail) { @rails.size < old @rails.size }
  claim every other: Rail {
    @rails.has(other) == (old @rails.has(other) and other != rail)
  }

  claim every fixed: Track {
    if old @is_built_on(fixed) and not fixed.rails.has(rail) { @is_built_on(fixed) }
  }

  claim every way: Branch {
    if old @fits_in_a_save() and old @takes(way) and way.rail != rail { @takes(way) }
  }

  // The rails before this one stay where they are.
  spec at = @rails.find(rail) else @rails.size
  prove @rails == @rails[..at] + @rails[at..]
  proof filter_join(@rails[..at], @rails[at..], other => other != rail)
  proof filter_all(@rails[..at], other => other != rail)

  @rails.retain(other => other != rail)
  @shut.retain(branch => branch.rail != rail)
  prove every way: Branch {
    if old @fits_in_a_save() and old @takes(way) and way.rail != rail { @takes(way) }
  } by {
    removing_keeps_way(old self, self, rail, way)
  }
}

// Whether a joint can move without laying one rail on another.
spec fn Track.can_move(self, joint: Joint, height: Height) -> Bool {
  every rail in @rails {
    if rail.touches(joint) { not @rails.has(rail.with_joint_moved(joint, height)) }
  }
}

pub fn Track.move_joint(edit self, joint: Joint, height: Height) {
  claim every rail in old @rails {
    if rail.end(:left) != joint and rail.end(:right) != joint { @rails.has(rail) }
  }

  claim every fixed: Track {
    if old @is_built_on(fixed) and not fixed.uses(joint) and old @can_move(joint, height) {
      @is_built_on(fixed)
    }
  }

  claim if old @fits_in_a_save() and old @can_move(joint, height) {
    every way: Branch {
      if old @takes(way)
          and not way.rail.touches(joint)
          and way.start() != (Joint { ..joint, height }) {
        @takes(way)
      }
    }
  }

  @rails = @rails.map(rail => rail.with_joint_moved(joint, height))
  @shut =
    @shut.map(branch => Branch { ..branch, rail: branch.rail.with_joint_moved(joint, height) })
  prove every way: Branch {
    if old @fits_in_a_save()
        and old @can_move(joint, height)
        and old @takes(way)
        and not way.rail.touches(joint)
        and way.start() != (Joint { ..joint, height }) {
      @takes(way)
    }
  } by {
    moving_keeps_way(old self, self, joint, height, way)
  }
}

// Moves a joint onto another in its column, and drops any rail that would then be there twice.
pub fn Track.merge(edit self, joint: Joint, height: Height) {
  require joint.height != height

  // A car that had a way on from that other joint still takes it.
  spec target = Joint { ..joint, height }
  claim every heading: Heading {
    if old @way_on(target, heading) is some(rail) { @way_on(target, heading) == rail }
  }

  claim every fixed: Track {
    if old @is_built_on(fixed) and fixed.has_no_fork() and not fixed.uses(joint) {
      @is_built_on(fixed)
    }
  }

  claim if old @fits_in_a_save() {
    @fits_in_a_save() and every way: Branch {
      if old @takes(way) and not way.rail.touches(joint) { @takes(way) }
    }
  }

  before = copy self
  for at, rail in before.rails {
    invariant every fixed: Track {
      if before.is_built_on(fixed) and not fixed.uses(joint) { @is_built_on(fixed) }
    }

    invariant if before.fits_in_a_save() { @fits_in_a_save() }
    invariant every way: Branch {
      if before.fits_in_a_save() and before.takes(way) and not way.rail.touches(joint) {
        @takes(way)
      }
    }

    invariant every kept in @rails { before.rails.has(kept) }
    invariant every done in before.rails[..at] {
      if done.touches(joint) and before.rails.has(done.with_joint_moved(joint, height)) {
        not @rails.has(done)
      }
    }

    invariant every kept in before.rails {
      if kept.end(:left) != joint and kept.end(:right) != joint { @rails.has(kept) }
    }

    moved = rail.with_joint_moved(joint, height)
    if moved != rail and before.rails.has(moved) { @remove(rail) }
  }

  @move_joint(joint, height)
  @point_as_in(before, Joint { ..joint, height })
}

// Lays a rail to a joint, where a car that had a way on still takes that.
pub fn Track.lay_giving_way(edit self, rail: Rail, joint: Joint) {
  // No fork turns, but for the one at the rail's other end.
  claim every way: Branch {
    if old @takes(way) and (way.start() == joint or not rail.leaves(way.start(), way.heading)) {
      @takes(way)
    }
  }

  before = copy self
  if not @rails.has(rail) { @rails.push(rail) }
  @point_as_in(before, joint)
}

// Points the forks on both sides of a joint as they were.
fn Track.point_as_in(edit self, before: Track, joint: Joint) {
  if before.way_on(joint, :left) is some(rail) { @point_along(Branch { rail, heading: :left }) }
  if before.way_on(joint, :right) is some(rail) { @point_along(Branch { rail, heading: :right }) }
}

fn Track.point_along(edit self, way: Branch) {
  claim @rails == old @rails
  claim if @rails.has(way.rail) { @takes(way) }
  claim @way_on(way.start(), way.heading.opposite())
    == old @way_on(way.start(), way.heading.opposite())
  claim every fixed: Track {
    if old @is_built_on(fixed) and fixed.has_no_fork() { @is_built_on(fixed) }
  }

  claim every other: Branch {
    if old @takes(other) and other.start() != way.start() { @takes(other) }
  }

  // Older branches stay open. One may be the platform's, and a blueprint can't say that that's
  // shut.
  at = @rails.find(way.rail) else return
  @shut.retain(branch => branch != way)
  newer = @rails[at + 1..].filter(rail => {
    rail != way.rail and rail.leaves(way.start(), way.heading) and @is_open(rail, way.heading)
  })

  @shut.append(newer.map(rail => Branch { ..way, rail }))

  // No other fork has been switched.
  prove every other: Branch {
    if other.start() != way.start() or other.heading != way.heading {
      @shut.has(other) == old @shut.has(other)
    }
  }
}

// Rails through these heights, one for each column from `column` rightward.
pub fn line(column: Int, heights: [Int]) -> List<Rail> {
  List.filled_by(heights.size - 1, i => {
    Rail { column: column + i, left: heights[i], right: heights[i + 1] }
  })
}

// A track is a set of rails, and a fork is wherever several leave a joint on the same side.
import ./field { Heading, Height, Joint, Point, last_column }

pub type RailColumn = Int where 0 <= it < last_column

// One length of track, from its column to the next. `left` and `right` are its ends' heights.
pub data Rail { column: RailColumn, left: Height, right: Height }

// Returns none unless the joints are in neighboring columns.
pub fn Rail.between(a: Joint, b: Joint) -> Rail? {
  if a.column + 1 == b.column {
    return Rail { column: a.column, left: a.height, right: b.height }
  }

  if b.column + 1 == a.column {
    return Rail { column: b.column, left: b.height, right: a.height }
  }

  none
}

pub fn Rail.end(self, side: Heading) -> Joint {
  match side {
    :left => Joint { column: @column, height: @left }
    :right => Joint { column: @column + 1, height: @right }
  }
}

pub fn Rail.rise(self) -> Int { @right - @left }

pub fn Rail.leaves(self, joint: Joint, heading: Heading) -> Bool {
  @end(heading.opposite()) == joint
}

// A rail, taken in one direction.
pub data Branch { rail: Rail, heading: Heading }

pub fn Branch.start(self) -> Joint { @rail.end(@heading.opposite()) }

// Where a fork's arrow is drawn, and can be pressed.
pub fn Branch.arrow(self) -> Point { @rail.end(@heading).point() }

// The rails are in the order that they were laid. A fork points along its newest branch, apart from
// those that the player has switched it away from, which are `shut`.
pub data Track { rails: List<Rail> = [], shut: List<Branch> = [] }

pub fn Track.exits(self, joint: Joint, heading: Heading) -> List<Rail> {
  @rails.filter(rail => rail.leaves(joint, heading))
}

// The rail that a car takes from this joint, or none at a loose end.
pub fn Track.way_on(self, joint: Joint, heading: Heading) -> Rail? {
  claim (result is none) == (every rail in @rails { not rail.leaves(joint, heading) })
  claim if result is some(rail) { @rails.has(rail) and rail.leaves(joint, heading) }

  open = @rails.last_where(rail => rail.leaves(joint, heading) and @is_open(rail, heading))
  if open is some(rail) { return rail }
  try @rails.last_where(rail => rail.leaves(joint, heading))
}

fn Track.is_open(self, rail: Rail, heading: Heading) -> Bool {
  not @shut.has(Branch { rail, heading })
}

// The branch that each fork points along.
pub fn Track.forks(self) -> List<Branch> {
  var forks = List<Branch>()
  for rail in @rails {
    for heading in Heading.all {
      joint = rail.end(heading.opposite())
      if @exits(joint, heading).size > 1 and @way_on(joint, heading) == rail {
        forks.push(Branch { rail, heading })
      }
    }
  }

  forks
}

// Points a fork along its next older branch, or after the oldest, along the newest again.
pub fn Track.switch(edit self, fork: Branch) {
  claim @rails == old @rails

  @shut.push(fork)
  if not @exits(fork.start(), fork.heading).any(rail => @is_open(rail, fork.heading)) {
    @shut.retain(branch => branch.start() != fork.start() or branch.heading != fork.heading)
  }
}

// Rails through these heights, one for each column from `column` rightward.
pub fn line(column: Int, heights: [Int]) -> List<Rail> {
  List.filled_by(heights.size - 1, i => {
    Rail { column: column + i, left: heights[i], right: heights[i + 1] }
  })
}

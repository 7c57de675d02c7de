import ./helpers { bare, dragged, wedding }
import ./track { Rail, line }

const level = Track { rails: bare.rails + line(10, [300; 9]) }

test "bending pulls up a smooth hill" {
  hill = line(10, [300, 315, 350, 385, 400, 385, 350, 315, 300])
  expect dragged(level, [(560.0, 300.0), (590.0, 400.0)], tool: :bend).rails == bare.rails + hill
}

test "with no gap to close, bending never joins or parts rails, however hard it pulls" (
  at: u8,
  pull: i16,
) {
  forked = wedding.hinted_track()
  point = forked.rails[Int(at) % forked.rails.size].end(:left).point()
  bent =
    dragged(forked, [(point.x, point.height), (point.x, point.height + F64(pull))], tool: :bend)
  expect Set.of(pick.joints(bent)).size == Set.of(pick.joints(forked)).size
}

type Gap = Int where -20 <= it <= 20
type Apart = Int where 30 <= it <= 80

// The pull is on the loose end itself, or on the joint next to it, where the end feels 0.85 of it.
test "Bend joins a loose end to one that faces it within 12 units, and leaves a wider gap" (
  apart: Apart,
  gap: Gap,
  is_by_neighbor: Bool,
) {
  // The end that stays still is a line's right end, a line's left end, or the ramp's foot.
  (still, column, height, side) = each(
    (line(8, [300; 3]), 10, 300, 1),
    (line(10, [300; 3]), 10, 300, -1),
    (List<Rail>(), 3, 476, 1),
  )
  from = height + each(-1, 1) * apart
  track = Track { rails: bare.rails + still + line(min(column, column + 3 * side), [from; 4]) }
  x = F64(40 * (if is_by_neighbor { column + side } else { column }))
  pull = F64(height + gap - from) / (if is_by_neighbor { 0.85 } else { 1.0 })
  bent = dragged(track, [(x, F64(from)), (x, F64(from) + pull)], tool: :bend)

  kept = bare.rails.size + still.size
  expect bent.rails.size == track.rails.size and bent.rails[..kept] == track.rails[..kept]
  end = pick.joints(Track { rails: bent.rails[kept..] }).filter(joint => joint.column == column)
  expect end == [Joint { column, height: if gap.abs() <= 12 { height } else { height + gap } }]
}

test "Bend joins no end to the ramp's top, to one on its own side, or to the middle of a line" {
  (rails, x, height) = each(
    (line(0, [540; 3]), 80.0, 500.0),
    (line(8, [300; 3]) + line(8, [340; 3]), 400.0, 300.0),
    (line(8, [300; 5]) + line(8, [340; 3]), 400.0, 300.0),
  )
  track = Track { rails: bare.rails + rails }
  bent = dragged(track, [(x, height + 40.0), (x, height + F64(each(0, 5)))], tool: :bend)
  expect bent != track and Set.of(pick.joints(bent)).size == Set.of(pick.joints(track)).size
}

test "a narrow gap that Bend doesn't touch stays as it was" {
  narrow = line(20, [300; 2]) + line(21, [305; 2])
  track = Track { rails: level.rails + narrow }
  expect dragged(track, [(400.0, 300.0), (400.0, 400.0)], tool: :bend).rails[level.rails.size..]
    == narrow
}

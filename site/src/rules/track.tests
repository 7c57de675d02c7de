const hub = Joint { column: 5, height: 200 }
const trunk = Rail { column: 5, left: 200, right: 260 }
const upper = Rail { column: 4, left: 220, right: 200 }
const middle = Rail { column: 4, left: 180, right: 200 }
const lower = Rail { column: 4, left: 140, right: 200 }

expect Rail.between(hub, Joint { column: 4, height: 220 }) == upper
expect Rail.between(hub, Joint { column: 7, height: 220 }) is none

test "a fork points along its newest branch, and only in one direction" {
  track = Track { rails: [upper, trunk, lower] }
  expect track.forks() == [Branch { rail: lower, heading: :left }]
  expect track.way_on(hub, :left) == lower
  expect track.way_on(hub, :right) == trunk
  expect track.way_on(trunk.end(:right), :right) is none
}

test "switching a fork goes through all its branches and round again" {
  var track = Track { rails: [upper, trunk, middle, lower] }
  for expected in [middle, upper, lower, middle] {
    track.switch(track.forks()[0])
    expect track.way_on(hub, :left) == expected
  }
}

test "switching a fork leaves the one on the other side of its joint alone" {
  spur = Rail { column: 5, left: 200, right: 100 }
  var track = Track { rails: [upper, trunk, lower, spur] }
  track.switch(Branch { rail: spur, heading: :right })
  track.switch(Branch { rail: lower, heading: :left })
  track.switch(Branch { rail: upper, heading: :left })
  expect track.way_on(hub, :right) == trunk
}

test "a curve meets both of its joints" (rail: Rail, others: List<Rail>) {
  curve = Curve(Track { rails: others + [rail] }, rail)
  expect curve.height_at(rail.column * 40) == rail.left * 1000
  expect curve.height_at(rail.column * 40 + 40) == rail.right * 1000
}

test "a level rail stays level at the foot of a drop" {
  level = Rail { column: 1, left: 100, right: 100 }
  curve = Curve(Track { rails: [Rail { column: 0, left: 300, right: 100 }, level] }, level)
  expect curve.height_at(each(40..=80)) == 100_000
}

test "a new branch doesn't bend the line that it leaves" {
  first = Rail { column: 0, left: 100, right: 140 }
  second = Rail { column: 1, left: 140, right: 180 }
  branch = Rail { column: 0, left: 300, right: 140 }
  expect Curve(Track { rails: [first, second, branch] }, second).height_at(50) == 150_000
}

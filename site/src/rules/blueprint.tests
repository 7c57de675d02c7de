import ./tales { tales }

test "a track reads back as it was, with its forks as they were switched" {
  tale = tales[each(0..tales.size)]
  var track = tale.hinted_track()
  track.switch(track.forks()[each(0..track.forks().size)])
  expect decode(tale, encode(tale, track)) == track
}

expect decode(tales[0], "") == tales[0].bare_track()
expect decode(tales[0], each("abc", "zzzzzz", "000000", "-8noyo", "🐉🐉🐉")) is none

test "a code that repeats a rail is refused" {
  code = encode(tales[0], tales[0].hinted_track())
  expect decode(tales[0], code + code[..6]) is none
}

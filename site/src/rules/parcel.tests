import ./design { Change }
import ./helpers {
  first_link, forged, ghost_with_gold, long_win, ready_ghost, short_win, shy_ghost, wolf_at,
}
import ./scene { Hoop }

const long_ride = blueprint.decode(shy_ghost.ground(), long_win)

fn packed(ride: Track?) -> Text { pack(ready_ghost(), ride) else panic("it's ready") }

expect pack(Made(shy_ghost), none) is none
expect pack(ready_ghost().after(:unhang(:ghost)).after(:unhang(:frog)), long_ride) is none

test "a tale comes out as it went in, with its ride" {
  ride = each(none, long_ride, some(shy_ghost.ground().bare_track()))
  expect unpack(packed(ride)) == Parcel { made: ready_ghost(), ride }
}

test "a gold figure comes through, with or without a ride" {
  (made, ride) = (ghost_with_gold(each(28, 30, 245)), each(none, long_ride))
  expect unpack(pack(made, ride) else "") == Parcel { made, ride }
}

expect pack(ghost_with_gold(each(0, 27)), each(none, long_ride)) is none

test "any words come through as they were typed" (title: Text, words: Text) {
  made = ready_ghost()
    .after(:retitle(title.first_bytes(40)))
    .after(:write_line(1, words.first_bytes(100)))
  expect unpack(pack(made, none) else "").made == made
}

test "no part of a link opens without the rest" {
  // The title's length decides how base64 ends.
  made = ready_ghost().after(:retitle(each("a", "ab", "abc")))
  letters = pack(made, each(none, long_ride)) else panic("it's ready")
  for size in 0..letters.size { expect unpack(letters[..size]) fails Refusal.cut_short }
}

test "a tale that breaks a rule is refused" {
  change = each(
    wolf_at(440, 320),
    wolf_at(120, 500),
    wolf_at(1001, 200),
    wolf_at(1165, 200),
    Change.move_platform(3, 465),
    Change.retitle("a".repeat(41)),
    Change.write_line(0, "a".repeat(101)),
    Change.add_beat(:moon),
    Change.set_gold(-1),
    Change.set_gold(27),
    Change.set_gold(246),
  )
  expect unpack(forged(shy_ghost.after(change), short_win)) fails Refusal.breaks_rule
}

test "so is one that the workshop couldn't have made or shared" {
  twice = Design {
    ..shy_ghost,
    hoops: shy_ghost.hoops + [Hoop { scene: :wolf, x: 1100, height: 500 }],
  }

  var strong = copy shy_ghost
  strong.station.brakes = 9000
  too_short = shy_ghost.after(:unhang(:ghost)).after(:unhang(:frog))
  expect unpack(forged(each(twice, strong, too_short), short_win)) fails Refusal.breaks_rule
}

expect unpack(forged(shy_ghost.after(wolf_at(560, 240)), short_win)) fails Refusal.hint_loses
expect unpack(forged(shy_ghost, each("", "nonsense"))) fails Refusal.hint_loses
expect unpack(forged(shy_ghost, short_win, ride: "zzzzzz")) fails Refusal.breaks_rule

expect unpack(first_link).made == ready_ghost() and unpack(first_link).made.gold() == 28

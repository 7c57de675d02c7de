import ./blueprint
import ./tales { tales }

test "my track's link shows it as mine, however its forks were switched" (taps: [u8; 5]) {
  tale = tales[7]
  var own = tale.hinted_track()
  for tap in taps { own.switch(own.forks()[Int(tap) % own.forks().size]) }

  var sent = blueprint.decode(tale, blueprint.encode(tale, own)) else panic("it didn't open")
  expect not Bench(own).showing(sent).is_borrowed()
  sent.switch(sent.forks()[0])
  expect Bench(own).showing(sent).is_borrowed()
}

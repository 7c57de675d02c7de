import ./design { Fault, blank }
import ./helpers {
  blueprint_of, ghost_with_gold, ghost_hilltop, long_win, ready_ghost, short_win, shy_ghost,
  ghost_way_back, ghost_way_out, wolf_at,
}

expect Made(blank).lacks() == ["2 scenes in order", "a winning ride"]
expect Made(shy_ghost).lacks() == ["a winning ride"]
expect ready_ghost().after(wolf_at(440, 320)) fails Fault.touching(:wolf, :frog)

test "the shortest win is kept, and a loss isn't" {
  var made = Made(shy_ghost)
  made.offer_win(each("", "nonsense", blueprint_of([ghost_way_out])))
  expect made.gold() is none and not made.is_ready()
  expect made.tale().gold is none and made.tale().hint is none
  for (code, gold) in [(long_win, 30), (short_win, 28), (long_win, 28), ("", 28)] {
    made.offer_win(code)
    expect made.gold() == gold and made.tale().gold == gold and made.is_ready()
  }

  car = Ride(made.tale(), made.hint() else panic("it has a win")).last_car()
  expect (car.x, car.height) == (160, 80_000)
}

test "a tie keeps the earlier win" {
  other = blueprint_of([ghost_way_out + [(960.0, 550.0)], ghost_way_back])
  (first, second) = each((long_win, other), (other, long_win))
  var made = Made(shy_ghost, win: first)
  made.offer_win(second)
  expect first != second and made.gold() == 30 and made.hint_code == first
}

test "a win's arrows are kept with it" {
  // A third line turns the fork, so it wins only once that has been switched back.
  code = blueprint_of([
    ghost_way_out + [ghost_hilltop],
    ghost_way_back,
    [(640.0, 270.0), (560.0, 330.0)],
  ])
  var track = blueprint.fit(shy_ghost.ground(), code) else panic("it was just drawn")
  expect Made(shy_ghost, win: code).gold() is none
  track.switch(track.forks()[0])
  expect Made(shy_ghost, win: blueprint.encode(shy_ghost.ground(), track)).hint() == track
}

fn gold_after(change: Change) -> Int? { ready_ghost().after(change).gold() }

test gold_after {
  :retitle("Boo")    => 28
  wolf_at(1000, 300) => 28
  :move_ramp(550)    => 28
  :unhang(:ghost)    => 28
  wolf_at(560, 240)  => none
  :move_ramp(450)    => none
  :fit_brakes(:worn) => none
  :drop_beat(0)      => none
}

test "a tale with one scene in order is a draft, even with a win" {
  made = ready_ghost().after(:unhang(:ghost)).after(:unhang(:frog))
  expect made.gold() == 28 and not made.is_ready() and made.lacks() == ["2 scenes in order"]
}

test "a tale with another hint is another tale" {
  expect ready_ghost().is_same_as(ready_ghost().after(wolf_at(1000, 200)))
  expect not ready_ghost().is_same_as(Made(shy_ghost, win: long_win))
}

test "a typed figure stays, and the hint is still the shortest win" {
  gold = each(0, 28, 29, 35, 245)
  var made = Made(shy_ghost).after(:set_gold(gold))
  expect made.gold() == gold and made.lacks() == ["a winning ride"]
  for (code, rails) in [(long_win, 30), (short_win, 28), (long_win, 28)] {
    made.offer_win(code)
    expect made.hint_rails() == rails and made.tale().gold == gold
    expect made.is_ready() == (rails <= gold)
  }

  expect made.after(wolf_at(560, 240)).gold() == gold
  expect made.after(:set_gold(none)) == ready_ghost()
}

expect ghost_with_gold(27).lacks() == ["a win in 27 rails or fewer"]

test "a tale with another gold figure is another tale, typed or not" {
  expect ready_ghost().is_same_as(ghost_with_gold(28))
  expect ghost_with_gold(28).is_same_as(ready_ghost())
  expect not ghost_with_gold(30).is_same_as(each(ready_ghost(), ghost_with_gold(29)))
  expect not ghost_with_gold(30).is_same_as(Made(shy_ghost, win: long_win))
}

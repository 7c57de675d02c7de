import ./helpers { shy_ghost, wolf_at }
import ./ride { Ride }

expect blank.fault() is none and blank.title == "Untitled" and blank.hoops.is_empty()
expect blank.tale().bare_track() == tales[0].bare_track() and blank.brakes() == :usual
expect Design.of(tales[6]).brakes() == :worn

test "each of the eight can be remixed, and its hint rides the copy just the same" {
  tale = tales[each(0..tales.size)]
  design = Design.of(tale)
  expect design.fault() is none
  expect design.tale().beats == tale.beats
  expect Ride(design.tale(), tale.hinted_track()) == Ride(tale, tale.hinted_track())
}

fn fault_after(change: Change) -> Fault? { shy_ghost.after(change).fault() }

test fault_after {
  wolf_at(445, 320)                => none
  wolf_at(440, 320)                => :touching(:wolf, :frog)
  wolf_at(125, 500)                => none
  wolf_at(120, 500)                => :covers_ramp(:wolf)
  wolf_at(40, 40)                  => none
  wolf_at(1160, 580)               => none
  wolf_at(35, 40)                  => :out_of_place
  wolf_at(40, 35)                  => :out_of_place
  wolf_at(1165, 580)               => :out_of_place
  wolf_at(1001, 200)               => :out_of_place
  :move_platform(3, 460)           => none
  :move_platform(3, 465)           => :platform_too_high
  :move_platform(26, 20)           => none
  :move_platform(3, 81)            => :out_of_place
  :move_ramp(120)                  => none
  :move_ramp(115)                  => :platform_too_high
  :move_ramp(501)                  => :out_of_place
  :retitle("🍰".repeat(40))        => none
  :retitle("a".repeat(41))         => :long_title
  :write_line(0, "🍰".repeat(100)) => none
  :write_line(0, "a".repeat(101))  => :long_line
  :add_beat(:wolf)                 => none
  :add_beat(:moon)                 => :not_hung
  :set_gold(none)                  => none
  :set_gold(0)                     => none
  :set_gold(245)                   => none
  :set_gold(246)                   => :bad_gold
  :set_gold(-1)                    => :bad_gold
}

expect shy_ghost.after(wolf_at(80, 400)).after(:move_ramp(440)).fault() == :covers_ramp(:wolf)
expect Design.of(tales[7]).after(:add_beat(:home)).fault() == :long_order

test gold_change {
  ""             => :set_gold(none)
  " "            => :set_gold(none)
  "0"            => :set_gold(0)
  " 030 "        => :set_gold(30)
  "30.5"         => none
  "3 0"          => none
  "-1"           => none
  "1e2"          => none
  "abc"          => none
  "9".repeat(30) => none
}

test "a blank line prints the stock one, and a blank title shows as Untitled" {
  tale = shy_ghost.after(:retitle(each("", " "))).after(:write_line(3, each("", " "))).tale()
  expect tale.title == "Untitled"
  expect tale.beats.map(beat => beat.words)
    == ["A frog stared at them.", "Boo!", `<b>Sorry</b> & "bye" #1.`, "The story stopped for cake."]
}

test "a line goes with its scene as the order changes" {
  order = shy_ghost.order
  expect shy_ghost.after(:move_beat(1, 3)).order == [order[0], order[2], order[3], order[1]]
  expect shy_ghost.after(:move_beat(2, 0)).order == [order[2], order[0], order[1], order[3]]
  expect shy_ghost.after(:drop_beat(1)).order == [order[0], order[2], order[3]]
  expect shy_ghost.after(:unhang(:ghost)).order == [order[0], order[3]]
}

test "a hoop that's put back where it was leaves the same tale" {
  frog = shy_ghost.hoops[0]
  moved = shy_ghost.after(:hang(Hoop { ..frog, x: 365 }))
  expect not moved.is_same_as(shy_ghost) and moved.after(:hang(frog)).is_same_as(shy_ghost)
  expect not shy_ghost.after(:unhang(:wolf)).is_same_as(shy_ghost)
}

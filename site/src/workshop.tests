import test_tabs { BrowserTab, css }
import ./helpers {
  arrange_ghost, color_at, drag, hold, is_ready_at, open_fair, pixel_of, readiness, refusal,
  ride_to_end, saved_tale, shelve, shows_track, stage, tally,
}
import ./rules/helpers as rules { long_win, ready_ghost, short_win, shy_ghost, wolf_at }
import ./rules/made { Made }

with test_tabs

const wolf = (1000.0, 200.0)
const ramp = (80.0, 500.0)
const platform = (200.0, 80.0)

fn is_changed_by(tab: BrowserTab, change: Change) -> Bool {
  saved_tale(tab).design.is_same_as(shy_ghost.after(change))
}

test "a move that the hint survives leaves the tale ready" {
  set_time_limit(120s)
  tab = arrange_ghost()
  drag(tab, [wolf, (560.0, 240.0), (1000.0, 300.0)])
  expect is_changed_by(tab, wolf_at(1000, 300)) and is_ready_at(tab, 28)
  tab.click("Undo")
  drag(tab, [ramp, (80.0, 550.0)])
  expect is_changed_by(tab, :move_ramp(550)) and is_ready_at(tab, 28)
  expect tally(tab) == "0 rails" and shows_track(tab, (100.0, 538.0))
}

test "a move that spoils the hint leaves a draft, and one Undo brings both back" {
  set_time_limit(120s)
  tab = arrange_ghost()
  for path in [[wolf, (560.0, 240.0)], [ramp, (80.0, 450.0)], [platform, (1000.0, 60.0)]] {
    drag(tab, path)
    expect readiness(tab) == "Draft: it needs a winning ride." and tab.is_disabled("Hint")
    tab.click("Undo")
    expect is_ready_at(tab, 28) and saved_tale(tab) == ready_ghost()
    tab.click("Redo")
    expect saved_tale(tab).hint_code is none
    tab.click("Undo")
  }
}

test "a move that breaks a rule says why, and leaves the tale as it was" {
  set_time_limit(120s)
  tab = arrange_ghost()
  too_high = "The platform has to be over 12 units below the ramp's foot."
  for (from, allowed, change, refused, reason) in [
    (wolf, (445.0, 320.0), wolf_at(445, 320), (440.0, 320.0), "Wolf would touch Frog."),
    (
      wolf,
      (125.0, 500.0),
      wolf_at(125, 500),
      (120.0, 500.0),
      "Wolf would cover the top of the ramp.",
    ),
    (platform, (200.0, 460.0), Change.move_platform(3, 460), (200.0, 465.0), too_high),
    (ramp, (80.0, 120.0), Change.move_ramp(120), (80.0, 115.0), too_high),
  ] {
    drag(tab, [from, refused])
    expect refusal(tab) == reason and saved_tale(tab) == ready_ghost() and tab.is_disabled("Undo")
    drag(tab, [from, allowed])
    expect refusal(tab) == "" and is_changed_by(tab, change)
    tab.click("Undo")
  }
}

test "a carried hoop is seen where it would land, ringed in red if it can't" {
  tab = arrange_ghost()
  hold(tab, [wolf, (1000.0, 420.0)])
  expect color_at(tab, (1050.0, 416.0)).g > 200
  hold_at = pixel_of(tab, (420.0, 320.0))
  tab.point_at(stage, hold_at.0, hold_at.1)
  expect color_at(tab, (470.0, 316.0)).r == 255
  tab.press("escape")
  tab.pointer_up()
  expect refusal(tab) == "" and saved_tale(tab) == ready_ghost()
}

test "rails stay where they are, even those that the platform lay on for a while" {
  set_time_limit(120s)
  tab = arrange_ghost()
  tab.click("Build")
  drag(tab, [(400.0, 40.0), (720.0, 40.0)])
  tab.click("Arrange")
  drag(tab, [platform, (560.0, 40.0)])
  expect tally(tab) == "4 rails"
  if each(true, false) {
    tab.reload()
    tab.click("Arrange")
  } else {
    drag(tab, [wolf, (1000.0, 300.0)])
    tab.click("Undo")
  }

  drag(tab, [(560.0, 40.0), (1000.0, 60.0)])
  expect tally(tab) == "8 rails" and shows_track(tab, (500.0, 40.0))
}

test "Undo keeps a shorter win that came after the change" {
  set_time_limit(120s)
  tab = arrange_ghost(code: short_win)
  shelve(tab, "mine", Made(shy_ghost, win: long_win))
  drag(tab, [wolf, (1000.0, 300.0)])
  tab.click("Build")
  ride_to_end(tab)
  tab.click("Undo")
  expect saved_tale(tab) == ready_ghost() and tab.count(css(".verdict")) == 0
}

test "the arrow keys carry a piece, as one step that anything else finishes" {
  set_time_limit(120s)
  tab = arrange_ghost()
  drag(tab, [wolf])
  for key in ["shift+up", "shift+up", "left"] { tab.press_in(stage, key) }

  expect saved_tale(tab) == ready_ghost()
  tab.press(each("enter", "tab", "r", "a"))
  expect is_changed_by(tab, wolf_at(995, 300))
  tab.click("Undo")
  expect saved_tale(tab) == ready_ghost() and tab.is_disabled("Undo")
}

test "a finger's tap moves nothing, its drag does, and a second finger is ignored" {
  set_time_limit(120s)
  tab = arrange_ghost()
  (from, to, other) = (pixel_of(tab, wolf), pixel_of(tab, (1000.0, 300.0)), pixel_of(tab, ramp))
  tab.finger_down(stage, from.0, from.1)
  tab.finger_move(stage, from.0 + 5.0, from.1)
  tab.finger_up()
  expect tab.is_disabled("Undo")
  tab.finger_down(stage, from.0, from.1)
  tab.finger_down(stage, other.0, other.1, finger: 2)
  tab.finger_move(stage, to.0, to.1)
  tab.finger_up(finger: 2)
  tab.finger_up()
  expect is_changed_by(tab, wolf_at(1000, 300))
}

test "a tab takes up another's change to the tale, and never saves over it" {
  set_time_limit(120s)
  tab = arrange_ghost(code: short_win)
  drag(tab, [wolf, (1000.0, 300.0)])
  theirs = ready_ghost().after(:move_ramp(550))
  shelve(tab, "mine", theirs, is_heard: each(true, false))
  tab.press("ctrl+z")
  expect saved_tale(tab) == theirs and tab.is_disabled("Undo") and tally(tab) == "28 rails"
  expect shows_track(tab, (100.0, 538.0))
}

test "rails that there's no room to save stay as the tale changes" {
  set_time_limit(120s)
  tab = arrange_ghost()
  tab.set_storage_full(true)
  tab.click("Build")
  drag(tab, [(400.0, 560.0), (720.0, 560.0)])
  tab.click("Arrange")
  drag(tab, [ramp, (80.0, 550.0)])
  expect tally(tab) == "8 rails" and shows_track(tab, (100.0, 538.0))
}

test "one of the eight can't be arranged" {
  tab = open_fair()
  tab.press("a")
  drag(tab, [(320.0, 380.0), (440.0, 380.0)])
  expect tally(tab) == "3 rails" and not tab.is_visible("Arrange")
}

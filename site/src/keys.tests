import test_tabs { role }
import ./helpers { drag, hold, open_fair, pixel_of, saved_rails, shows_track, stage, tally }
import ./rules/tales { tales }

with test_tabs

test "the keyboard can draw from the ramp, undo and ride" {
  tab = open_fair()
  tab.focus(stage)
  for key in ["enter", "shift+down", "right", "right", "right", "enter"] { tab.press(key) }

  expect tally(tab) == "3 rails" and shows_track(tab, (220.0, 426.0))
  tab.press("ctrl+z")
  expect tally(tab) == "0 rails"
  tab.press("r")
  expect tab.is_visible("Skip")
}

test "R finishes the keyboard's line, and rides on it" {
  tab = open_fair()
  for key in ["enter", "right", "right", "right", "r"] { tab.press_in(stage, key) }

  expect tally(tab) == "3 rails" and saved_rails(tab, tales[0]) == "3 rails"

  // With no rails, the car would drop into the station.
  tab.click("Skip")
  expect tab.is_visible("And they all flew off and landed in the hay.")
  tab.click("Undo")
  expect tally(tab) == "0 rails" and tab.is_disabled("Undo")
}

test "a key in the middle of a stroke drops that stroke, and no more" {
  set_time_limit(120s)
  tab = open_fair()
  drag(tab, [(400.0, 560.0), (520.0, 560.0)])
  hold(tab, [(600.0, 100.0), (800.0, 100.0)])
  expect tally(tab) == "8 rails"
  tab.press(each("escape", "ctrl+z", "e", "r"))
  tab.pointer_up()
  expect tally(tab) == "3 rails"
}

test "a stray Enter doesn't lock the mouse out" {
  tab = open_fair()
  tab.press_in(stage, "enter")
  drag(tab, [(400.0, 560.0), (520.0, 560.0)])
  expect tally(tab) == "3 rails"
}

test "the keyboard's pen stays where it is when the mouse leaves the picture" {
  tab = open_fair()
  (x, y) = pixel_of(tab, (600.0, 100.0))
  tab.point_at(stage, x, y)
  for key in ["enter", "right", "right"] { tab.press_in(stage, key) }

  tab.hover("Hint")
  for key in ["right", "enter"] { tab.press(key) }

  expect tally(tab) == "3 rails"
}

test "a line that the keyboard is drawing outlasts a look at another tab" {
  tab = open_fair()
  for key in ["enter", "right", "right"] { tab.press_in(stage, key) }

  tab.hide()
  tab.show()
  expect tally(tab) == "2 rails"
}

test "the help opens and closes" {
  tab = open_fair()
  tab.click("How to play")
  expect tab.is_visible(role(:dialog))
  tab.click("Got it")
  expect not tab.is_visible(role(:dialog))
}

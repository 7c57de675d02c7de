import test_tabs { role }
import ./helpers { drag, hold, open_fair, pixel_of, shows_track, stage, tally }

with test_tabs

test "the keyboard can draw from the ramp, undo and ride" {
  tab = open_fair()
  tab.focus(stage)
  for key in ["enter", "shift+down", "right", "right", "right", "enter"] { tab.press(key) }

  expect tally(tab) == "3 rails" and shows_track(tab, (220.0, 426.0))
  tab.press("ctrl+z")
  expect tally(tab) == "0 rails"
  tab.press("r")
  expect tab.is_visible("Skip")
}

test "a key in the middle of a stroke drops that stroke, and no more" {
  set_time_limit(120s)
  tab = open_fair()
  drag(tab, [(400.0, 560.0), (520.0, 560.0)])
  hold(tab, [(600.0, 100.0), (800.0, 100.0)])
  expect tally(tab) == "8 rails"
  tab.press(each("escape", "ctrl+z", "e", "r"))
  tab.pointer_up()
  expect tally(tab) == "3 rails"
}

test "a stray Enter doesn't lock the mouse out" {
  tab = open_fair()
  tab.press_in(stage, "enter")
  drag(tab, [(400.0, 560.0), (520.0, 560.0)])
  expect tally(tab) == "3 rails"
}

test "the keyboard's pen stays where it is when the mouse leaves the picture" {
  tab = open_fair()
  (x, y) = pixel_of(tab, (600.0, 100.0))
  tab.point_at(stage, x, y)
  for key in ["enter", "right", "right"] { tab.press_in(stage, key) }

  tab.hover("Hint")
  for key in ["right", "enter"] { tab.press(key) }

  expect tally(tab) == "3 rails"
}

test "a line that the keyboard is drawing outlasts a look at another tab" {
  tab = open_fair()
  for key in ["enter", "right", "right"] { tab.press_in(stage, key) }

  tab.hide()
  tab.show()
  expect tally(tab) == "2 rails"
}

test "the help opens and closes" {
  tab = open_fair()
  tab.click("How to play")
  expect tab.is_visible(role(:dialog))
  tab.click("Got it")
  expect not tab.is_visible(role(:dialog))
}

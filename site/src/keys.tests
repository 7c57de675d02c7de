import test_tabs { role }
import ./helpers {
  drag, hold, open_fair, open_with_hint_built, pixel_of, saved_rails, shows_track, stage, tally,
}
import ./rules/tales { tales }

with test_tabs

test "the keyboard can draw from the ramp, undo and ride" {
  tab = open_fair()
  tab.focus(stage)
  for key in ["enter", "shift+down", "right", "right", "right", "enter"] { tab.press(key) }

  expect tally(tab) == "3 rails" and shows_track(tab, (220.0, 426.0))
  tab.press("ctrl+z")
  expect tally(tab) == "0 rails"
  tab.press("r")
  expect tab.is_visible("Skip")
}

test "R finishes the keyboard's line, and rides on it" {
  tab = open_fair()
  for key in ["enter", "right", "right", "right", "r"] { tab.press_in(stage, key) }

  expect tally(tab) == "3 rails" and saved_rails(tab, tales[0]) == "3 rails"

  // With no rails, the car would drop into the station.
  tab.click("Skip")
  expect tab.is_visible("And they all flew off and landed in the hay.")
  tab.click("Undo")
  expect tally(tab) == "0 rails" and tab.is_disabled("Undo")
}

type Interruption = press_key(Text) | click(Text) | mouse_draws | finger_taps | visit(Text)

// Each has the rails that are saved after it, in a tale that had 2 before the keyboard's 3.
const interruptions: List<(Interruption, Int)> = [
  (:press_key("r"), 5), (:click("Ride!"), 5), (:press_key("b"), 5), (:press_key("d"), 5),
  (:click("Erase"), 5), (:click("2"), 5), (:mouse_draws, 6), (:finger_taps, 5),
  (:visit("/#wedding.08niuc"), 5), (:visit("/#frog."), 5),
  (:press_key("escape"), 2), (:press_key("ctrl+z"), 2), (:press_key("ctrl+shift+z"), 2),
  (:click("Clear"), 0),
]

test "the keyboard's line is kept by whatever goes on to other work, and dropped by what takes back" {
  set_time_limit(120s)
  (interruption, rails) = each(interruptions)
  tab = open_fair()
  drag(tab, [(320.0, 560.0), (400.0, 560.0)])
  for key in ["enter", "right", "right", "right"] { tab.press_in(stage, key) }

  match interruption {
    :press_key(key) => tab.press(key)
    :click(button) => tab.click(button)
    :mouse_draws => drag(tab, [(800.0, 100.0), (840.0, 100.0)])
    :finger_taps => {
      tab.finger_down(stage, 20.0, 20.0)
      tab.finger_up()
    }
    :visit(link) => tab.visit(link)
  }

  expect saved_rails(tab, tales[0]) == rails.with_noun("rail", "rails")
  expect saved_rails(tab, tales[1]) == "0 rails"

  // The pen is up, and a kept line is one step of its own.
  if interruption is :press_key("r" | "b") | :mouse_draws {
    tab.click("Undo")
    expect tally(tab) == if rails == 6 { "5 rails" } else { "2 rails" }
  }

  if interruption == :click("2") {
    tab.click("1")
    expect tally(tab) == "5 rails"
  }
}

test "a bend, an erasure or a tap on an arrow is finished just as Enter would finish it" {
  set_time_limit(120s)
  keys: List<Text> = each(["b", "enter", "shift+up"], ["e", "enter", "left"], ["d", "enter"])
  var saves = List<Text?>()
  for ending in ["enter", "r"] {
    tab = open_with_hint_built(0)
    saves.push(tab.stored(:local, "progress"))
    (x, y) = pixel_of(tab, (1000.0, 338.0))
    tab.point_at(stage, x, y)
    for key in keys { tab.press_in(stage, key) }

    tab.press(ending)
    saves.push(tab.stored(:local, "progress"))
    tab.close()
  }

  expect saves[1] != saves[0] and saves[2..] == saves[..2]
}

test "a key in the middle of a stroke drops that stroke, and no more" {
  set_time_limit(120s)
  tab = open_fair()
  drag(tab, [(400.0, 560.0), (520.0, 560.0)])
  hold(tab, [(600.0, 100.0), (800.0, 100.0)])
  expect tally(tab) == "8 rails"
  tab.press(each("escape", "ctrl+z", "e", "r"))
  tab.pointer_up()
  expect tally(tab) == "3 rails"
}

test "a stray Enter doesn't lock the mouse out" {
  tab = open_fair()
  tab.press_in(stage, "enter")
  drag(tab, [(400.0, 560.0), (520.0, 560.0)])
  expect tally(tab) == "3 rails"
}

test "the keyboard's pen stays where it is when the mouse leaves the picture" {
  tab = open_fair()
  (x, y) = pixel_of(tab, (600.0, 100.0))
  tab.point_at(stage, x, y)
  for key in ["enter", "right", "right"] { tab.press_in(stage, key) }

  tab.hover("Hint")
  for key in ["right", "enter"] { tab.press(key) }

  expect tally(tab) == "3 rails"
}

test "a line that the keyboard is drawing outlasts a look at another tab" {
  tab = open_fair()
  for key in ["enter", "right", "right"] { tab.press_in(stage, key) }

  tab.hide()
  tab.show()
  expect tally(tab) == "2 rails"
}

test "the help opens and closes" {
  tab = open_fair()
  tab.click("How to play")
  expect tab.is_visible(role(:dialog))
  tab.click("Got it")
  expect not tab.is_visible(role(:dialog))
}

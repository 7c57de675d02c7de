// Who is holding the picture, and what becomes of their work when something else happens.
import test_tabs { open_blank_tab }
import ./helpers {
  arrange_ghost, drag, hold, open_fair, open_with_mine, pixel_of, saved_rails, saved_tale,
  shows_track, stage, tally,
}
import ./rules/helpers as rules { ready_ghost, wolf_at }
import ./rules/scene { Hoop }
import ./rules/tales { tales }

with test_tabs

const level = [(400.0, 560.0), (720.0, 560.0)]

test "a second finger is ignored, and a canceled touch draws nothing" {
  tab = open_blank_tab()
  tab.add_touch_screen()
  tab.visit("/")
  (from, to) = (pixel_of(tab, level[0]), pixel_of(tab, level[1]))
  tab.finger_down(stage, from.0, from.1)
  tab.finger_down(stage, 20.0, 20.0, finger: 2)
  tab.finger_move(stage, to.0, to.1)
  tab.finger_move(stage, 60.0, 90.0, finger: 2)
  tab.finger_up(finger: 2)
  expect tally(tab) == "8 rails" and tab.is_disabled("Undo")
  tab.cancel_touch()
  expect tally(tab) == "0 rails"
}

test "a palm that the browser cancels doesn't take the mouse's line with it" {
  tab = open_fair()
  hold(tab, level)
  tab.finger_down(stage, 20.0, 20.0)
  tab.cancel_touch()
  tab.pointer_up()
  expect tally(tab) == "8 rails"
}

type Holder = mouse | finger | keyboard
type Intrusion = mouse_passes | finger_taps | palm_is_canceled | keys_are_pressed | tab_is_left

// A press is meant to take over from the keyboard, and leaving the tab to drop a button that's
// held.
const intrusions: List<(Holder, Intrusion)> = [
  (:mouse, :finger_taps), (:mouse, :palm_is_canceled), (:mouse, :keys_are_pressed),
  (:finger, :mouse_passes), (:finger, :finger_taps), (:finger, :keys_are_pressed),
  (:keyboard, :mouse_passes), (:keyboard, :tab_is_left),
]

test "a line is steered and ended only by what began it" {
  set_time_limit(120s)
  (holder, intrusion) = each(intrusions)
  tab = open_fair()
  (from, to) = (pixel_of(tab, (400.0, 560.0)), pixel_of(tab, (520.0, 560.0)))
  tab.point_at(stage, from.0, from.1)
  match holder {
    :mouse => tab.pointer_down()
    :finger => tab.finger_down(stage, from.0, from.1)
    :keyboard => tab.press_in(stage, "enter")
  }

  match intrusion {
    :mouse_passes => {
      tab.point_at(stage, 20.0, 20.0)
      tab.hover("Hint")
    }
    :finger_taps => {
      tab.finger_down(stage, 20.0, 20.0, finger: 2)
      tab.finger_up(finger: 2)
    }
    :palm_is_canceled => {
      tab.finger_down(stage, 20.0, 20.0)
      tab.cancel_touch()
    }
    :keys_are_pressed => for key in ["left", "enter"] { tab.press_in(stage, key) }
    :tab_is_left => {
      tab.hide()
      tab.show()
    }
  }

  match holder {
    :mouse => {
      tab.point_at(stage, to.0, to.1)
      tab.pointer_up()
    }
    :finger => {
      tab.finger_move(stage, to.0, to.1)
      tab.finger_up()
    }
    :keyboard => for key in ["right", "right", "right", "enter"] { tab.press(key) }
  }

  expect saved_rails(tab, tales[0]) == "3 rails" and shows_track(tab, (500.0, 560.0))
}

test "leaving the tab drops the mouse's line, since its button may be let go elsewhere" {
  tab = open_fair()
  hold(tab, level)
  tab.hide()
  tab.show()
  expect tally(tab) == "0 rails"
}

const wolf = (1000.0, 200.0)

test "Ctrl+Z, leaving the window or a canceled touch drops a carried piece, and no more" {
  set_time_limit(120s)
  tab = arrange_ghost()
  from = (1000.0, 300.0)
  to = (1000.0, 420.0)
  drag(tab, [wolf, from])
  moved = ready_ghost().after(wolf_at(1000, 300))

  hold(tab, [from, to])
  tab.press("ctrl+z")
  tab.pointer_up()
  expect saved_tale(tab) == moved

  hold(tab, [from, to])
  tab.hide()
  tab.show()
  tab.pointer_up()
  expect saved_tale(tab) == moved

  (start, end) = (pixel_of(tab, from), pixel_of(tab, to))
  tab.finger_down(stage, start.0, start.1)
  tab.finger_move(stage, end.0, end.1)
  tab.cancel_touch()
  expect saved_tale(tab) == moved

  tab.click("Undo")
  expect saved_tale(tab) == ready_ghost() and tab.is_disabled("Undo")
}

test "the mouse's press sets down the keyboard's piece, as a step of its own" {
  set_time_limit(120s)
  tab = arrange_ghost()
  drag(tab, [wolf])
  for _ in 0..2 { tab.press_in(stage, "shift+up") }

  drag(tab, [(480.0, 150.0), (560.0, 100.0)])
  moved = ready_ghost().after(wolf_at(1000, 300))
  expect saved_tale(tab) == moved.after(:hang(Hoop { scene: :feast, x: 560, height: 100 }))
  tab.click("Undo")
  expect saved_tale(tab) == moved
  tab.click("Undo")
  expect saved_tale(tab) == ready_ghost()
}

test "a canceled touch puts away the scene that it was hanging, and leaving the window doesn't" {
  set_time_limit(120s)
  tab = arrange_ghost()
  tab.click("Moon")
  hold(tab, [(1000.0, 500.0)])
  tab.hide()
  tab.show()
  tab.pointer_up()
  expect tab.is_checked("Moon")
  (x, y) = pixel_of(tab, (1000.0, 500.0))
  tab.finger_down(stage, x, y)
  tab.cancel_touch()
  expect not tab.is_checked("Moon") and saved_tale(tab) == ready_ghost()
}

test "a piece stays in hand when another tab saves the tale's track" {
  set_time_limit(120s)
  tab = arrange_ghost()
  hold(tab, [wolf, (1000.0, 300.0)])
  tab.store(:local, "progress", `{"open_tale":"mine","blueprints":{"mine":"08niuc"}}`)
  tab.pointer_up()
  expect saved_tale(tab) == ready_ghost().after(wolf_at(1000, 300)) and tally(tab) == "1 rail"
}

test "the keyboard's pen stays down when the focus leaves the picture, even for Build" {
  set_time_limit(120s)
  tab = open_with_mine(ready_ghost())
  for key in ["enter", "right", "right"] { tab.press_in(stage, key) }

  tab.click("Build")
  expect tally(tab) == "2 rails" and tab.is_disabled("Undo")
  for key in ["right", "enter"] { tab.press_in(stage, key) }

  expect tally(tab) == "3 rails" and tab.is_enabled("Undo")
}

// The Gold field, in Arrange.
import test_tabs { BrowserTab, css }
import ./helpers {
  arrange_ghost, drag, draw_ghost, gold_figure, has_gold, hint_tally, is_ready_at, open_from_shelf,
  open_with_mine, pixel_of, readiness, refusal, ride_to_end, saved_tale, set_gold, shelve,
  shows_ghosts_hint, stage, start_tale, tally,
}
import ./rules/helpers as rules {
  ghost_with_gold, long_win, ready_ghost, short_win, shy_ghost, wolf_at,
}
import ./rules/made { Made }

with test_tabs

const reason = "Gold has to be a whole number of rails, 245 at most."

test "Enter sets the figure as one step, which keeps the hint and outlasts a reload" {
  set_time_limit(120s)
  tab = arrange_ghost()
  expect has_gold(tab, "", 28) and tab.attribute("Gold", "placeholder") == "28"
  tab.type("Gold", "30")
  expect has_gold(tab, "30", 28) and tab.is_disabled("Undo")
  tab.press("enter")
  tab.click("Hint")
  expect has_gold(tab, "30", 30) and hint_tally(tab) == "Hint: 28" and shows_ghosts_hint(tab)
  set_gold(tab, "030")
  expect has_gold(tab, "30", 30)
  tab.click("Undo")
  expect has_gold(tab, "", 28) and tab.is_disabled("Undo")
  tab.click("Redo")
  expect has_gold(tab, "30", 30)
  tab.reload()
  tab.click("Arrange")
  expect has_gold(tab, "30", 30) and saved_tale(tab) == ghost_with_gold(30)
}

type Leaving = by_tab_key | for_build | for_a_tile | by_a_tap | for_the_picture

fn leave_field(tab: BrowserTab, way: Leaving) {
  match way {
    :by_tab_key => tab.press("tab")
    :for_build => tab.click("Build")
    :for_a_tile => tab.click("Wolf")
    :by_a_tap => tab.tap("Hint")
    :for_the_picture => drag(tab, [(1000.0, 200.0)])
  }
}

test "leaving the field sets it, or says why it can't" {
  set_time_limit(120s)
  (tab, way) = (arrange_ghost(), each(Leaving.all))
  tab.type("Gold", "246")
  leave_field(tab, way)
  expect tab.has_text(css(".toasts"), reason) and tab.is_disabled("Undo")
  tab.click("Arrange")
  expect has_gold(tab, "", 28)
  tab.type("Gold", "30")
  leave_field(tab, way)
  expect saved_tale(tab) == ghost_with_gold(30)
  tab.click("Undo")
  expect is_ready_at(tab, 28) and tab.is_disabled("Undo")
}

test "a figure that's being typed is set before a finger's move, or before another tale opens" {
  set_time_limit(120s)
  tab = arrange_ghost()
  (from, to) = (pixel_of(tab, (1000.0, 200.0)), pixel_of(tab, (1000.0, 300.0)))
  tab.type("Gold", "30")
  tab.finger_down(stage, from.0, from.1)
  tab.finger_move(stage, to.0, to.1)
  tab.finger_up()
  expect saved_tale(tab) == ghost_with_gold(30).after(wolf_at(1000, 300))
  tab.type("Gold", "35")
  tab.visit("/#wedding.")
  expect gold_figure(tab) == "Gold star: 39 or fewer"
  open_from_shelf(tab, 0)
  expect is_ready_at(tab, 35)
}

test "245 is taken, and other text is refused with the reason" {
  set_time_limit(120s)
  tab = arrange_ghost()
  for text in ["246", "30.5", "abc", "-1"] {
    set_gold(tab, "245")
    expect refusal(tab) == "" and has_gold(tab, "245", 245)
    set_gold(tab, text)
    expect refusal(tab) == reason and has_gold(tab, "245", 245)
  }

  tab.click("Undo")
  expect has_gold(tab, "", 28) and tab.is_disabled("Undo")
}

test "a figure stays through a shorter win, until the field is emptied" {
  set_time_limit(120s)
  tab = open_with_mine(Made(shy_ghost, win: long_win), code: short_win)
  tab.click("Arrange")
  set_gold(tab, "35")
  tab.click("Build")
  ride_to_end(tab)
  tab.click("Arrange")
  expect has_gold(tab, "35", 35) and saved_tale(tab).hint_code == short_win
  set_gold(tab, "")
  expect has_gold(tab, "", 28) and hint_tally(tab) == ""
}

test "a figure stays while the tale has no hint" {
  set_time_limit(120s)
  tab = arrange_ghost(code: long_win)
  set_gold(tab, "35")
  drag(tab, [(1000.0, 200.0), (560.0, 240.0)])
  expect readiness(tab) == "Draft: it needs a winning ride." and tab.is_disabled("Hint")
  expect tab.value("Gold") == "35" and gold_figure(tab) == "Gold star: 35 or fewer"
  drag(tab, [(560.0, 240.0), (1000.0, 200.0)])
  tab.click("Build")
  ride_to_end(tab)
  expect is_ready_at(tab, 35) and hint_tally(tab) == "Hint: 30"
}

test "a remix leaves the figure behind" {
  set_time_limit(120s)
  tab = arrange_ghost()
  set_gold(tab, "30")
  start_tale(tab, button: "Remix")
  expect readiness(tab) == "Draft: it needs a winning ride."
  expect tab.value("Gold") == "" and gold_figure(tab) == "No gold figure yet"
  tab.click("Build")
  draw_ghost(tab, 28)
  ride_to_end(tab)
  expect is_ready_at(tab, 28)
  open_from_shelf(tab, 0)
  expect is_ready_at(tab, 30)
  tab.click(css("[role=tab]:first-child"))
  expect gold_figure(tab) == "Gold star: 39 or fewer"
}

test "a tab takes up another's figure, and neither its Undo nor its win saves over it" {
  set_time_limit(120s)
  tab = open_with_mine(Made(shy_ghost, win: long_win), code: short_win)
  tab.click("Arrange")
  set_gold(tab, "30")
  shelve(
    tab,
    "mine",
    Made(shy_ghost, win: long_win).after(:set_gold(35)),
    is_heard: each(true, false),
  )
  tab.press("ctrl+z")
  expect has_gold(tab, "35", 35) and tab.is_disabled("Undo")
  tab.click("Build")
  tab.click("Ride!")
  shelve(tab, "mine", Made(shy_ghost, win: long_win).after(:set_gold(40)), is_heard: false)
  tab.click("Skip")
  expect saved_tale(tab) == ghost_with_gold(40)
}

import test_tabs { css, role }
import ./helpers {
  drag, draw_ghost, draw_wedding, gold_figure, hint_tally, is_ready_at, open_fair,
  open_with_hint_built, open_with_mine, readiness, ride_to_end, saved_tale, shelf_of, shelve,
  shows_ghosts_hint, shows_ghosts_story, start_tale, tally,
}
import ./rules/helpers as rules { ghost_with_gold, long_win, ready_ghost, shy_ghost }

with test_tabs

test "the shortest win is the hint and the gold figure, and outlasts Clear and a reload" {
  set_time_limit(120s)
  tab = open_with_mine(Made(shy_ghost))
  expect readiness(tab) == "Draft: it needs a winning ride." and tab.is_disabled("Hint")
  expect gold_figure(tab) == "No gold figure yet"
  draw_ghost(tab, 30)
  ride_to_end(tab)
  expect shows_ghosts_story(tab) and is_ready_at(tab, 30)
  expect tab.is_visible("You used 30 rails. That's the tale's hint, and its gold figure.")
  expect not tab.is_visible("Next tale")

  tab.click("Clear")
  draw_ghost(tab, 28)
  tab.click("Ride!")
  expect is_ready_at(tab, 30)
  tab.click("Skip")
  expect is_ready_at(tab, 28)

  // Undo goes back to the 30 rails, and leaves the win.
  for _ in 0..3 { tab.click("Undo") }

  ride_to_end(tab)
  expect tab.is_visible("You used 30 rails. The hint is still your earlier win, with 28.")
  tab.click("Clear")
  tab.reload()
  expect is_ready_at(tab, 28) and tally(tab) == "0 rails" and not shows_ghosts_hint(tab)
  tab.click("Hint")
  expect shows_ghosts_hint(tab)
}

test "a remix of tale 1 gets a gold figure of its own, and tale 1 is as it was" {
  set_time_limit(120s)
  tab = open_with_hint_built(0)
  ride_to_end(tab)
  start_tale(tab, button: "Remix")
  expect tab.texts(css(".beats b")) == ["Castle", "Dragon", "Wedding", "Dragon", "Home"]
  expect readiness(tab) == "Draft: it needs a winning ride."
  expect tally(tab) == "0 rails" and tab.is_disabled("Hint")
  tab.click("Build")
  draw_wedding(tab, rest: [(280.0, 125.0), (240.0, 80.0)])
  ride_to_end(tab)
  expect tab.texts(css(".words"))[4] == "And they all three went home for tea."
  expect tally(tab) == "45 rails" and is_ready_at(tab, 45)

  tab.click(css("[role=tab]:first-child"))
  expect tally(tab) == "44 rails" and gold_figure(tab) == "Gold star: 39 or fewer"
  expect tab.texts(css(".medal")) == ["✓"] and hint_tally(tab) == ""
}

test "a win doesn't replace a shorter one that another tab has saved" {
  set_time_limit(120s)
  tab = open_with_mine(Made(shy_ghost), code: long_win)
  tab.click("Ride!")
  shelve(tab, "mine", ready_ghost(), is_heard: each(true, false))
  tab.click("Skip")
  expect is_ready_at(tab, 28)
  tab.reload()
  expect is_ready_at(tab, 28)
}

test "a win is known for the hint, whichever of its forks was switched first" {
  set_time_limit(120s)
  tab = open_with_mine(Made(shy_ghost), code: long_win)
  for height in [520.0, 380.0] {
    drag(tab, [(1040.0, height), (1120.0, height)])
    drag(tab, [(1080.0, height), (1120.0, height - 60.0)])
  }

  for height in [320.0, 460.0] { drag(tab, [(1120.0, height)]) }

  ride_to_end(tab)
  expect saved_tale(tab).hint()?.shut.size == 2
  expect tab.is_visible("You used 36 rails. That's the tale's hint, and its gold figure.")
}

test "the tally and the verdicts tell a typed figure from the hint's rails" {
  set_time_limit(120s)
  tab = open_with_mine(Made(shy_ghost, win: long_win).after(:set_gold(35)))
  expect is_ready_at(tab, 35) and hint_tally(tab) == "Hint: 30"
  draw_ghost(tab, 28)
  ride_to_end(tab)
  expect tab.is_visible("You used 28 rails. That's the tale's hint. The gold figure is 35.")
  expect saved_tale(tab) == ghost_with_gold(35)
  tab.click("Clear")
  draw_ghost(tab, 30)
  ride_to_end(tab)
  expect tab.is_visible(
    "You used 30 rails. The hint is still your earlier win, with 28. The gold figure is 35."
  )
  expect is_ready_at(tab, 35) and hint_tally(tab) == "Hint: 28"
}

test "a tale whose hint doesn't earn its gold is a draft, until a win does" {
  set_time_limit(120s)
  tab = open_with_mine(Made(shy_ghost).after(:set_gold(28)), code: long_win)
  expect gold_figure(tab) == "Gold star: 28 or fewer" and hint_tally(tab) == ""
  ride_to_end(tab)
  expect tab.is_visible("You used 30 rails. That's the tale's hint. The gold figure is 28.")
  expect readiness(tab) == "Draft: it needs a win in 28 rails or fewer."
  expect tab.is_disabled("Share this tale") and not tab.is_visible("Share this ride")
  tab.click("Clear")
  draw_ghost(tab, 28)
  ride_to_end(tab)
  expect is_ready_at(tab, 28) and hint_tally(tab) == "" and tab.is_visible("Share this ride")
}

import test_tabs { css, role }
import ./helpers {
  drag, hold, open_fair, open_with_hint_built, ride_to_end, save_with, saved_rails, tally,
}
import ./rules/tales { tales }

with test_tabs

test "each tale's track outlasts a reload, and so does the choice of tale" {
  tab = open_fair()
  drag(tab, [(400.0, 560.0), (720.0, 560.0)])
  tab.click(role(:tab, "2"))
  drag(tab, [(400.0, 560.0), (520.0, 560.0)])
  tab.reload()
  expect tab.is_visible("One Kiss Too Many") and tally(tab) == "3 rails"
  tab.click(role(:tab, "1"))
  expect tally(tab) == "8 rails"
}

test "two tabs can work on different tales at once" {
  (first, second) = (open_fair(), open_fair())
  second.click(role(:tab, "2"))
  drag(first, [(400.0, 560.0), (720.0, 560.0)])
  drag(second, [(400.0, 560.0), (520.0, 560.0)])
  first.click(role(:tab, "2"))
  second.click(role(:tab, "1"))
  expect tally(first) == "3 rails" and tally(second) == "8 rails"
}

test "a win counts once the car has stopped, and a loss doesn't count" {
  tab = open_with_hint_built(0)
  tab.click("Ride!")
  expect tab.count(css(".medal")) == 0
  tab.click("Skip")
  expect tab.is_visible("You used 44 rails. Do it in 39 for a gold star.")
  tab.click("Next tale")
  drag(tab, [(400.0, 560.0), (520.0, 560.0)])
  ride_to_end(tab)
  tab.reload()
  expect tab.texts(css(".medal")) == ["✓"] and tab.is_visible("Gold star: 29 or fewer")
}

test "a win right on the figure earns gold, and a longer one doesn't take it away" {
  set_time_limit(120s)
  tab = open_with_hint_built(0)
  tab.click("Erase")

  // The car can jump these two gaps, and never reaches the top of the hill.
  drag(tab, [(460.0, 398.0), (545.0, 366.0)])
  drag(tab, [(615.0, 275.0)])
  drag(tab, [(1100.0, 480.0)])
  expect tally(tab) == "39 rails"
  ride_to_end(tab)
  expect tab.is_visible("You used 39 rails, which earns a gold star.")
  tab.click("Undo")
  ride_to_end(tab)
  expect tab.texts(css(".medal")) == ["★"]
}

test "a star stays when its track now loses" {
  tab = open_fair()
  tab.store(
    :local,
    "progress",
    `{"open_tale":"wedding","blueprints":{"wedding":"08niuc"},"fewest_rails":{"wedding":39}}`,
  )
  tab.reload()
  ride_to_end(tab)
  expect tab.is_visible("Not quite") and tab.texts(css(".medal")) == ["★"]
}

test "a damaged save opens as a bare fairground" {
  tab = open_fair()
  tab.store(:local, "progress", each("nonsense", `{"open_tale":"?","blueprints":{"wedding":"!"}}`))
  tab.reload()
  expect tab.is_visible("The Dragon at the Wedding") and tally(tab) == "0 rails"
}

test "a tab that was left open doesn't wipe out what was built in another" {
  set_time_limit(120s)
  (left_open, other) = (open_fair(), open_fair())
  drag(other, [(400.0, 560.0), (720.0, 560.0)])
  drag(left_open, [(400.0, 460.0), (520.0, 460.0)])
  other.reload()
  expect tally(other) == "11 rails"
}

type Activity = has_drawn | has_undone | is_drawing | is_riding | is_watching

test "whatever a tab was doing, it goes on from the track that another tab saved" {
  set_time_limit(120s)
  tab = open_fair()
  drag(tab, [(400.0, 560.0), (520.0, 560.0)])
  activity = each(Activity.all)
  match activity {
    :has_drawn => {}
    :has_undone => tab.click("Undo")
    :is_drawing => hold(tab, [(600.0, 560.0), (680.0, 560.0)])
    :is_riding => ride_to_end(tab)
    :is_watching => tab.visit("/#wedding.08niuc")
  }

  // A tab that's frozen in the background doesn't hear of the save.
  is_frozen = each(false, true)
  if is_frozen { tab.hide() }
  tab.store(
    :local,
    "progress",
    save_with(tales[0], tales[0].hinted_track()),
    is_heard: not is_frozen,
  )
  if is_frozen { tab.show() }
  if activity == :is_drawing { tab.pointer_up() }
  expect tally(tab) == if activity == :is_watching { "1 rail" } else { "44 rails" }
  expect tab.count(css(".verdict")) == 0

  for key in ["ctrl+shift+z", "ctrl+z", "ctrl+z"] {
    tab.press(key)
    expect saved_rails(tab, tales[0]) == "44 rails"
  }

  drag(tab, [(400.0, 560.0), (520.0, 560.0)])
  expect saved_rails(tab, tales[0]) == "47 rails"
}

test "a save of another tale leaves a tab its ride and its history" {
  set_time_limit(120s)
  (first, second) = (open_fair(), open_fair())
  drag(first, [(400.0, 560.0), (720.0, 560.0)])
  ride_to_end(first)
  second.click(role(:tab, "2"))
  drag(second, [(400.0, 560.0), (520.0, 560.0)])
  expect first.is_visible("Not quite") and first.is_enabled("Undo")
}

test "a track that there's no room to save outlasts a look at another tab" {
  tab = open_fair()
  if each(false, true) { drag(tab, [(400.0, 460.0), (520.0, 460.0)]) }
  tab.set_storage_full(true)
  drag(tab, [(400.0, 560.0), (720.0, 560.0)])
  built = tally(tab)
  tab.hide()
  tab.show()
  expect tally(tab) == built and tab.is_enabled("Undo")
}

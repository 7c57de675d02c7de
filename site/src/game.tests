import test_tabs { css, role }
import ./helpers { drag, open_fair, open_with_hint_built, ride_to_end, tally }

with test_tabs

test "each tale's track outlasts a reload, and so does the choice of tale" {
  tab = open_fair()
  drag(tab, [(400.0, 560.0), (720.0, 560.0)])
  tab.click(role(:tab, "2"))
  drag(tab, [(400.0, 560.0), (520.0, 560.0)])
  tab.reload()
  expect tab.is_visible("One Kiss Too Many") and tally(tab) == "3 rails"
  tab.click(role(:tab, "1"))
  expect tally(tab) == "8 rails"
}

test "two tabs can work on different tales at once" {
  (first, second) = (open_fair(), open_fair())
  second.click(role(:tab, "2"))
  drag(first, [(400.0, 560.0), (720.0, 560.0)])
  drag(second, [(400.0, 560.0), (520.0, 560.0)])
  first.click(role(:tab, "2"))
  second.click(role(:tab, "1"))
  expect tally(first) == "3 rails" and tally(second) == "8 rails"
}

test "a win counts once the car has stopped, and a loss doesn't count" {
  tab = open_with_hint_built(0)
  tab.click("Ride!")
  expect tab.count(css(".medal")) == 0
  tab.click("Skip")
  expect tab.is_visible("You used 44 rails. Do it in 39 for a gold star.")
  tab.click("Next tale")
  drag(tab, [(400.0, 560.0), (520.0, 560.0)])
  ride_to_end(tab)
  tab.reload()
  expect tab.texts(css(".medal")) == ["✓"] and tab.is_visible("Gold star: 29 or fewer")
}

test "a win right on par earns gold, and a longer one doesn't take it away" {
  set_time_limit(120s)
  tab = open_with_hint_built(0)
  tab.click("Erase")

  // The car can jump these two gaps, and never reaches the top of the hill.
  drag(tab, [(460.0, 398.0), (545.0, 366.0)])
  drag(tab, [(615.0, 275.0)])
  drag(tab, [(1100.0, 480.0)])
  expect tally(tab) == "39 rails"
  ride_to_end(tab)
  expect tab.is_visible("You used 39 rails, which earns a gold star.")
  tab.click("Undo")
  ride_to_end(tab)
  expect tab.texts(css(".medal")) == ["★"]
}

test "a damaged save opens as a bare fairground" {
  tab = open_fair()
  tab.store(:local, "progress", each("nonsense", `{"open_tale":"?","blueprints":{"wedding":"!"}}`))
  tab.reload()
  expect tab.is_visible("The Dragon at the Wedding") and tally(tab) == "0 rails"
}

test "a tab that was left open doesn't wipe out what was built in another" {
  set_time_limit(120s)
  (left_open, other) = (open_fair(), open_fair())
  drag(other, [(400.0, 560.0), (720.0, 560.0)])
  drag(left_open, [(400.0, 460.0), (520.0, 460.0)])
  other.reload()
  expect tally(other) == "11 rails"
}
